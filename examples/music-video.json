{
  "copies": 2,
  "stations": ["cart", "truck"],
  "vehicles": ["van", "car"],
  "drives": [
    {"name": "red", "station": "cart", "vehicle": "van", "megabytes": 500000, "speed": 400},
    {"name": "green", "station": "truck", "vehicle": "van", "megabytes": 500000, "speed": 150},
    {"name": "blue", "station": "truck", "vehicle": "car", "megabytes": 500000, "speed": 400,
     "unplugged": [{"at": 150, "until": 240}]}
  ],
  "cards": [
    {"name": "A", "station": "cart", "speed": 160, "fills": [
      {"clips": [{"name": "C0001.MP4", "megabytes": 18000}, {"name": "C0002.MP4", "megabytes": 9500}]},
      {"shoot_seconds": 600, "clips": [{"name": "C0001.MP4", "megabytes": 12000}]}
    ]},
    {"name": "B", "station": "truck", "speed": 90, "fills": [
      {"shoot_seconds": 30, "clips": [{"name": "C0001.MP4", "megabytes": 4200}]}
    ]}
  ],
  "faults": {"lost_percent": 20, "repeated_percent": 10, "max_delay_ms": 1500, "damaged_percent": 10}
}
