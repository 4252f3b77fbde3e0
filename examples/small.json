{
  "stations": ["cart"],
  "vehicles": ["van", "car"],
  "drives": [
    {"name": "red", "station": "cart", "vehicle": "van", "megabytes": 500000, "speed": 400},
    {"name": "blue", "station": "cart", "vehicle": "car", "megabytes": 500000, "speed": 400}
  ],
  "cards": [
    {"name": "A", "station": "cart", "speed": 160, "fills": [
      {"clips": [{"name": "C0001.MP4", "megabytes": 18000},
                 {"name": "C0002.MP4", "megabytes": 9500}]},
      {"shoot_seconds": 600, "clips": [{"name": "C0001.MP4", "megabytes": 12000}]}
    ]}
  ]
}
