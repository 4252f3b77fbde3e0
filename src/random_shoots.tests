// Makes up whole shoots from a seed. Several stations act at once in most of them, with every kind
// of fault.
import random { Rng }
import ./footage { CardId, DriveId, StationId, VehicleId }
import ./kit { CardInfo, DriveInfo, Kit }
import ./samples
import ./shoot { Absence, Faults, ListedClip, ListedFill, Shoot }
import ./simulation

pub fn pick(edit rng: Rng, choices: [Int]) -> Int { choices[rng.below(choices.size)] }

fn random_kit(edit rng: Rng) -> Kit {
  station_count = 1 + rng.below(4)
  Kit {
    copies: pick(edit rng, [1, 2, 2, 2, 3]),
    expected_megabytes: 0,
    largest_clip_megabytes: 0,
    stations: List.filled_by(station_count, at => "station{at}"),
    vehicles: ["van", "car", "bike"],
    drives: List.filled_by(rng.below(7), at => DriveInfo {
      id: DriveId(at),
      name: "drive{at}",
      station: StationId(rng.below(station_count)),
      vehicle: VehicleId(if at < 3 { at } else { rng.below(3) }),
      megabytes: pick(edit rng, [0, 700, 2000, 100_000, 100_000]),
      speed: pick(edit rng, [20, 100, 100, 400]),
    }),
    cards: List.filled_by(1 + rng.below(3), at => CardInfo {
      id: CardId(at),
      name: "card{at}",
      station: StationId(rng.below(station_count)),
      speed: pick(edit rng, [20, 100, 800]),
    }),
  }
}

fn random_fill(edit rng: Rng) -> ListedFill {
  ListedFill {
    shoot_seconds: pick(edit rng, [0, 0, 1, 20]),
    clips: List.filled_by(rng.below(5), _ => ListedClip {
      name: if rng.chance(0.7) { "C0001.MP4" } else { "C0002.MP4" },
      megabytes: pick(edit rng, [1, 64, 65, 300, 300, 700]),
    }),
  }
}

fn random_absence(edit rng: Rng) -> Absence {
  at = rng.below(60)
  Absence { at, until: if rng.chance(0.1) { none } else { at + pick(edit rng, [1, 2, 30]) } }
}

pub fn random_shoot(seed: Int) -> Shoot {
  var rng = random.new(seed)
  equipment = random_kit(edit rng)
  fills = equipment.cards.map(_ => List.filled_by(1 + rng.below(3), _ => random_fill(edit rng)))
  Shoot {
    kit: samples.expecting(equipment, fills.flat_map(of_card => of_card)),
    fills,
    unplugged: equipment.drives.map(
      _ => List.filled_by(rng.below(4), _ => random_absence(edit rng))
    ),
    faults: Faults {
      lost_percent: pick(edit rng, [0, 30, 80]),
      repeated_percent: pick(edit rng, [0, 50]),
      damaged_percent: pick(edit rng, [0, 30]),
      max_delay_ms: pick(edit rng, [1, 300, 8000]),
    },
  }
}

// Drives fail in the thick of it, as a clearance is on its way, together, and long afterward.
pub fn with_failures(take script: Shoot, seed: Int) -> Shoot {
  var rng = random.stream(seed, 3)
  wipes =
    simulation.run(script, seed).fills.flat_map(histories => histories.filter_map(it => it.wiped))
  var times = wipes.map(time => time.seconds())
  times.push(rng.below(100))
  for info in script.kit.drives {
    if not rng.chance(0.35) { continue }
    script.fails_at[info.id] =
      pick(edit rng, times) + pick(edit rng, [0, 0, 1, rng.below(30), 2000])
  }

  script
}

// Two drives more make it likely that a lost copy has somewhere to go.
pub fn with_spares(take script: Shoot, seed: Int) -> Shoot {
  var rng = random.stream(seed, 4)
  for _ in 0..2 {
    at = script.kit.drives.size
    script.kit.drives.push(DriveInfo {
      id: DriveId(at),
      name: "drive{at}",
      station: StationId(rng.below(script.kit.stations.size)),
      vehicle: VehicleId(if at < 3 { at } else { rng.below(3) }),
      megabytes: pick(edit rng, [700, 100_000, 100_000]),
      speed: pick(edit rng, [5, 100, 400]),
    })

    script.unplugged.push(List.filled_by(rng.below(3), _ => random_absence(edit rng)))
  }

  script
}

pub fn failing_shoot(seed: Int) -> Shoot {
  with_failures(with_spares(random_shoot(seed), seed), seed)
}

// One station knows of every copy as soon as it starts.
pub fn at_one_station(take script: Shoot) -> Shoot {
  for edit info in script.kit.drives { info.station = StationId(0) }
  for edit info in script.kit.cards { info.station = StationId(0) }
  script
}

// Room is tight in these, so the plan prefers the slow drives, and the fast ones have to overtake.
pub fn shoot_with_small_fast_drives(seed: Int) -> Shoot {
  var script = random_shoot(seed), rng = random.stream(seed, 2)
  script.kit.copies = 2
  for edit info in script.kit.drives {
    is_small = info.vehicle == VehicleId(2)
    info.megabytes = if is_small { script.kit.expected_megabytes / 4 } else { 100_000 }
    info.speed = if is_small { 400 } else { pick(edit rng, [5, 20]) }
  }

  script
}

// The clips are long, and the speeds far apart, so it matters which way each one is copied.
pub fn shoot_with_knocks(seed: Int) -> Shoot {
  var script = random_shoot(seed), rng = random.stream(seed, 2)
  for edit fills in script.fills {
    fills.truncate(1)
    for edit clip in fills[0].clips { clip.megabytes = 1 + rng.below(4000) }
  }

  script.kit = samples.expecting(script.kit, script.fills.flat_map(of_card => of_card))
  for edit info in script.kit.cards { info.speed = pick(edit rng, [30, 90, 900]) }
  for edit info in script.kit.drives {
    info.megabytes = 100_000
    info.speed = pick(edit rng, [10, 100, 900, 900])
  }

  for edit absences in script.unplugged {
    absences = List.filled_by(rng.below(8), _ => {
      at = rng.below(200)
      Absence { at, until: at + pick(edit rng, [2, 2, 30]) }
    })
  }

  script
}

// Only `copies` of the drives could hold the whole shoot, so the plan goes by room before speed.
pub fn shoot_with_just_enough_room(seed: Int) -> Shoot {
  var script = shoot_with_knocks(seed), rng = random.stream(seed, 5)
  for at, edit info in script.kit.drives {
    if at >= script.kit.copies {
      info.megabytes = rng.below(script.kit.expected_megabytes / 2 + 1)
    }
  }

  script
}

// The first card has more clips than a plan looks at.
pub fn shoot_with_many_clips(seed: Int) -> Shoot {
  var script = random_shoot(seed), rng = random.stream(seed, 2)
  for edit fills in script.fills { fills.truncate(1) }
  script.fills[0][0] = samples.listed(List.filled_by(20 + rng.below(30), _ => 1 + rng.below(300)))
  script.kit = samples.expecting(script.kit, script.fills.flat_map(of_card => of_card))
  for edit info in script.kit.drives { info.megabytes = 100_000 }
  script
}

// Two vehicles have a drive that could hold everything. In half of these, the other drives are
// small.
pub fn ordinary_shoot(seed: Int) -> Shoot {
  var script = random_shoot(seed), rng = random.stream(seed, 2)
  script.kit.copies = 2
  script.faults = Faults {}
  for edit info in script.kit.cards { info.speed = pick(edit rng, [90, 160, 250, 900]) }
  for edit fills in script.fills {
    for edit fill in fills {
      fill = samples.listed(List.filled_by(1 + rng.below(20), _ => 50 + rng.below(1000)))
    }
  }

  script.kit = samples.expecting(script.kit, script.fills.flat_map(of_card => of_card))
  total = script.kit.expected_megabytes
  for at, edit info in script.kit.drives {
    info.speed = pick(edit rng, [30, 100, 400, 400, 900])
    info.megabytes = if at < 2 or seed % 2 == 0 { 2 * total } else { total / 4 }
    script.unplugged[at].retain(absence => absence.until is not none)
  }

  script
}
