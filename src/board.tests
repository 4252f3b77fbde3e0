import random
import ./footage { ClipSize }
import ./kit { Capacity }
import ./samples

// Drives 0 and 1 travel together.
fn empty_board() -> Board {
  Board(samples.equipment([(0, 400), (0, 400), (1, 400), (2, 400)]))
}

fn job_on(id: Int) -> Job {
  Job { drive: DriveId(id), clip: samples.clip(), stage: :copying(:card(CardId(0))) }
}

test "a job holds its room from its start, and gives it back only if it's dropped" {
  var view = empty_board()
  view.apply(:job_changed(job_on(0)))
  view.apply(:job_changed(Job { ..job_on(0), stage: :paused }))
  expect view.drive(DriveId(0)).free_megabytes == 99_900 and view.running_jobs().is_empty()

  view.apply(:job_dropped(DriveId(0), samples.clip().id))
  expect view.drive(DriveId(0)).free_megabytes == 100_000

  view.apply(:job_changed(job_on(0)))
  view.apply(:verified(samples.receipt(samples.clip(), on_drive: 0, in_vehicle: 0)))
  expect view.drive(DriveId(0)) == DriveState { free_megabytes: 99_900 }
}

test "it doesn't matter whether a card or its copies are heard of first" {
  fill = samples.fill([100, 50, 70])
  var entries: List<Entry> = [
    :verified(samples.receipt(fill.clips[0], on_drive: 0, in_vehicle: 0)),
    :verified(samples.receipt(fill.clips[0], on_drive: 2, in_vehicle: 1)),
  ]

  entries.insert(each(0..=2), :card_inserted(fill))
  var view = empty_board()
  for entry in entries { view.apply(entry) }
  waiting = view.cards[0] else panic("the card is in")
  expect waiting.fill == fill and waiting.megabytes_left == 240
  short = waiting.next_for(VehicleId(each(0..3)), room: 100, count: 3)
  expect short.reversed().map(turn => waiting.clip(turn)) == [fill.clips[2], fill.clips[1]]
}

test "a refilled card is no source for its old clips" {
  var view = empty_board()
  view.apply(:card_inserted(samples.fill([100], number: 2)))
  expect not view.can_read(:card(CardId(0)), samples.clip(fill: 1).id)
  expect view.can_read(:card(CardId(0)), samples.clip(fill: 2).id)
}

test "of too many jobs for a clip, the first drives in separate vehicles keep theirs" {
  var view = empty_board()
  for id in 0..4 { view.apply(:job_changed(job_on(id))) }
  expect List.filled_by(4, id => view.should_give_way(job_on(id))) == [false, true, false, true]

  view.apply(:drive_unplugged(DriveId(0)))
  expect not view.should_give_way(job_on(1))
}

test "an overtaking job keeps its place, and the one that it overtakes gives way first" {
  jobs = [
    Job { ..job_on(0), offered_to: DriveId(3) },
    job_on(1),
    job_on(2),
    Job { ..job_on(3), is_for_speed: true },
  ]

  var view = empty_board()
  for job in jobs { view.apply(:job_changed(job)) }
  expect jobs.map(job => view.should_give_way(job)) == [true, false, true, false]
}

test "an offer changes nothing until it's taken up" {
  jobs = [Job { ..job_on(0), offered_to: DriveId(3) }, job_on(1)]
  var view = empty_board()
  for job in jobs { view.apply(:job_changed(job)) }
  expect jobs.map(job => view.should_give_way(job)) == [false, true]
}

// Each drive is given as its vehicle and size. Can drive 0 take the first clip from drive 1, while
// the `others` are copying it too?
fn can_spare(
  copies: Int,
  drives: [(Int, Capacity)],
  sizes: [ClipSize],
  others: [Int] = [],
) -> Bool {
  var equipment = samples.equipment(drives.map(((vehicle, _)) => (vehicle, 100)))
  equipment.copies = copies
  for at, (_, megabytes) in drives { equipment.drives[at].megabytes = megabytes }
  view = Board(samples.expecting(equipment, [samples.listed(sizes)]))
  clip = samples.clip(megabytes: sizes[0])
  view.can_spare_room(
    Job { ..job_on(0), clip },
    DriveId(1),
    others.map(id => Job { ..job_on(id), clip }),
  )
}

test "a drive can spare the room for a clip that just fits, if nothing else needs it" {
  vehicle = each(0, 1)
  expect can_spare(1, [(0, 600), (vehicle, 600)], [600])
  expect not can_spare(1, [(0, 599), (vehicle, 600)], [600])
  expect can_spare(1, [(0, 600), (vehicle, 2000)], [600, 1000, 1000])
}

test "a drive can't spare the room that another of its starts is about to take" {
  megabytes = each(199, 200)
  var equipment = samples.equipment([(0, 100), (1, 100), (2, 100)])
  equipment.drives[0].megabytes = megabytes
  var view = Board(samples.expecting(equipment, [samples.listed([100, 100])]))
  other = Job { ..job_on(0), clip: samples.clip(position: 2) }
  if each(false, true) { view.apply(:job_changed(other)) }
  expect view.can_spare_room(job_on(0), DriveId(1), [other]) == (megabytes == 200)
}

test "a drive can't spare the only room that a large clip fits in" {
  vehicle = each(0, 1)
  expect not can_spare(1, [(0, 1000), (vehicle, 600)], [600, 1000])
  expect can_spare(1, [(0, 1600), (vehicle, 600)], [600, 1000])
}

test "room can be spared in a shoot that's larger than any drive" {
  expect can_spare(1, [(0, 2500), (0, 2500)], [1000, 1000, 1000, 1000])
  expect can_spare(2, [(0, 8800), (1, 9000), (2, 9000)], List.filled(100, 100))
}

test "when room is tight, a clip only moves to a vehicle with as much" {
  expect not can_spare(2, [(0, 7000), (1, 8000), (2, 8000)], List.filled(100, 100))
  expect can_spare(2, [(0, 8000), (1, 7000), (2, 8000)], List.filled(100, 100))
  expect can_spare(2, [(0, 4000), (0, 4000), (1, 7000), (2, 8000)], List.filled(100, 100))
}

test "two vehicles' last room doesn't go to the same clip" {
  expect not can_spare(2, [(0, 100), (1, 9000), (2, 100)], [100, 100], others: [2])
  expect can_spare(2, [(0, 100), (1, 9000), (2, 200)], [100, 100], others: [2])
}

// Two clips of 1,000 MB go to three vehicles, each with one drive of this size.
fn three_vehicles(megabytes: Capacity) -> Board {
  equipment = samples.equipment([(0, 100), (1, 100), (2, 100)], megabytes: megabytes)
  Board(samples.expecting(equipment, [samples.listed([1000, 1000])]))
}

test "a clip that's safe needs no more room" {
  var view = three_vehicles(1500)
  expect view.is_room_tight()

  clip = samples.clip(megabytes: 1000)
  for at in 0..2 {
    view.apply(:verified(samples.receipt(clip, on_drive: at, in_vehicle: at)))
  }

  expect view.unsafe_megabytes == 1000 and view.unsafe_held == [0, 0, 0]
  expect not view.is_room_tight()
}

test "an unplugged drive's room isn't counted on" {
  var view = three_vehicles(2000)
  view.apply(:drive_unplugged(DriveId(1)))
  expect view.room_by_vehicle() == [2000, 0, 2000]
}

test "a card isn't waiting on copies that there are too few vehicles for" {
  var view = Board(kit.Kit { ..samples.equipment([(0, 100)]), copies: 5 })
  view.apply(:card_inserted(samples.fill([100])))
  expect view.cards[0]?.megabytes_left == 300
}

type SmallSize = Int where 1 <= it <= 12

test "what's sure to fit does, wherever each clip is put" (sizes: List<SmallSize>, seed: Int) {
  var rng = random.new(seed)
  total = sizes.sum()
  var rooms = List.filled_by(1 + rng.below(3), _ => rng.below(total + 2))
  sure = sure_to_fit(total, rooms, sizes.max() else 1)
  var placed = 0
  for size in sizes {
    open = List.filled_by(rooms.size, at => at).filter(at => size <= rooms[at])
    at = rng.choice(open) else break
    rooms[at] -= size
    placed += size
  }

  expect placed >= sure
}

test "a failed drive's copies stop counting, and its jobs are gone" {
  fill = samples.fill([100, 50])
  var entries: List<Entry> = [
    :verified(samples.receipt(fill.clips[0], on_drive: 0, in_vehicle: 0)),
    :verified(samples.receipt(fill.clips[0], on_drive: 2, in_vehicle: 1)),
    :job_changed(Job { ..job_on(0), clip: fill.clips[1] }),
    :drive_failed(DriveId(0)),
  ]

  entries.insert(each(0..=4), :card_inserted(fill))
  var view = Board(samples.expecting(empty_board().kit, [samples.listed([100, 50])]))
  for entry in entries { view.apply(entry) }
  expect view.cards[0]?.megabytes_left == 200 and view.drive(DriveId(0)).jobs.is_empty()
  expect view.unsafe_megabytes == 150 and view.unsafe_held == [0, 100, 0]
}

test "a wiped clip is only replaced once it's known to have lost a copy, in any order of news" {
  clip = samples.clip()
  var view = empty_board()
  view.apply(:card_inserted(samples.fill([100])))
  view.apply(:verified(samples.receipt(clip, on_drive: 0, in_vehicle: 0)))
  var entries: List<Entry> = [:card_removed(CardId(0)), :drive_failed(DriveId(0))]
  if each(false, true) { entries.reverse() }
  for entry in entries {
    expect view.replacements.is_empty()
    view.apply(entry)
  }

  for at in [2, 3] {
    expect view.replacements.has(clip.id)
    view.apply(:verified(samples.receipt(clip, on_drive: at, in_vehicle: at - 1)))
  }

  expect view.replacements.is_empty()
}
