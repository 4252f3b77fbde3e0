import random
import ./footage { CardId, ClipSize }
import ./kit { Kit, Speed }
import ./samples

fn jobs_started(view: Board) -> List<Job> { plan(view, Insight {}).starts }

// Describes each start as its card, its clip's size, its source and its drive.
fn starts(view: Board) -> List<Text> {
  jobs_started(view).map(job => {
    :copying(source) = job.stage else panic("a plan only starts copies")
    from = match source {
      :card(_) => "card"
      :drive(id) => "{Int(id)}"
    }

    "{Int(job.clip.id.card)}/{job.clip.megabytes}: {from} to {Int(job.drive)}"
  })
}

fn board_with(equipment: Kit, entries: [board.Entry]) -> Board {
  var view = Board(equipment)
  for entry in entries { view.apply(entry) }
  view
}

test "a slow card is read once, and its clips are relayed meanwhile" {
  fill = samples.fill([900, 800])
  var view = board_with(samples.equipment([(0, 400), (1, 400), (2, 400)]), [:card_inserted(fill)])
  expect starts(view) == ["0/900: card to 0"]

  view.apply(:job_changed(jobs_started(view)[0]))
  expect starts(view).is_empty()

  view.apply(:verified(samples.receipt(fill.clips[0], on_drive: 0, in_vehicle: 0)))
  expect starts(view) == ["0/800: card to 1", "0/900: 0 to 2"]
}

test "a fast card feeds several drives at once, in separate vehicles" {
  equipment = samples.equipment([(0, 100), (0, 100), (1, 100)], card_speed: 800)
  expect starts(board_with(equipment, [:card_inserted(samples.fill([900]))]))
    == ["0/900: card to 0", "0/900: card to 2"]
}

// Drive 0 has the only copy of card 0's clip, and no other drive has room for card 1's.
test "a relay moves to its idle card if that keeps up, even when its drive is only about to be busy" {
  (card_speed, has_other_card) = (each(199, 200), each(false, true))
  var equipment = samples.equipment([(0, 500), (1, 200)], card_speed)
  equipment.drives[1].megabytes = 900
  fill = samples.fill([900])
  var view = board_with(equipment, [
    :card_inserted(fill),
    :verified(samples.receipt(fill.clips[0], on_drive: 0, in_vehicle: 0)),
  ])

  if has_other_card { view.apply(:card_inserted(samples.fill([5000], card: 1))) }
  source = if has_other_card and card_speed == 200 { "card" } else { "0" }
  expect starts(view)[0] == "0/900: {source} to 1"
}

test "the card with the least work left gets the drives" {
  equipment = samples.equipment([(0, 100), (1, 100)], card_speed: 200)
  large = samples.fill([500, 500], card: 0)
  small = samples.fill([900], card: 1)
  expect starts(board_with(equipment, [:card_inserted(large), :card_inserted(small)]))
    == ["1/900: card to 0", "1/900: card to 1"]
}

test "a nearly free card doesn't wait for a long copy of another" {
  equipment = samples.equipment([(0, 100), (1, 100)], card_speed: 200)
  var view = board_with(equipment, [:card_inserted(samples.fill([90_000], card: 0))])
  for job in jobs_started(view) { view.apply(:job_changed(job)) }
  expect starts(view).is_empty()

  view.apply(:card_inserted(samples.fill([100], card: 1)))
  expect starts(view) == ["1/100: card to 0", "1/100: card to 1"]
}

test "it's better to wait for a fast drive than to start on a very slow one" {
  equipment = samples.equipment([(0, 500), (1, 500), (1, 5)], card_speed: 2000)
  expect starts(board_with(equipment, [:card_inserted(samples.fill([900, 800]))]))
    == ["0/900: card to 0", "0/800: card to 1"]
}

test "unplugged and full drives are passed over" {
  var equipment = samples.equipment([(0, 400), (1, 400), (2, 100)])
  equipment.drives[1].megabytes = 899
  view = board_with(equipment, [:card_inserted(samples.fill([900])), :drive_unplugged(DriveId(0))])
  expect starts(view) == ["0/900: card to 2"]
}

test "a paused copy is resumed, though its drive has no other room" {
  fill = samples.fill([900])
  paused = Job { drive: DriveId(1), clip: fill.clips[0], stage: :paused, blocks_done: 10 }
  equipment = samples.equipment([(0, 100), (1, 100)], megabytes: 900)
  expect jobs_started(board_with(equipment, [:card_inserted(fill), :job_changed(paused)]))
    == [Job { ..paused, stage: :copying(:card(CardId(0))) }]
}

test "a card isn't held up by a drive that's reading a copy back" {
  fill = samples.fill([900, 800])
  reading_back = Job { drive: DriveId(0), clip: fill.clips[0], stage: :verifying, blocks_done: 15 }
  equipment = samples.equipment([(0, 900), (0, 400)], card_speed: 100)
  expect starts(board_with(equipment, [:card_inserted(fill), :job_changed(reading_back)]))
    == ["0/800: card to 1"]
}

test "a copy that's written in full is read back, though its card is busy" {
  fill = samples.fill([900, 800])
  paused = Job { drive: DriveId(1), clip: fill.clips[0], stage: :paused, blocks_done: 15 }
  from_card = board.Stage.copying(:card(CardId(0)))
  copying = Job { drive: DriveId(0), clip: fill.clips[1], stage: from_card, blocks_done: 12 }
  equipment = samples.equipment([(0, 400), (1, 400)])
  view = board_with(equipment, [:card_inserted(fill), :job_changed(copying), :job_changed(paused)])
  expect starts(view) == ["0/900: card to 1"]
}

// Room is tight, so the second clip is booked on drive 0, where it would be verified in a minute.
test "an idle drive starts a waiting copy just if it halves the wait, and has room to spare" {
  (speed, room, is_started) = each((67, 10_000, true), (66, 10_000, false), (67, 8000, false))
  var equipment = Kit { ..samples.equipment([(0, 50), (1, speed)], card_speed: 900), copies: 1 }
  equipment.drives[0].megabytes = room
  equipment.drives[1].megabytes = 1000
  equipment = samples.expecting(equipment, [samples.listed(List.filled(10, 1000))])
  fill = samples.fill([1000, 1000])
  reading_back = Job { drive: DriveId(0), clip: fill.clips[0], stage: :verifying, blocks_done: 16 }
  view = board_with(equipment, [:card_inserted(fill), :job_changed(reading_back)])
  expect starts(view) == if is_started { ["0/1000: card to 1"] } else { [] }
}

// The second clip is booked on drive 0, where it would be verified in a minute if that were all. A
// less urgent copy there doubles that, since it slows the read-back too.
test "the wait for a booked copy allows for sharing its drive to the end" {
  speed = each(33, 34)
  var equipment = Kit { ..samples.equipment([(0, 50), (1, speed)], card_speed: 900), copies: 1 }
  equipment.drives[0].megabytes = 12_000
  equipment.drives[1].megabytes = 1000
  equipment = samples.expecting(equipment, [samples.listed([1000, 1000, 9000])])
  (urgent, other) = (samples.fill([1000, 1000]), samples.fill([9000], card: 1))
  view = board_with(equipment, [
    :card_inserted(urgent),
    :card_inserted(other),
    :job_changed(Job {
      drive: DriveId(0),
      clip: urgent.clips[0],
      stage: :verifying,
      blocks_done: 16,
    }),
    :job_changed(Job {
      drive: DriveId(0),
      clip: other.clips[0],
      stage: :copying(:card(CardId(1))),
    }),
  ])

  expect starts(view) == if speed == 34 { ["0/1000: card to 1"] } else { [] }
}

// One copy is required. Drive 0 is making card 0's, and drive 1 is ten times as fast, but is at
// this stage with a larger card. Returns whether the plan has drive 1 overtake.
fn overtakes_beside(stage: board.Stage, card_speed: Speed, is_just_started: Bool = false) -> Bool {
  var equipment = Kit { ..samples.equipment([(0, 40), (0, 400)], card_speed: 400), copies: 1 }
  equipment.cards[1].speed = card_speed
  (small, large) = (samples.fill([6400]), samples.fill([9000], card: 1))
  slow = Job { drive: DriveId(0), clip: small.clips[0], stage: :copying(:card(CardId(0))) }
  other = Job { drive: DriveId(1), clip: large.clips[0], stage }
  view = board_with(equipment, [
    :card_inserted(small),
    :card_inserted(large),
    :job_changed(slow),
    :job_changed(other),
  ])

  var insight = Insight { own_jobs: Map.of([slow], job => (job.id(), job)) }
  if is_just_started { insight.just_started.add(other.id()) }
  plan(view, insight).offers.get(slow.id()) == DriveId(1)
}

test "a drive has no speed to spare while it reads back, or copies at over half its speed" {
  expect overtakes_beside(:paused, 400) and not overtakes_beside(:verifying, 1)
  expect overtakes_beside(:copying(:card(CardId(1))), 200)
  expect not overtakes_beside(:copying(:card(CardId(1))), 201)
}

test "less urgent work that began before an offer could arrive doesn't stop the offer" {
  expect overtakes_beside(:copying(:card(CardId(1))), 201, is_just_started: true)
}

test "a drive that resumes a copy with no blocks left is reading back, and doesn't overtake" {
  var equipment = Kit { ..samples.equipment([(0, 40), (0, 400)], card_speed: 400), copies: 1 }
  equipment.cards[1].speed = 20
  (large, small) = (samples.fill([6400]), samples.fill([3200], card: 1))
  blocks_done = each(49, 50)
  slow = Job { drive: DriveId(0), clip: large.clips[0], stage: :copying(:card(CardId(0))) }
  paused = Job { drive: DriveId(1), clip: small.clips[0], stage: :paused, blocks_done }
  view = board_with(equipment, [
    :card_inserted(large),
    :card_inserted(small),
    :job_changed(slow),
    :job_changed(paused),
  ])

  made = plan(view, Insight { own_jobs: Map.of([slow], job => (job.id(), job)) })
  expect made.starts[0].id() == paused.id() and made.offers.has(slow.id()) == (blocks_done == 49)
}

// One copy is required. Drive 0 is copying the first clip, and drive 1 is a hundred times as fast,
// but has no room for the rest.
test "a card with over 500 clips to go only has its longer copies overtaken" {
  (count, megabytes) = (each(500, 501), each(64, 65))
  var equipment = Kit { ..samples.equipment([(0, 4), (0, 400)], card_speed: 400), copies: 1 }
  equipment.drives[1].megabytes = 65
  fill = samples.fill([ClipSize(megabytes)] + List.filled(count - 1, ClipSize(66)))
  slow = Job { drive: DriveId(0), clip: fill.clips[0], stage: :copying(:card(CardId(0))) }
  view = board_with(equipment, [:card_inserted(fill), :job_changed(slow)])
  made = plan(view, Insight { own_jobs: Map.of([slow], job => (job.id(), job)) })
  expect made.offers.has(slow.id()) == (count == 500 or megabytes == 65)
}

// Goes through every clip on the card.
fn Draft.plain_next_clips(self, waiting: Waiting, running: [Job]) -> List<Spread> {
  spreads =
    waiting.fill.clips.sorted_by(clip => -clip.megabytes).map(clip => @spread(clip, running))
  open = spreads.filter(spread => @view.kit.drives.any(target => @can_take(target, spread)))
  copy open.first_items(8 + 2 * @view.kit.drives.size)
}

test "a card's next clips are its largest that some drive can take" (seed: Int) {
  var rng = random.new(seed)
  var equipment = samples.equipment(List.filled_by(1 + rng.below(4), _ => (rng.below(3), 100)))
  equipment.copies = 1 + rng.below(4)
  fill = samples.fill(List.filled_by(rng.below(60), _ => ClipSize(1 + rng.below(6))))

  var entries = List<board.Entry>()
  for edit info in equipment.drives {
    info.megabytes = rng.below(8)
    if rng.chance(0.2) { entries.push(:drive_unplugged(info.id)) }
    for clip in fill.clips {
      if rng.chance(0.6) { continue }
      info.megabytes += clip.megabytes
      stage: board.Stage = if rng.chance(0.3) { :paused } else { :verifying }
      entries.push(:job_changed(Job { drive: info.id, clip, stage }))
      if rng.chance(0.6) {
        entries.push(:verified(samples.receipt(clip, Int(info.id), Int(info.vehicle))))
      }
    }
  }

  entries.insert(rng.below(entries.size + 1), :card_inserted(fill))
  view = board_with(equipment, entries)
  insight = Insight {}
  waiting = view.cards[0] else panic("the card is in")
  running = view.running_jobs()
  draft = Draft(view, insight, running)
  expect draft.next_clips(waiting, running) == draft.plain_next_clips(waiting, running)
}
