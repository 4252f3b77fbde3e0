import ./samples

const own_drive = DriveId(0)

// Station 0 has the cards and drive 0, and station 1 has drive 1.
fn station_at(id: Int) -> Station {
  Station(StationId(id), samples.equipment([(0, 400), (1, 400)]))
}

fn work_in(actions: [Action]) -> List<Work> {
  actions.filter_map(action => if action is :begin(step) { step.work } else { none })
}

fn has_clearance(actions: [Action]) -> Bool { actions.any(action => action is :tell_crew(_)) }
fn from_card(index: Int) -> Work { :copy_block(:card(CardId(0)), index) }
fn ended(outcome: Outcome) -> Event { :step_ended(own_drive, samples.clip().id, outcome) }

fn news(from: Int, take entries: List<Entry>) -> Event {
  :received(StationId(from), :news(Excerpt { first: 0, entries }))
}

// Returns station 0 as it's copying the second and last block of a card's only clip.
fn halfway() -> Station {
  var node = station_at(0)
  expect work_in(node.handle(:card_inserted(samples.fill([100])))) == [from_card(0)]
  expect work_in(node.handle(ended(:block_copied))) == [from_card(1)]
  node
}

// Returns station 0 as it's reading back the last block of that clip.
fn nearly_verified() -> Station {
  var node = halfway()
  expect work_in(node.handle(ended(:block_copied))) == [:read_back(0)]
  expect work_in(node.handle(ended(:block_read_back))) == [:read_back(1)]
  node
}

test "news is late from when a copy outruns it, until the peers have caught up" {
  is_start_confirmed = each(false, true)
  var node = nearly_verified()
  if is_start_confirmed { _ = node.handle(:received(StationId(1), :confirmation(2))) }
  _ = node.handle(ended(:block_read_back))
  _ = node.handle(ended(:verified(samples.receipt(samples.clip(), on_drive: 0, in_vehicle: 0))))
  expect node.is_news_late != is_start_confirmed

  _ = node.handle(:received(StationId(1), :confirmation(node.entries().size)))
  expect not node.is_news_late
}

test "a card is cleared once another station's copy is heard of, until it's taken out" {
  var node = nearly_verified()
  expect work_in(node.handle(ended(:block_read_back))) == [:verify]
  own = samples.receipt(samples.clip(), on_drive: 0, in_vehicle: 0)
  expect not has_clearance(node.handle(ended(:verified(own))))

  theirs = samples.receipt(samples.clip(), on_drive: 1, in_vehicle: 1)
  expect has_clearance(node.handle(news(from: 1, [:verified(theirs)])))
  expect has_clearance(node.handle(:timer_rang))

  _ = node.handle(:card_removed(CardId(0)))
  expect not has_clearance(node.handle(:timer_rang))
}

// Returns station 0 once it has cleared a card's first fill.
fn with_clearance() -> Station {
  var node = station_at(0)
  _ = node.handle(news(from: 1, two_copies()))
  expect has_clearance(node.handle(:card_inserted(samples.fill([100]))))
  node
}

fn two_copies() -> List<Entry> {
  List.filled_by(2, at => :verified(samples.receipt(samples.clip(), on_drive: at, in_vehicle: at)))
}

test "a clearance isn't repeated for a refill, even if the card was never seen to come out" {
  var node = with_clearance()
  expect not has_clearance(node.handle(:card_inserted(samples.fill([100], number: 2))))
  expect not has_clearance(node.handle(:timer_rang))
}

test "a clearance is withdrawn when one of its drives fails, until the card has its copies again" {
  var node = with_clearance()
  expect not has_clearance(node.handle(:drives_failed([own_drive])))
  expect not has_clearance(node.handle(:timer_rang))

  replacement = samples.receipt(samples.clip(), on_drive: 1, in_vehicle: 2)
  expect has_clearance(node.handle(news(from: 1, two_copies() + [:verified(replacement)])))
}

test "a station doesn't clear a card that it has only heard of" {
  var node = station_at(0)
  heard: List<Entry> = [:card_inserted(samples.fill([100]))]
  expect not has_clearance(node.handle(news(from: 1, heard + two_copies())))
}

test "a copy resumes from the block where its drive was unplugged" {
  var node = halfway()
  _ = node.handle(:drive_unplugged(own_drive))
  expect work_in(node.handle(ended(:interrupted))).is_empty()
  expect work_in(node.handle(:drive_plugged(own_drive))) == [from_card(1)]
}

test "a drive that's back before its step has failed doesn't get a second step" {
  var node = halfway()
  _ = node.handle(:drive_unplugged(own_drive))
  expect work_in(node.handle(:drive_plugged(own_drive))).is_empty()
  expect work_in(node.handle(ended(:interrupted))) == [from_card(1)]
}

test "an interrupted read-back starts again" {
  var node = nearly_verified()
  expect work_in(node.handle(ended(:interrupted))) == [:read_back(0)]
}

test "a copy that others have made useless is erased, even if it has all been read back" {
  var node = nearly_verified()
  receipts = [1, 2].map(at => samples.receipt(samples.clip(), on_drive: 1, in_vehicle: at))
  _ = node.handle(news(from: 1, receipts.map(receipt => :verified(receipt))))
  actions = node.handle(ended(:block_read_back))
  expect actions[0] == :discard(own_drive, samples.clip().id) and work_in(actions).is_empty()
}

test "a damaged copy is erased and made again" {
  var node = nearly_verified()
  _ = node.handle(ended(:block_read_back))
  actions = node.handle(ended(:damaged))
  expect actions[0] == :discard(own_drive, samples.clip().id)
  expect work_in(actions) == [from_card(0)]
}

test "a station starts only its own share of the plan" {
  var node = station_at(1)
  expect work_in(node.handle(news(from: 0, [:card_inserted(samples.fill([100]))]))).is_empty()
}

// Drive 0 is copying a clip of 100 blocks, and drive 1 is ten times as fast, but unplugged.
fn slow_station() -> Station {
  var node = Station(StationId(0), samples.equipment([(0, 40), (0, 400)], card_speed: 400))
  _ = node.handle(news(from: 1, [:drive_unplugged(DriveId(1))]))
  expect work_in(node.handle(:card_inserted(samples.fill([6400])))) == [from_card(0)]
  node
}

fn Station.hear(edit self, take entry: Entry) -> List<Action> {
  excerpt = Excerpt<Entry> { first: @entries_read[1], entries: [entry] }
  @handle(:received(StationId(1), :news(excerpt)))
}

fn Station.offers(self) -> List<(Int, DriveId?)> {
  @entries().filter_map(entry => {
    if entry is :offer_changed(job) { (job.blocks_done, job.offered_to) } else { none }
  })
}

test "a slow copy goes on until its offer is taken up, and the offer ends if the drive leaves" {
  var node = slow_station()
  _ = node.handle(ended(:block_copied))
  _ = node.hear(:drive_plugged(DriveId(1)))
  expect work_in(node.handle(ended(:block_copied))) == [from_card(2)]

  _ = node.hear(:drive_unplugged(DriveId(1)))
  expect node.offers() == [(1, DriveId(1)), (2, none)]
}

fn overtaking_job() -> Job {
  Job {
    drive: DriveId(1),
    clip: samples.clip(megabytes: 6400),
    stage: :copying(:card(CardId(0))),
    is_for_speed: true,
  }
}

test "an offer that has been taken up isn't withdrawn" {
  var node = slow_station()
  _ = node.hear(:drive_plugged(DriveId(1)))
  _ = node.hear(:job_changed(overtaking_job()))
  expect node.offers() == [(0, DriveId(1))]
}

test "an overtaken copy goes on once a block of it has been read back" {
  var node = slow_station()
  for _ in 0..100 { _ = node.handle(ended(:block_copied)) }
  _ = node.hear(:drive_plugged(DriveId(1)))
  _ = node.hear(:job_changed(overtaking_job()))
  expect work_in(node.handle(ended(:block_read_back))) == [:read_back(1)]
}

// The proof that they never all give way is about one board. Here the news is out of date.
test "a copy that gave way to one that had stopped is kept, and carries on once that's known" {
  var node = slow_station()
  _ = node.hear(:drive_plugged(DriveId(1)))
  _ = node.hear(:job_changed(overtaking_job()))
  actions = node.handle(ended(:block_copied))
  expect actions.all(action => action is :send(_, _))
  expect work_in(node.hear(:drive_unplugged(DriveId(1)))) == [from_card(1)]
}

// Drive 0 is on the first block from a slow card when it hears that drive 1 has a verified copy.
fn station_with_faster_source() -> Station {
  var node = station_at(0)
  expect work_in(node.handle(:card_inserted(samples.fill([100])))) == [from_card(0)]
  receipt = samples.receipt(samples.clip(), on_drive: 1, in_vehicle: 1)
  expect work_in(node.hear(:verified(receipt))).is_empty()
  node
}

test "a copy changes source once its block has ended, and repeats one that was cut off" {
  (outcome, index) = each((Outcome.block_copied, 1), (Outcome.interrupted, 0))
  var node = station_with_faster_source()
  expect work_in(node.handle(ended(outcome))) == [:copy_block(:drive(DriveId(1)), index)]
}

test "a copy that has to pause doesn't change source first" {
  var node = station_with_faster_source()
  _ = node.handle(:drive_unplugged(own_drive))
  expect work_in(node.handle(ended(:interrupted))).is_empty()
  expect not node.entries().any(entry => entry is :source_changed(_))
}

test "news is sent again until it's confirmed" {
  var node = station_at(0)
  first = node.handle(:drive_unplugged(own_drive))
  expect first == [
    :send(StationId(1), :news(Excerpt { first: 0, entries: [:drive_unplugged(own_drive)] })),
    :set_timer(1s),
  ]

  expect node.handle(:timer_rang) == first
  expect node.handle(:received(StationId(1), :confirmation(1))).is_empty()
  expect node.handle(:timer_rang).is_empty()
}
