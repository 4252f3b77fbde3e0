// Chooses the copies to start. Every station plans for every drive and then starts its own share,
// so stations with the same board divide the work with no leader and no bargaining.
//
// The plan serves the cards from the most urgent to the least. For each, it books the next few
// clips (booking.stet), lets spare drives overtake slow copies (offers.stet), and lets idle drives
// start those that are waiting (idle_drives.stet). Wiped cards' lost copies come last, and get the
// speed that's left (recovery.stet). free_drives.stet says what open, spare and idle mean, and
// late_news.stet and long_cards.stet hold the two exceptions.
part planner/booking, planner/crowded_sources, planner/free_drives, planner/idle_drives
part planner/lanes, planner/late_news, planner/long_cards, planner/offers
part planner/recovery, planner/routes

import splitmix
import ./backlog { Waiting }
import ./board { Board, Device, DriveState, Job, JobId }
import ./estimates
import ./footage { CardId, Clip, DriveId, VehicleId }
import ./kit { DriveInfo, Speed, time_to_move }
import ./overtaking
import ./sources
import ./turns { Turn }

// What a station knows beyond its board. The others learn what follows from it through its offers.
pub data Insight {
  own_jobs: Map<JobId, Job> = Map(),  // Those that are running, as far as they've really got.

  // Copies that took up a drive's spare speed before an offer could have reached its station.
  just_started: Set<JobId> = Set(),

  // Its copies are quicker than its messages, so the others' copies on its board may be long over.
  is_news_late: Bool = false,
}

// `offers` names the drive that's to overtake a running job.
pub data Plan { starts: List<Job>, offers: Map<JobId, DriveId> }

// What a job is for. A replacement isn't for its card, even if that's back with a later fill.
type Errand = card(CardId) | recovery

fn errand_of(job: Job, view: Board) -> Errand {
  if view.replacements.has(job.clip.id) { :recovery } else { :card(job.clip.id.card) }
}

// A plan that's being made.
type Draft {
  view: read Board,
  insight: read Insight,
  running: [Job],  // The board's jobs, as they were before this plan.
  card_lanes: List<Lane>,
  drive_lanes: List<Lane>,
  free_megabytes: List<Int>,  // For each drive.
  is_room_tight: Bool,
  served: Set<Errand> = Set(),   // The errand that's being planned, and all that are more urgent.
  reserved: List<DriveId> = [],  // Once the cards are booked, the drives that they keep busy.
  queue: List<Queued> = [],      // For the card that's being booked.
  starts: List<Job> = [],
  offers: Map<JobId, DriveId> = Map(),
}

pub fn plan(view: Board, insight: Insight) -> Plan {
  running = view.running_jobs()
  var draft = Draft(view, insight, running)
  for job in running { draft.count_as_behind(job) }
  var tails = List<Tail>()
  for waiting in by_urgency(view) {
    draft.serve_card(waiting)
    queue = replace(edit draft.queue, [])
    if tail_of(waiting, queue) is some(tail) { tails.push(tail) }
    draft.hurry_queued_copies(waiting, queue)
  }

  for tail in tails { draft.work_ahead(tail) }
  if not view.replacements.is_empty() { draft.start_replacements() }

  draft.avoid_crowded_sources()
  Plan { starts: draft.starts, offers: draft.offers }
}

// Finishing the card with the least work left first gives the shortest average wait.
fn by_urgency(view: Board) -> List<read Waiting> {
  var cards = List<read Waiting>()
  for slot in view.cards {
    if slot is some(waiting) { cards.push(waiting) }
  }

  cards.sort_by_int(waiting => waiting.megabytes_left)
  cards
}

fn Draft.new(view: Board, insight: Insight, running: [Job]) -> Draft {
  Draft {
    view,
    insight,
    running,
    card_lanes: view.kit.cards.map(info => Lane { speed: info.speed }),
    drive_lanes: view.kit.drives.map(info => Lane { speed: info.speed }),
    free_megabytes: view.kit.drives.map(info => view.drive(info.id).free_megabytes),
    is_room_tight: view.is_room_tight(),
  }
}

// Returns the jobs that will be making progress once the plan so far is followed.
fn Draft.under_way(self) -> List<Job> { @running + @starts }

fn Draft.is_urgent(self, job: Job) -> Bool { @served.has(errand_of(job, @view)) }

fn Draft.serve_card(edit self, waiting: Waiting) {
  errand = Errand.card(waiting.fill.card)
  @served.add(errand)
  copies = @running.filter(job => errand_of(job, @view) == errand)
  for job in copies { @give_right_of_way(job) }
  if is_long(waiting) { return @serve_long_card(waiting, copies) }

  @book_clips(@next_clips(waiting, copies))
  @overtake_slow_copies(errand)
}

fn Draft.start(edit self, job: Job) {
  @starts.push(job)
  @reserve_speed(job)
}
