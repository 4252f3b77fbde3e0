// The rules that every station follows. A station takes an event and returns what to do about it.
// It has no clock, and learns of the other stations only from their messages.
part station_rules

import ./board { Board, Device, Entry, Job, JobId }
import ./clearance { Clearance }
import ./drive { Receipt }
import ./footage { CardId, Clip, ClipId, DriveId, Fill, StationId }
import ./journal { Excerpt, Journal }
import ./kit { Kit }
import ./planner { Insight }
import ./sources

pub type Message = news(Excerpt<Entry>) | confirmation(entries_read: Size)

pub type Event =
  | card_inserted(Fill)
  | card_removed(CardId)
  | drive_unplugged(DriveId)
  | drive_plugged(DriveId)
  | drives_failed(List<DriveId>)
  | step_ended(DriveId, ClipId, Outcome)
  | received(from: StationId, Message)
  | timer_rang

// A job has one step under way at a time, and each step ends with a `step_ended`. A job is only
// stopped between steps, so a late outcome can never be taken for that of a newer job.
pub data Step { drive: DriveId, clip: Clip, work: Work }
pub type Work = copy_block(source: Device, index: Int) | read_back(index: Int) | verify
pub type Outcome = block_copied | block_read_back | verified(Receipt) | damaged | interrupted

pub type Action =
  | begin(Step)
  | discard(DriveId, ClipId)
  | send(to: StationId, Message)
  | tell_crew(Clearance)
  | set_timer(Duration)

const resend_interval = 1s

type Progress { blocks_done: Int, blocks_read_back: Int }

pub type Station {
  pub readonly id: StationId,
  pub readonly view: Board,
  pub readonly log: Journal<Entry>,
  pub readonly entries_read: List<Size>,  // From each station's journal.

  // Progress is only announced when a job changes its stage, so the board's counts are older.
  progress: Map<JobId, Progress> = Map(),

  // Copies that drives with speed to spare began, in news that hasn't been reviewed yet.
  just_started: Set<JobId> = Set(),

  // A peer hadn't confirmed the start of the last copy that was verified here, and is still behind.
  is_news_late: Bool = false,

  // What the crew has put in this station's own readers. No peer's news can change it.
  in_readers: Map<CardId, Fill> = Map(),

  // These are repeated until the crew takes the card out, or a failure leaves it short of copies.
  clearances: Map<CardId, Clearance> = Map(),
  is_timer_set: Bool = false,
  needs_review: Bool = false,
  actions: List<Action> = [],
  cause: ProofOnly<Event?> = proof_only(none),  // The event that the actions answer.
}
  // The rules that these claims name are in station_rules.stet.
  claim @entries_read.size == @view.kit.stations.size
  claim every action in @actions { @may_do(action) and @is_called_for(action, @cause) }
  claim every entry in @log.entries {
    if entry is :verified(receipt) { @view.ledger.has(receipt) }
  }
  claim every card, fill in @in_readers { fill.card == card }
  claim every card, cleared in @clearances {
    @in_readers.get(card) == cleared.fill and @may_do(:tell_crew(cleared))
  }

  claim every method except [handle] { @cause == old @cause and @in_readers == old @in_readers }
  claim every method { @id == old @id and @view.kit == old @view.kit }
  claim every method { @view.ledger.has_all(old @view.ledger) }
  claim every method except [handle, read_news] { only_adds(old self, self) }

pub fn Station.new(id: StationId, equipment: Kit) -> Station {
  proved require equipment.has_ids_in_order()

  Station {
    id,
    view: Board(equipment),
    log: Journal.new(),
    entries_read: equipment.stations.map(_ => 0),
  }
}

// Returns all that this station has announced so far.
pub fn Station.entries(self) -> [Entry] { @log.entries }

pub fn Station.handle(edit self, event: Event) -> List<Action> {
  require @actions.is_empty()
  claim every action in result { @may_do(action) and @is_called_for(action, event) }
  claim follows_the_crew(old self, event, self)
  claim invents_no_receipt(old self, event, self)
  claim keeps_count(old self, event, self)
  claim keeps_in_touch(old self, event, self, result)

  @cause = proof_only(event)
  entries_before = @log.entries.size
  match event {
    :card_inserted(fill) => {
      @in_readers[fill.card] = fill
      @clearances.swap_remove(fill.card)
      @announce(:card_inserted(fill))
    }
    :card_removed(id) => {
      @in_readers.swap_remove(id)
      @clearances.swap_remove(id)
      @announce(:card_removed(id))
    }
    :drive_unplugged(id) => @announce(:drive_unplugged(id))
    :drive_plugged(id) => @announce(:drive_plugged(id))
    :drives_failed(ids) => for id in ids { @announce(:drive_failed(id)) }
    :step_ended(id, clip, outcome) => @end_step(id, clip, outcome)
    :received(from, :news(excerpt)) => @read_news(from, excerpt)
    :received(from, :confirmation(count)) => @log.confirm(from, count)
    :timer_rang => {
      @is_timer_set = false
      for _, cleared in @clearances { @actions.push(:tell_crew(cleared)) }
    }
  }

  // Stations that have all the news have to agree on a plan.
  if @is_news_late and @peers_behind().is_empty() {
    @is_news_late = false
    @needs_review = true
  }

  if @needs_review { @review() }
  if @log.entries.size > entries_before or event is :timer_rang { @send_news() }
  if not @is_timer_set and not (@clearances.is_empty() and @peers_behind().is_empty()) {
    @is_timer_set = true
    @actions.push(:set_timer(resend_interval))
  }

  replace(edit @actions, [])
}

fn Station.announce(edit self, entry: Entry) {
  proved require entry is not :verified(receipt) or is_outcome(receipt, @cause)

  // A failure can make a useless copy useful again, so it's learned of before anything is erased.
  proved require entry is not :drive_failed(_) or @actions.is_empty()

  @view.apply(entry)
  @log.append(entry)
  @needs_review = true
}

fn Station.read_news(edit self, from: StationId, excerpt: Excerpt<Entry>) {
  proved require @actions.is_empty()
  claim keeps_count(old self, :received(from, :news(excerpt)), self)
  claim invents_no_receipt(old self, :received(from, :news(excerpt)), self)
  claim identical(@log, old @log) and @is_timer_set == old @is_timer_set
  claim @actions.has(:send(from, :confirmation(@entries_read[Int(from)])))

  for entry in excerpt.after(@entries_read[Int(from)]) {
    if entry is :job_changed(job) and @takes_spare_speed(job) { @just_started.add(job.id()) }
    @view.apply(entry)
    @entries_read[Int(from)] += 1
    @needs_review = true
  }

  // Old news is confirmed too, since it means that a confirmation was lost.
  @actions.push(:send(from, :confirmation(@entries_read[Int(from)])))
}

// Says whether a job is starting on a drive that had speed to spare, but for its other new starts.
fn Station.takes_spare_speed(self, job: Job) -> Bool {
  var taken = 0
  for _, other in @view.drive(job.drive).jobs {
    if not @just_started.has(other.id()) { taken += @view.speed_taken_by(other) }
  }

  job.stage is :copying(_) and @view.has_speed_to_spare(job.drive, taken)
}

fn Station.peers_behind(self) -> List<StationId> {
  claim every peer: StationId { result.has(peer) == @is_behind(peer) }

  everyone = List.filled_by(@view.kit.stations.size, at => StationId(at))
  everyone.filter(peer => peer != @id and not @log.is_read_by(peer))
}

fn Station.send_news(edit self) {
  claim identical(@log, old @log)
  claim every peer: StationId {
    if @is_behind(peer) { @brings_up_to_date(peer, @actions) }
  }

  for peer in @peers_behind() { @actions.push(:send(peer, :news(@log.excerpt_for(peer)))) }
}

// Does whatever the board now calls for. Peers may hear of this station's starts before they plan,
// so it plans again after those, until its offers are for the board that they will see.
fn Station.review(edit self) {
  @discard_leftovers()
  @clear_cards()
  while @follow_plan() {}
  @needs_review = false
}

// Makes this station's share of a plan's offers and starts, and says whether more jobs are running.
fn Station.follow_plan(edit self) -> Bool {
  insight = Insight {
    own_jobs: Map.of(@own_jobs(), job => (job.id(), @with_progress(job))),
    just_started: replace(edit @just_started, Set()),
    is_news_late: @is_news_late,
  }

  plan = planner.plan(@view, insight)
  for id, job in insight.own_jobs { @update_offer(job, plan.offers.get(id)) }
  for job in plan.starts {
    if @view.kit.drive(job.drive).station == @id {
      @announce(:job_changed(job))
      @advance(job)
    }
  }

  @own_jobs().size > insight.own_jobs.size
}

fn Station.own_jobs(self) -> List<Job> {
  @view.running_jobs().filter(job => @view.kit.drive(job.drive).station == @id)
}

// An offer that has been taken up stands, since it's what makes this job the one to give way.
fn Station.update_offer(edit self, job: Job, offered_to: DriveId?) {
  if job.offered_to == offered_to or (offered_to is none and @view.is_overtaken(job)) { return }
  @announce(:offer_changed(Job { ..job, offered_to }))
}

// A paused copy is kept until verified ones make it useless, since running ones may yet fail.
fn Station.discard_leftovers(edit self) {
  var leftovers = List<Job>()
  for info in @view.kit.drives {
    state = @view.drive(info.id)
    if info.station != @id or not state.is_plugged { continue }
    for _, job in state.jobs {
      if job.stage is :paused and @view.is_surplus(job, rivals: []) { leftovers.push(job) }
    }
  }

  for job in leftovers { @discard(job) }
}

fn Station.discard(edit self, job: Job) {
  proved require @is_called_for(:discard(job.drive, job.clip.id), @cause)
  claim every clip: ClipId {
    every id: DriveId {
      if (old @view).can_do_without(id, clip, []) { @view.can_do_without(id, clip, []) }
    }
  }

  @actions.push(:discard(job.drive, job.clip.id))
  @announce(:job_dropped(job.drive, job.clip.id))
}

fn Station.clear_cards(edit self) {
  for info in @view.kit.cards {
    fill = @in_readers.get(info.id) else continue
    waiting = @view.cards[Int(info.id)] else continue
    if waiting.megabytes_left > 0 {
      @clearances.swap_remove(info.id)
      continue
    }

    if @clearances.has(info.id) { continue }
    cleared = clearance.issue(fill, @view.ledger, @view.kit.copies) else continue
    @clearances[info.id] = cleared
    @actions.push(:tell_crew(cleared))
  }
}

// Brings one of this station's running jobs up to date.
fn Station.with_progress(self, job: Job) -> Job {
  progress = @progress.get(job.id()) else panic("a running job has begun a step")
  Job { ..job, blocks_done: progress.blocks_done, blocks_read_back: progress.blocks_read_back }
}

fn Station.end_step(edit self, id: DriveId, clip: ClipId, outcome: Outcome) {
  proved require @cause == :step_ended(id, clip, outcome)

  if @view.drive(id).has_failed {
    @progress.swap_remove((id, clip))
    return  // The job went with its drive.
  }

  announced = @view.drive(id).jobs.get(clip) else panic("a job outlasts its steps")
  job = @with_progress(announced)
  @progress.swap_remove((id, clip))
  match outcome {
    :block_copied => @carry_on(Job { ..job, blocks_done: job.blocks_done + 1 })
    :block_read_back => @advance(Job { ..job, blocks_read_back: job.blocks_read_back + 1 })
    :interrupted => @carry_on(Job { ..job, blocks_read_back: 0 })
    :damaged => @discard(job)
    :verified(receipt) => {
      @is_news_late = @is_start_unconfirmed(job)
      @announce(:verified(receipt))
    }
  }
}

fn Station.is_start_unconfirmed(self, job: Job) -> Bool {
  @peers_behind().any(peer => @log.entries[@log.confirmed_by(peer)..].any(entry => {
    entry is :job_changed(started) and started.id() == job.id() and started.stage is :copying(_)
  }))
}

// A copy only changes source once a step has ended, so it can't do so for ever and get nowhere.
fn Station.carry_on(edit self, job: Job) {
  if @from_faster_source(job) is some(moved) and @next_work(job) is not none {
    @announce(:source_changed(moved))
    @advance(moved)
  } else {
    @advance(job)
  }
}

// Progress is only used for the job's own drive, so that it doesn't matter where the others are.
fn Station.from_faster_source(self, job: Job) -> Job? {
  if @view.ledger.receipts(job.clip.id).is_empty() { return none }  // There's only the card.

  var others = @view.running_jobs()
  others.retain(other => other.id() != job.id())
  for edit other in others {
    if other.drive == job.drive { other = @with_progress(other) }
  }

  sources.from_faster_source(@view, job, others)
}

// Begins a job's next step, or pauses the job.
fn Station.advance(edit self, job: Job) {
  work = @next_work(job) else return @announce(:job_changed(Job { ..job, stage: :paused }))
  if work is :read_back(_) and job.stage is not :verifying {
    @announce(:job_changed(Job { ..job, stage: :verifying }))
  }

  @progress[job.id()] = Progress {
    blocks_done: job.blocks_done,
    blocks_read_back: job.blocks_read_back,
  }

  @actions.push(:begin(Step { drive: job.drive, clip: job.clip, work }))
}

// A read-back hinders no other drive, and a pause would lose it, so only verified copies stop it.
fn Station.should_stop(self, job: Job) -> Bool {
  claim if result { @view.gives_way(job) }
  claim if @view.can_do_without(job.drive, job.clip.id, []) { result }

  proof board.more_copies_never_hurt(@view, job.clip.id, [], @view.drives_ahead_of(job))
  if job.blocks_read_back > 0 {
    @view.is_surplus(job, rivals: [])
  } else {
    @view.should_give_way(job)
  }
}

fn Station.next_work(self, job: Job) -> Work? {
  // A job only pauses if it gives way, or its drive or its source is gone.
  claim if result is none {
    @view.gives_way(job)
      or not @view.drive(job.drive).is_plugged
      or (job.stage is :copying(source) and not @view.can_read(source, job.clip.id))
  }

  if not @view.drive(job.drive).is_plugged or @should_stop(job) { return none }
  if job.blocks_read_back == job.clip.block_count() { return :verify }
  if job.blocks_done == job.clip.block_count() { return :read_back(job.blocks_read_back) }

  :copying(source) = job.stage else panic("a running job with blocks left is copying")
  if @view.can_read(source, job.clip.id) { :copy_block(source, job.blocks_done) } else { none }
}
