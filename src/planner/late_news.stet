// All that's different when a station's copies are quicker than its messages. A drive that waited
// for the others would then wait once for every few clips. So it takes any work of theirs to be
// over, and carries on by itself further down the card. No other part looks at `is_news_late`.
part of planner

// On late news, a relay from a drive has probably ended, so only the drive's own jobs count.
fn Draft.keeps_busy(self, job: Job, id: DriveId) -> Bool {
  if @insight.is_news_late { job.drive == id } else { job.uses(:drive(id)) }
}

// A long card is passed over while none of its next clips could start. On late news it's booked
// anyway, since its sources may only seem busy, and idle drives work from the end of its queue.
fn Draft.is_worth_booking(self, waiting: Waiting, clips: [Turn]) -> Bool {
  @insight.is_news_late or @could_start_any(waiting, clips)
}

fn Draft.job_for_idle_drive(self, tail: Tail, id: DriveId) -> Job? {
  if @insight.is_news_late { @job_alone(tail, id) } else { @job_ahead(tail, id) }
}

// Unlike in `job_ahead`, the drive draws a clip, reads a source that seems to be at full speed, and
// counts on no other drive to make the copy.
fn Draft.job_alone(self, tail: Tail, id: DriveId) -> Job? {
  for turn in @clips_ahead(tail, id, chosen: drawn_for(id, @unbooked(tail, id))) {
    jobs = @quick_starts(tail.waiting.clip(turn), [id], tail.finish, may_share: true)
    if jobs.first() is some(job) and @can_add(job) { return job }
  }

  none
}

// The further down the backlog a clip is, the longer it takes to cross off.
const most_clips_to_draw_from = 10_000

// Drives that went through the clips in one order would all copy the same ones before they heard.
fn drawn_for(id: DriveId, clips: [Turn]) -> Turn? {
  if clips.is_empty() { return none }

  nearest = clips.last_items(most_clips_to_draw_from)
  nearest[Int(roll(id, clips.size) % u64(nearest.size))]
}

// The same board has to give the same plan, so this isn't random. It's a scrambled number that
// differs from drive to drive, and changes as clips are crossed off.
fn roll(id: DriveId, clips_left: Size) -> u64 {
  of_drive = splitmix.mix(splitmix.increment ^ u64(Int(id)))
  splitmix.mix((of_drive +% splitmix.increment) ^ u64(clips_left))
}
