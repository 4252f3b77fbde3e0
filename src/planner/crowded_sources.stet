// Keeps copies from starting on a source that other cards are crowding.
part of planner

// A relay from a drive that's busy with other cards can take far longer than its estimate, so an
// idle card is read if it can keep up. This comes last, since later starts crowd a drive too.
fn Draft.avoid_crowded_sources(edit self) {
  for at in 0..@starts.size {
    job = @starts[at]
    :copying(:drive(holder)) = job.stage else continue
    id = job.clip.id.card
    card = Device.card(id)
    is_crowded =
      is_busy_with_others(holder, id, @running) or is_busy_with_others(holder, id, @starts)
    is_card_idle = not is_being_read(card, @running) and not is_being_read(card, @starts[..at])
    keeps_up = @view.speed_of(card) >= @view.speed_of(:drive(job.drive))
    if is_crowded and is_card_idle and keeps_up and @view.can_read(card, job.clip.id) {
      @starts[at].stage = :copying(card)
    }
  }
}

fn is_busy_with_others(drive: DriveId, card: CardId, jobs: [Job]) -> Bool {
  jobs.any(job => job.uses(:drive(drive)) and job.clip.id.card != card)
}

fn is_being_read(source: Device, jobs: [Job]) -> Bool {
  jobs.any(job => job.stage == :copying(source) and job.blocks_done < job.clip.block_count())
}
