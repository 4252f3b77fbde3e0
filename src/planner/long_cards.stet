// All that's different for a card with many clips to go, such as one with a file for every frame.
// It only needs its drives kept at work, since the order of its clips matters just near the end. So
// less effort goes into each of its many plans, and `work_ahead` makes up for what isn't booked.
part of planner

const long_card_clips = 500
const long_card_lookahead = 6

fn is_long(waiting: Waiting) -> Bool { waiting.clips_left > long_card_clips }

fn Draft.serve_long_card(edit self, waiting: Waiting, copies: [Job]) {
  clips = @candidates(waiting, long_card_lookahead, copies)
  if @is_worth_booking(waiting, clips) {
    @book_clips(@first_to_book(waiting, clips, long_card_lookahead, copies))
  }

  // The card isn't waiting on any one of its frames.
  if not copies.all(job => is_frame(job.clip)) { @overtake_slow_copies(:card(waiting.fill.card)) }
}

fn is_frame(clip: Clip) -> Bool { clip.block_count() == 1 }

fn Draft.could_start_any(self, waiting: Waiting, clips: [Turn]) -> Bool {
  @drive_lanes.any(lane => lane.is_open())
    and clips.any(turn => @has_open_source(waiting.clip(turn)))
}
