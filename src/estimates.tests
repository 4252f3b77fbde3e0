import ./sample_jobs { from_card, reading_back, sample_board }

test "a job needs time for what it has left to copy and read back" {
  expect time_needed(sample_board(), from_card(0), []) == 160s + 160s
  expect time_needed(sample_board(100), from_card(1, blocks_done: 50), []) == 32s + 16s
  expect time_needed(sample_board(), reading_back(75), []) == 40s
}

test "jobs that share a device hold each other up, for as long as both last" {
  view = sample_board(card_speed: 200)
  expect time_needed(view, from_card(0), [from_card(0, position: 2)]) == 640s
  expect time_needed(view, from_card(1), [from_card(2, position: 2)]) == 64s + 16s
  expect time_needed(view, from_card(1), [from_card(2, position: 2, blocks_done: 75)]) == 40s + 16s
  expect time_needed(view, from_card(1), [from_card(0, position: 2)]) == 40s + 16s
}
