import ./footage { CardId }
import ./samples

fn two_clips() -> Fill {
  Fill { card: CardId(0), number: 1, clips: [samples.clip(position: 1), samples.clip(position: 2)] }
}

test "every clip needs its copies, and drives in one vehicle count once" {
  fill = two_clips()
  var ledger = Ledger()
  for clip in fill.clips {
    ledger.add(samples.receipt(clip, on_drive: 0, in_vehicle: 0))
    ledger.add(samples.receipt(clip, on_drive: 1, in_vehicle: 0))
  }

  expect issue(fill, ledger, 1) is not none and issue(fill, ledger, 2) is none

  ledger.add(samples.receipt(fill.clips[0], on_drive: 2, in_vehicle: 1))
  expect issue(fill, ledger, 2) is none

  ledger.add(samples.receipt(fill.clips[1], on_drive: 2, in_vehicle: 1))
  expect issue(fill, ledger, 2) is not none and issue(fill, ledger, 3) is none
}

test "a receipt that's heard of twice counts once" {
  fill = two_clips()
  var ledger = Ledger()
  for clip in fill.clips + fill.clips {
    ledger.add(samples.receipt(clip, on_drive: 0, in_vehicle: 0))
  }

  expect issue(fill, ledger, 2) is none
}

test "copies of an earlier fill's clips don't count, though their names are the same" {
  var ledger = Ledger()
  for clip in two_clips().clips {
    ledger.add(samples.receipt(clip, on_drive: 0, in_vehicle: 0))
  }

  refill = Fill { card: CardId(0), number: 2, clips: [samples.clip(fill: 2)] }
  expect issue(refill, ledger, 1) is none
}

test "a fill with no clips is cleared at once" {
  expect issue(Fill { card: CardId(0), number: 1, clips: [] }, Ledger(), 2) is not none
}
