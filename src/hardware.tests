import ./samples
import ./station { Work }

const first = DriveId(0)
const second = DriveId(1)

// Card 0 holds the sample clip, whose blocks are of 64 and 36 megabytes.
fn bench(damaged_percent: Chance = 0) -> Hardware {
  var gear = Hardware(samples.equipment([(0, 400), (1, 400)]), damaged_percent, random.new(1))
  gear.card(CardId(0)).refill([("C0001.MP4", 100)])
  gear
}

fn operation_on(target: DriveId, work: Work) -> Operation {
  Operation { step: Step { drive: target, clip: samples.clip(), work }, began: 0s }
}

fn copy_block(target: DriveId, index: Int, source: Device = :card(CardId(0))) -> Operation {
  operation_on(target, :copy_block(source, index))
}

fn copy_and_verify(edit gear: Hardware, target: DriveId, source: Device) -> Outcome {
  for index in 0..2 {
    expect gear.finish(copy_block(target, index, source)) == :block_copied
  }

  for index in 0..2 {
    expect gear.finish(operation_on(target, :read_back(index))) == :block_read_back
  }

  gear.finish(operation_on(target, :verify))
}

test "a block takes as long as its slower end, and waits for those before it" {
  var gear = bench()
  expect gear.queue_block(copy_block(first, 0), 0s) == 640ms
  expect gear.queue_block(copy_block(second, 1), 0s) == 1s
}

test "a clip is copied from its card, and relayed" {
  var gear = bench()
  expect copy_and_verify(edit gear, first, :card(CardId(0))) is :verified(_)
  expect copy_and_verify(edit gear, second, :drive(first)) is :verified(_)
}

test "damage is found when the copy is read back" {
  var gear = bench(damaged_percent: 99)
  expect copy_and_verify(edit gear, first, :card(CardId(0))) == :damaged
}

test "a block is lost if its drive was out at any time, even if it's back" {
  var gear = bench()
  expect gear.unplug(first) and not gear.unplug(first)
  expect not gear.plug(first, 100ms) and gear.plug(first, 200ms)
  expect gear.finish(copy_block(first, 0)) == :interrupted
  expect gear.drive(first).files.is_empty()
}

test "a knock between two steps loses the read-back, though neither step was interrupted" {
  var gear = bench()
  for index in 0..2 { _ = gear.finish(copy_block(first, index)) }
  for index in 0..2 { _ = gear.finish(operation_on(first, :read_back(index))) }
  expect gear.unplug(first) and gear.plug(first, 0s)
  expect gear.drive(first).verify(samples.clip()) fails :not_read_back
}

test "a card that doesn't hold the clip's fill can't be read" {
  var gear = bench()
  operation = copy_block(first, 0, source: :card(CardId(1)))
  expect gear.queue_block(operation, 0s) == missing_timeout
  expect gear.finish(operation) == :interrupted
}

test "a card that has been refilled can't be read for its old clip" {
  var gear = bench()
  earlier = Step { ..copy_block(first, 0).step, clip: samples.clip(fill: 0) }
  expect gear.finish(Operation { step: earlier, began: 0s }) == :interrupted
}

test "a relayed block is lost if its source was out at any time, even if it's back" {
  var gear = bench()
  _ = copy_and_verify(edit gear, first, :card(CardId(0)))
  expect gear.unplug(first) and gear.plug(first, 100ms)
  expect gear.finish(copy_block(second, 0, source: :drive(first))) == :interrupted
}
