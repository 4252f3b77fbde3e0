import ./samples

fn empty_drive(megabytes: Int = 1000) -> Drive { Drive(DriveId(3), VehicleId(1), megabytes) }

test "a whole copy earns a receipt that names its drive and vehicle" {
  var disk = empty_drive()
  expect samples.verified_copy(edit disk, samples.clip())
    == Receipt { clip: samples.clip(), drive: DriveId(3), vehicle: VehicleId(1) }
}

test "a missing, unfinished or damaged copy earns no receipt" {
  var disk = empty_drive()
  clip = samples.clip()
  expect disk.read_back(clip.id, 0) fails :out_of_order
  expect disk.verify(clip) fails :not_read_back

  disk.write(clip, 0, clip.id.original_block(0))
  expect samples.read_whole(edit disk, clip) fails :out_of_order
  expect disk.verify(clip) fails :not_read_back

  disk.write(clip, 1, clip.id.original_block(1) ^ 1)
  samples.read_whole(edit disk, clip)
  expect disk.verify(clip) is none

  disk.discard(clip.id)
  expect disk.files.is_empty() and disk.free_megabytes == 1000
}

test "a whole copy earns no receipt until each of its blocks has been read back, in order" {
  var disk = empty_drive()
  clip = samples.clip(megabytes: 129)
  samples.write_whole(edit disk, clip)
  for index in 0..3 {
    expect disk.verify(clip) fails :not_read_back
    expect disk.read_back(clip.id, index + 1) fails :out_of_order
    disk.read_back(clip.id, index)
  }

  expect disk.verify(clip) is not none
}

test "a read-back is lost when its drive is unplugged, even after its last block" {
  var disk = empty_drive()
  clip = samples.clip()
  samples.write_whole(edit disk, clip)
  for index in 0..each(1, 2) { disk.read_back(clip.id, index) }
  disk.unplug()
  expect disk.read_back(clip.id, 0) fails :unplugged

  disk.plug()
  expect disk.read_back(clip.id, 1) fails :out_of_order
  expect disk.verify(clip) fails :not_read_back

  samples.read_whole(edit disk, clip)
  expect disk.verify(clip) is not none
}

test "reading back an erased copy, or another clip, counts for nothing" {
  var disk = empty_drive()
  (clip, other) = (samples.clip(), samples.clip(position: 2))
  for each_clip in [clip, other] {
    samples.write_whole(edit disk, each_clip)
    samples.read_whole(edit disk, each_clip)
  }

  disk.discard(clip.id)
  samples.write_whole(edit disk, clip)
  expect disk.verify(clip) fails :not_read_back
}

test "clips with the same file name are kept apart" {
  var disk = empty_drive()
  clips = [samples.clip(), samples.clip(card: 1), samples.clip(fill: 2), samples.clip(position: 2)]
  for clip in clips { samples.write_whole(edit disk, clip) }
  for clip in clips { samples.read_whole(edit disk, clip) }
  for clip in clips { expect disk.verify(clip) is not none }
  expect disk.free_megabytes == 600
}

test "a verified copy can't be written to or erased" {
  var disk = empty_drive()
  clip = samples.clip()
  _ = samples.verified_copy(edit disk, clip)
  expect disk.write(clip, 2, 0) fails :already_verified
  expect disk.discard(clip.id) fails :already_verified
}

test "a copy needs room for all of its clip, and its blocks in order" {
  var disk = empty_drive(megabytes: 100)
  expect disk.write(samples.clip(megabytes: 101), 0, 0) fails :no_room
  expect disk.write(samples.clip(), 1, 0) fails :out_of_order

  disk.write(samples.clip(), 0, 0)
  expect disk.write(samples.clip(), 0, 0) fails :out_of_order
}
