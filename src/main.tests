// These tests run the real main on a simulated machine.
import server/scenarios { CommandResult, run_command }
import ./listings {
  Absence, Card, Drive, Listing, card, card_a, drive, fill, listing, named_fill, out,
}

const music_video: [u8] = embed "../examples/music-video.json"
const small_shoot: [u8] = embed "../examples/small.json"
const readme: [u8] = embed "../README.md"

// Blue is gone after a minute, and grey can hold only the smaller of the second fill's clips.
fn short_of_drives() -> Listing {
  drives = [
    drive("red", "van", speed: 400, megabytes: 90_000),
    drive("blue", "car", speed: 400, megabytes: 90_000, unplugged: [out(60)]),
    drive("grey", "car", megabytes: 500),
  ]

  fills = [
    named_fill([("C1.MP4", 2000)]),
    named_fill([("C1.MP4", 3000), ("C1.MP4", 400)], shoot_seconds: 60),
    fill([]),
  ]

  listing(drives, [card("A", fills, speed: 100), card("B", [], speed: 100)], vehicles: [
    "van", "car",
  ])
}

fn with_tool(scene: fn()) { scenarios.run(main, autostart: false, files: [], scene) }

fn run_on(input: Listing, options: Str = "") -> CommandResult {
  run_command("-{options}", input: input.text())
}

test "a card that's short of copies is withheld, with the reason" with scenarios {
  expected = """
    Wipe clearances
    card  fill  clips  handed in  verdict
    A        1      1    0:00:00  cleared and wiped at 0:00:35
    A        2      2    0:01:35  DO NOT WIPE: 1 clip is short of copies
    A        3      0          -  not shot, since the card never came back
    B        -      0          -  never used

    Clip locations
    path on each drive      MB  verified on
    A/fill-1/001/C1.MP4  2,000  red (van), blue (car)
    A/fill-2/001/C1.MP4  3,000  red (van); needs 1 more, but blue is unplugged and grey has no room
    A/fill-2/002/C1.MP4    400  red (van), grey (car)

    Messages: 1 sent, 0 lost

    """

  with_tool(() => {
    expect run_on(short_of_drives()) == CommandResult { exit_code: 1, stdout: expected }
  })
}

test "each drive that could have made a missing copy has its reason" with scenarios {
  stdout = """
    Wipe clearances
    card  fill  clips  handed in  verdict
    A        1      2    0:01:01  DO NOT WIPE: 2 clips are short of copies
    B        -      0          -  never used

    Clip locations
    path on each drive   MB  verified on
    A/fill-1/001/c1     800  red (van); needs 1 more, but blue is unplugged and grey has no room
    A/fill-1/002/c2     901  no drive; needs 2 more, but red has no room and blue is unplugged and grey has no room

    Messages: 0 sent, 0 lost

    """

  drives = [
    drive("red", "van", megabytes: 900),
    drive("blue", "car", megabytes: 1_000_000, unplugged: [out(0)]),
    drive("grey", "car", megabytes: 799),
  ]

  clips = named_fill([("c1", 800), ("c2", 901)], shoot_seconds: 61)
  cards = [card("A", [clips], speed: 100), card("B", [], speed: 100)]
  with_tool(() => {
    expect run_on(listing(drives, cards, vehicles: ["van", "car"]))
      == CommandResult { exit_code: 1, stdout }
  })
}

test "drives that share one vehicle are never enough for two copies" with scenarios {
  var input = short_of_drives()
  for edit entry in input.drives { entry.vehicle = "van" }
  with_tool(() => {
    result = run_on(input)
    expect result.exit_code == 1 and not result.stdout.contains("cleared")
    expect result.stdout.contains("red (van); needs 1 more, but no other vehicle has a drive")
  })
}

// Red travels in the first, and the other drives in the second.
fn with_vehicles(van: Str, car: Str) -> Listing {
  var input = Listing { ..short_of_drives(), vehicles: [van, car] }
  for edit entry in input.drives {
    entry.vehicle = if entry.name == "red" { van } else { car }
  }

  input
}

test "one vehicle can't pass for two by a character that can't be seen" with scenarios {
  (van, twin) = each(("van", "van\u{200B}"), ("grip van", "grip\u{A0}van"))
  with_tool(() => {
    result = run_on(with_vehicles(van, twin))
    expect result.exit_code == 2 and result.stderr.ends_with("is listed twice\n")
  })
}

test "one vehicle can't pass for two by a Turkish i, or a blank Braille character" with scenarios {
  (van, twin) = each(
    ("sarı", "SARI"),
    ("izmir", "İzmir"),
    ("van", "van\u{2800}"),
    ("grip van", "grip\u{2800}van"),
  )

  with_tool(() => {
    result = run_on(with_vehicles(van, twin))
    expect result.exit_code == 2 and result.stdout == ""
    expect result.stderr.ends_with("is listed twice\n")
  })
}

test "drives in two spellings of one vehicle travel together, under its listed name"
    with scenarios {
  stdout = """
    Wipe clearances
    card  fill  clips  handed in  verdict
    A        1      1    0:00:00  DO NOT WIPE: 1 clip is short of copies

    Clip locations
    path on each drive     MB  verified on
    A/fill-1/001/c1     1,000  red (sarı); needs 1 more, but no other vehicle has a drive

    Messages: 0 sent, 0 lost

    """

  drives = [drive("red", "sarı", speed: 400), drive("blue", "SARI")]
  input = listing(drives, [card("A", [named_fill([("c1", 1000)])], speed: 200)], vehicles: ["sarı"])
  with_tool(() => {
    expect run_on(input) == CommandResult { exit_code: 1, stdout }
  })
}

test "a drive's station and vehicle may differ from their lists in case and spacing"
    with scenarios {
  stdout = """
    Wipe clearances
    card  fill  clips  handed in  verdict
    A        1      1    0:00:00  cleared and wiped at 0:03:20

    Clip locations
    path on each drive      MB  verified on
    A/fill-1/001/c1     10,025  red (Grip Van), blue (car), green (Bike)

    Messages: 1 sent, 0 lost

    """

  drives = [
    drive("red", " grip  van", megabytes: 1_000_000, station: "CART"),
    drive("blue", "CAR", megabytes: 1_000_000, station: "cart "),
    drive("green", "bike", megabytes: 1_000_000, station: "Cart"),
  ]

  cards = [card("A", [named_fill([("c1", 10_025)])])]
  var input = listing(drives, cards, copies: 3, vehicles: ["Grip Van", "car", "Bike"])
  input.stations = ["cart"]
  with_tool(() => {
    expect run_on(input) == CommandResult { exit_code: 0, stdout }
  })
}

fn refused(message: Str) -> CommandResult {
  CommandResult { exit_code: 2, stderr: "safewipe: {message}\n" }
}

test "a vehicle without its space is neither a second vehicle nor the listed one" with scenarios {
  var misspelled = with_vehicles("grip van", "car")
  misspelled.drives[0].vehicle = "gripvan"
  with_tool(() => {
    expect run_on(with_vehicles("grip van", "gripvan"))
      == refused(`the vehicle "gripvan" is listed twice`)
    expect run_on(with_vehicles("van 1 2", "van 12"))
      == refused(`the vehicle "van 12" is listed twice`)
    expect run_on(misspelled) == refused(`the vehicle "gripvan" isn't listed`)
  })
}

test "two cards that Windows would give one folder are refused" with scenarios {
  var input = short_of_drives()
  input.cards[1].name = "A."
  with_tool(() => {
    expect run_on(input) == refused(`the card "A." is listed twice`)
  })
}

// The only drive can hold the first clip, and not the second.
test "the report says how many clips are short, and by how many copies" with scenarios {
  expected = """
    Wipe clearances
    card  fill  clips  handed in  verdict
    A        1      2   10:01:01  DO NOT WIPE: 2 clips are short of copies

    Clip locations
    path on each drive   MB  verified on
    A/fill-1/001/a      800  red (van); needs 2 more, but no other vehicle has a drive
    A/fill-1/002/b      901  no drive; needs 3 more, but red has no room

    Messages: 0 sent, 0 lost

    """

  clips = named_fill([("a", 800), ("b", 901)], shoot_seconds: 36_061)
  drives = [drive("red", "van", megabytes: 900)]
  input = listing(drives, [card("A", [clips], speed: 100)], copies: 3, vehicles: ["van"])
  with_tool(() => {
    expect run_on(input) == CommandResult { exit_code: 1, stdout: expected }
  })
}

test "the timeline comes before the report, and doesn't change it" with scenarios {
  beginning = """
    Timeline
    0:00:00  card A is handed in with fill 1
    0:00:00  red copies A/fill-1/001 from card A
    0:00:20  red reads back A/fill-1/001
    0:00:25  red has verified A/fill-1/001
    0:00:25  blue copies A/fill-1/001 from red
    0:00:27  blue is unplugged
    0:00:27  blue pauses A/fill-1/001 at 768 MB
    0:00:40  blue is plugged in
    0:00:40  blue resumes A/fill-1/001 at 768 MB from red
    0:00:43  blue reads back A/fill-1/001
    0:00:48  blue has verified A/fill-1/001
    0:00:48  card A is cleared and wiped
    """

  var input = short_of_drives()
  input.drives[1].unplugged = [out(27, 40)]
  with_tool(() => {
    output = run_on(input, " --timeline").stdout
    expect output.starts_with(beginning)
    expect output.ends_with("\n\n" + run_on(input).stdout)
  })
}

test "a drive whose absences overlap is out until the last one ends" with scenarios {
  stdout = """
    Timeline
    0:00:00  card A is handed in with fill 1
    0:00:00  red copies A/fill-1/001 from card A
    0:00:10  red is unplugged
    0:00:10  red pauses A/fill-1/001 at 960 MB
    0:00:40  red is plugged in
    0:00:40  red resumes A/fill-1/001 at 960 MB from card A
    0:01:34  red reads back A/fill-1/001
    0:02:38  red has verified A/fill-1/001
    0:02:38  card A is cleared and wiped

    Wipe clearances
    card  fill  clips  handed in  verdict
    A        1      1    0:00:00  cleared and wiped at 0:02:38

    Clip locations
    path on each drive     MB  verified on
    A/fill-1/001/c1     6,400  red (van)

    Messages: 1 sent, 0 lost

    """

  drives = [drive("red", "van", megabytes: 1_000_000, unplugged: [out(10, 30), out(20, 40)])]
  input = listing(drives, [card("A", [named_fill([("c1", 6400)])])], copies: 1, vehicles: ["van"])
  with_tool(() => {
    expect run_on(input, " --timeline") == CommandResult { exit_code: 0, stdout }
  })
}

test "the example is cleared, and a seed repeats its run" with scenarios {
  with_tool(() => {
    scenarios.write_file("shoot.json", music_video)
    first = run_command("shoot.json --seed 7")
    expect first.exit_code == 0 and first.stdout.count("cleared and wiped") == 3
    expect run_command("shoot.json --seed 7") == first
    expect run_command("shoot.json --seed 8") != first
  })
}

fn is_shown_in_readme(text: Str) -> Bool {
  lines: List<Text> = text.lines().map(line => if line.is_empty() { "" } else { "    {line}" })
  readme.contains("\n\n{lines.join("\n")}\n\n")
}

test "README.md shows the small example, and what it prints" with scenarios {
  input = small_shoot.utf8() else panic("it's text")
  with_tool(() => {
    result = run_command("-", input: input)
    expect result.exit_code == 0 and is_shown_in_readme(input) and is_shown_in_readme(result.stdout)
  })
}

test "bad input exits with 2" with scenarios {
  var input = short_of_drives()
  input.drives[0].vehicle = "bus"
  with_tool(() => {
    expect run_command("x") == refused(`"x": no such file or folder`)
    expect run_on(input) == refused(`the vehicle "bus" isn't listed`)
    expect run_command("").exit_code == 2
  })
}

test "a misspelled field is refused, and doesn't quietly get its default" with scenarios {
  input = Listing { ..short_of_drives(), copies: 3 }.text().replace("copies", "copeis")
  with_tool(() => {
    result = run_command("-", input: input)
    expect result.exit_code == 2 and result.stdout == "" and result.stderr.contains("copeis")
  })
}

// One card holds a clip of 6,400 MB, which blue copies and verifies in 32 seconds. Usb goes home in
// the same car.
fn blue_and_usb(blue_is_out: Absence, usb_speed: Int, is_usb_first: Bool) -> Listing {
  blue = drive("blue", "car", speed: 400, megabytes: 1_000_000, unplugged: [blue_is_out])
  usb = drive("usb", "car", speed: usb_speed, megabytes: 1_000_000)
  drives = if is_usb_first { [usb, blue] } else { [blue, usb] }
  listing(drives, [card("A", [fill([6400])], speed: 400)], copies: 1, vehicles: ["car"])
}

fn one_clip_cleared(time: Str, locations: Str, megabytes: Int = 6400) -> CommandResult {
  size = megabytes.with_commas()
  stdout = """
    Wipe clearances
    card  fill  clips  handed in  verdict
    A        1      1    0:00:00  cleared and wiped at {time}

    Clip locations
    path on each drive      {"MB".pad_start(size.size)}  verified on
    A/fill-1/001/C0001.MP4  {size}  {locations}

    Messages: 1 sent, 0 lost

    """
  CommandResult { exit_code: 0, stdout }
}

test "a fast drive that comes back overtakes a slow one, if that halves the wait" with scenarios {
  (blue_is_out, usb_speed, time, locations) = each(
    (out(9, 20), 10, "0:00:43", "blue (car)"),
    (out(20, 25), 10, "0:00:41", "blue (car)"),
    (out(0, 10), 10, "0:00:42", "blue (car)"),
    (out(0, 310), 40, "0:05:20", "usb (car)"),
    (out(0), 10, "0:21:20", "usb (car)"),
  )

  input = blue_and_usb(blue_is_out, usb_speed, is_usb_first: each(false, true))
  with_tool(() => { expect run_on(input) == one_clip_cleared(time, locations) })
}

test "the timeline shows an overtaken copy pause, and be erased at the end" with scenarios {
  stdout = """
    Timeline
    0:00:00  blue is unplugged
    0:00:00  card A is handed in with fill 1
    0:00:00  usb copies A/fill-1/001 from card A
    0:00:15  blue is plugged in
    0:00:15  blue copies A/fill-1/001 from card A
    0:00:19  usb pauses A/fill-1/001 at 192 MB
    0:00:31  blue reads back A/fill-1/001
    0:00:47  blue has verified A/fill-1/001
    0:00:47  usb erases its unverified A/fill-1/001
    0:00:47  card A is cleared and wiped

    Wipe clearances
    card  fill  clips  handed in  verdict
    A        1      1    0:00:00  cleared and wiped at 0:00:47

    Clip locations
    path on each drive     MB  verified on
    A/fill-1/001/c1     6,400  blue (car)

    Messages: 1 sent, 0 lost

    """

  var input = blue_and_usb(out(0, 15), usb_speed: 10, is_usb_first: false)
  input.cards[0].fills[0].clips[0].name = "c1"
  with_tool(() => {
    expect run_on(input, " --timeline") == CommandResult { exit_code: 0, stdout }
  })
}

test "a fast drive overtakes a slow one in a third vehicle" with scenarios {
  drives = [
    drive("red", "van", speed: 400, megabytes: 1_000_000),
    drive("usb", "bike", speed: 10, megabytes: 1_000_000),
    drive("blue", "car", speed: 400, megabytes: 1_000_000, unplugged: [out(0, 100)]),
  ]

  input = listing(drives, [card("A", [fill([6400])], speed: 400)], vehicles: ["van", "bike", "car"])
  with_tool(() => {
    expect run_on(input) == one_clip_cleared("0:02:12", "red (van), blue (car)")
  })
}

// One card holds one clip. Red and blue run at 900 MB/s, and travel separately.
fn red_and_blue(
  card_speed: Int,
  megabytes: Int,
  red_is_out: [Absence],
  blue_is_out: [Absence],
) -> Listing {
  drives = [
    drive("red", "van", speed: 900, megabytes: 1_000_000, unplugged: red_is_out),
    drive("blue", "car", speed: 900, megabytes: 1_000_000, unplugged: blue_is_out),
  ]

  listing(drives, [card("A", [fill([megabytes])], speed: card_speed)], vehicles: ["car", "van"])
}

test "a copy leaves a slow card for a verified copy, if that halves the time" with scenarios {
  late = [out(0, 400)]
  knock = [out(410, 412)]
  knocks = [out(410, 412), out(420, 426), out(430, 432)]
  (card_speed, megabytes, red_is_out, blue_is_out, time): (Int, Int, [Absence], [Absence], Str) =
    each(
      (90, 100_000, [], [], "0:24:04"),
      (90, 100_000, [out(1250, 1252)], [], "0:24:06"),
      (100, 32_000, knock, late, "0:07:53"),
      (100, 32_000, knocks, late, "0:08:01"),
      (100, 32_960, [out(300, 302)], [], "0:07:44"),
      (500, 32_000, knock, late, "0:08:11"),
    )

  with_tool(() => {
    expect run_on(red_and_blue(card_speed, megabytes, red_is_out, blue_is_out))
      == one_clip_cleared(time, "red (van), blue (car)", megabytes)
  })
}

test "a change of source is a pause and a resume, at the end of a block" with scenarios {
  middle = """
    0:06:50  red is unplugged
    0:06:50  blue pauses A/fill-1/001 at 8,960 MB
    0:06:50  blue resumes A/fill-1/001 at 8,960 MB from card A
    0:06:52  red is plugged in
    0:06:52  blue pauses A/fill-1/001 at 9,216 MB
    0:06:52  blue resumes A/fill-1/001 at 9,216 MB from red
    0:07:17  blue reads back A/fill-1/001
    """

  input = red_and_blue(100, 32_000, [out(410, 412)], [out(0, 400)])
  with_tool(() => { expect run_on(input, " --timeline").stdout.contains(middle) })
}

// One copy is required. Red is plugged in after usb has begun card A's clip, and starts on card B.
fn two_cards(a_megabytes: Int, b_megabytes: Int, b_speed: Int) -> Listing {
  drives = [
    drive("red", "van", speed: 1000, megabytes: 1_000_000, unplugged: [out(0, 10)]),
    drive("usb", "van", speed: 10, megabytes: a_megabytes),
  ]

  cards = [
    card("A", [fill([a_megabytes])]),
    card("B", [fill([b_megabytes], shoot_seconds: 5)], speed: b_speed),
  ]

  listing(drives, cards, copies: 1, vehicles: ["van"])
}

test "a drive overtakes while it's copying a card, if it has speed to spare" with scenarios {
  (a_megabytes, b_megabytes, b_speed, a_time, b_time) = each(
    (59_840, 29_960, 30, "0:02:13", "0:17:18"),
    (60_000, 20_160, 400, "0:02:50", "0:01:40"),
    (59_840, 30_200, 600, "0:03:30", "0:01:30"),
  )

  stdout = """
    Wipe clearances
    card  fill  clips  handed in  verdict
    A        1      1    0:00:00  cleared and wiped at {a_time}
    B        1      1    0:00:05  cleared and wiped at {b_time}

    Clip locations
    path on each drive          MB  verified on
    A/fill-1/001/C0001.MP4  {a_megabytes.with_commas()}  red (van)
    B/fill-1/001/C0001.MP4  {b_megabytes.with_commas()}  red (van)

    Messages: 2 sent, 0 lost

    """

  with_tool(() => {
    expect run_on(two_cards(a_megabytes, b_megabytes, b_speed))
      == CommandResult { exit_code: 0, stdout }
  })
}

// Three fills of 1,000 MB go to three drives in separate vehicles.
fn three_fills(drive_megabytes: Int, green_is_out: [Absence]) -> Listing {
  drives = [
    drive("red", "van", megabytes: drive_megabytes),
    drive("blue", "car", megabytes: drive_megabytes),
    drive("green", "bike", megabytes: drive_megabytes, unplugged: green_is_out),
  ]

  cards = [card("A", List.filled(3, fill([1000])), speed: 100)]
  listing(drives, cards, vehicles: ["van", "car", "bike"])
}

test "no room is held back for a drive that's out, so a card can be withheld" with scenarios {
  expected = """
    Wipe clearances
    card  fill  clips  handed in  verdict
    A        1      1    0:00:00  cleared and wiped at 0:00:30
    A        2      1    0:00:30  cleared and wiped at 0:01:00
    A        3      1    0:01:00  DO NOT WIPE: 1 clip is short of copies

    Clip locations
    path on each drive         MB  verified on
    A/fill-1/001/C0001.MP4  1,000  red (van), blue (car)
    A/fill-2/001/C0001.MP4  1,000  red (van), blue (car)
    A/fill-3/001/C0001.MP4  1,000  green (bike); needs 1 more, but red has no room and blue has no room

    Messages: 2 sent, 0 lost

    """

  late = [out(0, 120)]
  with_tool(() => {
    expect run_on(three_fills(2000, late)) == CommandResult { exit_code: 1, stdout: expected }
    expect run_on(three_fills(2000, [])).exit_code == 0

    // README.md calls 3,000 MB enough, and any less isn't.
    expect run_on(three_fills(2999, late)).exit_code == 1
    expect run_on(three_fills(3000, late)).exit_code == 0
  })
}

// Card A's clip is on red and blue when the card is wiped, at 0:03:20.
fn wiped_before_failures(exit_code: Int, locations: Str, failures: [Str]) -> CommandResult {
  stdout = one_clip_cleared("0:03:20", locations, 10_025).stdout
  section = "Failed drives\n{failures.join("\n")}\n\n"
  CommandResult { exit_code, stdout: stdout.replace("Messages", section + "Messages") }
}

fn run_with(drives: [Drive], cards: [Card] = [card_a()], options: Str = "") -> CommandResult {
  run_on(listing(drives, cards), options)
}

test "a wiped card's clip ends short if it has no target, or no source" with scenarios {
  (red_is_out, blue_is_out, spare_vehicle, reason): ([Absence], [Absence], Str, Str) = each(
    ([out(500, 700)], [], "car", "red has failed"),
    ([], [out(500)], "van", "no copy is plugged in"),
  )

  drives = [
    drive("red", "van", unplugged: red_is_out, fails_at: 600),
    drive("blue", "car", unplugged: blue_is_out),
    drive("spare", spare_vehicle, unplugged: [out(0, 400)]),
  ]

  failure = "red failed at 0:10:00 with 1 clip: 1 short of copies, 0 lost"
  with_tool(() => {
    expect run_with(drives)
      == wiped_before_failures(1, "blue (car); needs 1 more, but {reason}", [failure])
  })
}

test "a clip is lost if its last copy fails before another is written" with scenarios {
  drives = [
    drive("red", "van", fails_at: 600),
    drive("blue", "car", fails_at: 650),
    drive("spare", "van", unplugged: [out(0, 400)]),
  ]

  with_tool(() => {
    expect run_with(drives) == wiped_before_failures(1, "LOST", [
      "red failed at 0:10:00 with 1 clip: 0 short of copies, 1 lost",
      "blue failed at 0:10:50 with 1 clip: 0 short of copies, 1 lost",
    ])
  })
}

test "a card that loses a copy is withheld, and its next fill is never shot" with scenarios {
  stdout = """
    Wipe clearances
    card  fill  clips  handed in  verdict
    A        1      1    0:00:00  DO NOT WIPE: 1 clip is short of copies
    A        2      1          -  not shot, since the card never came back

    Clip locations
    path on each drive          MB  verified on
    A/fill-1/001/C0001.MP4  10,025  blue (car); needs 1 more, but red has failed

    Failed drives
    red failed at 0:05:00 with 1 clip: 1 short of copies, 0 lost

    Messages: 0 sent, 0 lost

    """

  drives = [drive("red", "van", fails_at: 300), drive("blue", "car", speed: 10)]
  cards = [card("A", [fill([10_025]), fill([500], shoot_seconds: 60)])]
  with_tool(() => {
    expect run_with(drives, cards) == CommandResult { exit_code: 1, stdout }
  })
}

test "a card that loses a copy is cleared once a spare has made another" with scenarios {
  (red_station, messages) = each(("cart", 1), ("truck", 25))
  drives = [
    drive("red", "van", station: red_station, fails_at: 300),
    drive("blue", "car", speed: 10),
    drive("spare", "van", unplugged: [out(0, 3000)]),
  ]

  var expected = wiped_before_failures(0, "blue (car), spare (van)", [
    "red failed at 0:05:00 with 1 clip: all safe from 0:53:20",
  ])
  expected.stdout =
    expected.stdout.replace("0:03:20", "0:53:20").replace("1 sent", "{messages} sent")
  with_tool(() => { expect run_with(drives) == expected })
}

test "a drive that fails as it reads back held no clips, and a spare makes its copy"
    with scenarios {
  stdout = """
    Wipe clearances
    card  fill  clips  handed in  verdict
    A        1      1    0:00:00  cleared and wiped at 0:10:00

    Clip locations
    path on each drive      MB  verified on
    A/fill-1/001/c1     10,025  blue (car), spare (van)

    Failed drives
    red failed at 0:02:30 with 0 clips: all safe from 0:02:30

    Messages: 1 sent, 0 lost

    """

  drives = [
    drive("red", "van", megabytes: 1_000_000, fails_at: 150),
    drive("blue", "car", megabytes: 1_000_000),
    drive("spare", "van", megabytes: 1_000_000, unplugged: [out(0, 400)]),
  ]

  input = listing(drives, [card("A", [named_fill([("c1", 10_025)])])], vehicles: ["van", "car"])
  with_tool(() => {
    expect run_on(input) == CommandResult { exit_code: 0, stdout }
  })
}

test "a wiped card's lost copy is replaced from the one that's left" with scenarios {
  timeline = """
    Timeline
    0:00:00  spare is unplugged
    0:00:00  card A is handed in with fill 1
    0:00:00  red copies A/fill-1/001 from card A
    0:00:00  blue copies A/fill-1/001 from card A
    0:01:40  red reads back A/fill-1/001
    0:01:40  blue reads back A/fill-1/001
    0:03:20  red has verified A/fill-1/001
    0:03:20  blue has verified A/fill-1/001
    0:03:20  card A is cleared and wiped
    0:06:40  spare is plugged in
    0:10:00  red has failed
    0:10:00  spare copies A/fill-1/001 from blue
    0:11:40  spare reads back A/fill-1/001
    0:13:20  spare has verified A/fill-1/001
    """

  drives = [
    drive("red", "van", fails_at: 600),
    drive("blue", "car"),
    drive("spare", "van", unplugged: [out(0, 400)]),
  ]
  summary = wiped_before_failures(0, "blue (car), spare (van)", [
    "red failed at 0:10:00 with 1 clip: all safe from 0:13:20",
  ])
  with_tool(() => {
    expect run_with(drives, options: " --timeline")
      == CommandResult { exit_code: 0, stdout: "{timeline}\n\n{summary.stdout}" }
  })
}

test "a replacement that's written in full outlives its source" with scenarios {
  drives = [
    drive("red", "van", fails_at: 600),
    drive("blue", "car", fails_at: 750),
    drive("spare", "van", unplugged: [out(0, 400)]),
    drive("green", "bike", unplugged: [out(0, 900)]),
  ]

  with_tool(() => {
    expect run_with(drives) == wiped_before_failures(0, "spare (van), green (bike)", [
      "red failed at 0:10:00 with 1 clip: all safe from 0:18:20",
      "blue failed at 0:12:30 with 1 clip: all safe from 0:18:20",
    ])
  })
}

test "a waiting card gets a spare drive before a wiped one does" with scenarios {
  stdout = """
    Wipe clearances
    card  fill  clips  handed in  verdict
    A        1      1    0:00:00  cleared and wiped at 0:03:20
    B        1      1    0:11:40  cleared and wiped at 0:18:20

    Clip locations
    path on each drive          MB  verified on
    A/fill-1/001/C0001.MP4  10,025  blue (car), spare (van)
    B/fill-1/001/C0001.MP4   5,010  blue (car), spare (van)

    Failed drives
    red failed at 0:10:00 with 1 clip: all safe from 0:21:40

    Messages: 2 sent, 0 lost

    """

  drives = [
    drive("red", "van", fails_at: 600),
    drive("blue", "car"),
    drive("spare", "van", unplugged: [out(0, 1000)]),
  ]
  with_tool(() => {
    expect run_with(drives, [card_a(), card("B", [fill([5010], shoot_seconds: 700)])])
      == CommandResult { exit_code: 0, stdout }
  })
}

fn red_and_blue_drives() -> List<Drive> { [drive("red", "van"), drive("blue", "car")] }

test "--flat leaves out the numbered folders, and nothing else" with scenarios {
  flat = """
    Wipe clearances
    card  fill  clips  handed in  verdict
    A        1      2    0:00:00  cleared and wiped at 0:05:00
    A        2      1    0:15:00  cleared and wiped at 0:15:40
    B        1      1    0:33:20  cleared and wiped at 0:34:40

    Clip locations
    path on each drive          MB  verified on
    A/fill-1/C0001.MP4      10,025  red (van), blue (car)
    A/fill-1/C0002.MP4       5,010  red (van), blue (car)
    A/fill-2/C0003.MP4       2,010  red (van), blue (car)
    B/fill-1/B001_0107.MOV   4,010  red (van), blue (car)

    Messages: 3 sent, 0 lost

    """

  numbered = """
    Wipe clearances
    card  fill  clips  handed in  verdict
    A        1      2    0:00:00  cleared and wiped at 0:05:00
    A        2      1    0:15:00  cleared and wiped at 0:15:40
    B        1      1    0:33:20  cleared and wiped at 0:34:40

    Clip locations
    path on each drive              MB  verified on
    A/fill-1/001/C0001.MP4      10,025  red (van), blue (car)
    A/fill-1/002/C0002.MP4       5,010  red (van), blue (car)
    A/fill-2/001/C0003.MP4       2,010  red (van), blue (car)
    B/fill-1/001/B001_0107.MOV   4,010  red (van), blue (car)

    Messages: 3 sent, 0 lost

    """

  first = named_fill([("C0001.MP4", 10_025), ("C0002.MP4", 5010)])
  cards = [
    card("A", [first, named_fill([("C0003.MP4", 2010)], shoot_seconds: 600)]),
    card("B", [named_fill([("B001_0107.MOV", 4010)], shoot_seconds: 2000)]),
  ]

  with_tool(() => {
    scenarios.write_file("shoot.json", listing(red_and_blue_drives(), cards).text())
    expect run_command("shoot.json --flat") == CommandResult { exit_code: 0, stdout: flat }
    expect run_command("shoot.json") == CommandResult { exit_code: 0, stdout: numbered }
  })
}

test "--flat goes with the other options, and the timeline keeps its numbers" with scenarios {
  stdout = """
    Timeline
    0:00:00  card A is handed in with fill 1
    0:00:00  red copies A/fill-1/001 from card A
    0:00:00  blue copies A/fill-1/001 from card A
    0:01:40  red reads back A/fill-1/001
    0:01:40  blue reads back A/fill-1/001
    0:03:20  red has verified A/fill-1/001
    0:03:20  blue has verified A/fill-1/001
    0:03:20  card A is cleared and wiped

    Wipe clearances
    card  fill  clips  handed in  verdict
    A        1      1    0:00:00  cleared and wiped at 0:03:20

    Clip locations
    path on each drive      MB  verified on
    A/fill-1/C0001.MP4  10,025  red (van), blue (car)

    Messages: 1 sent, 0 lost

    """

  line = each("--flat shoot.json --timeline --seed 7", "--seed 7 --timeline --flat shoot.json")
  with_tool(() => {
    scenarios.write_file("shoot.json", listing(red_and_blue_drives(), [card_a()]).text())
    expect run_command(line) == CommandResult { exit_code: 0, stdout }
    expect run_command("--help").stdout.contains("--flat")
  })
}

test "--flat keeps the order of the rows" with scenarios {
  stdout = """
    Wipe clearances
    card  fill  clips  handed in  verdict
    A        1      0    0:00:00  cleared and wiped at 0:00:00
    A        2      3    0:01:00  cleared and wiped at 0:03:22

    Clip locations
    path on each drive     MB  verified on
    A/fill-2/z.mov      5,010  red (van), blue (car)
    A/fill-2/b 2.mov    2,010  red (van), blue (car)
    A/fill-2/a.wav        110  red (van), blue (car)

    Messages: 2 sent, 0 lost

    """

  second = named_fill([("z.mov", 5010), ("b 2.mov", 2010), ("a.wav", 110)], shoot_seconds: 60)
  with_tool(() => {
    expect run_with(red_and_blue_drives(), [card("A", [fill([]), second])], " --flat")
      == CommandResult { exit_code: 0, stdout }
  })
}

test "--flat shortens the path of a clip that's short of copies" with scenarios {
  stdout = """
    Wipe clearances
    card   fill  clips  handed in  verdict
    Cam A     1      2    0:00:00  DO NOT WIPE: 1 clip is short of copies

    Clip locations
    path on each drive                       MB  verified on
    Cam A/fill-1/wide shot, take 1.braw  10,025  red (van); needs 1 more, but blue has no room
    Cam A/fill-1/close.braw               5,010  red (van), blue (car)

    Messages: 0 sent, 0 lost

    """

  drives = [drive("red", "van"), drive("blue", "car", megabytes: 6000)]
  clips = named_fill([("wide shot, take 1.braw", 10_025), ("close.braw", 5010)])
  with_tool(() => {
    expect run_with(drives, [card("Cam A", [clips])], " --flat")
      == CommandResult { exit_code: 1, stdout }
  })
}

test "--flat shortens the path of a clip that's lost" with scenarios {
  stdout = """
    Wipe clearances
    card  fill  clips  handed in  verdict
    A        1      1    0:00:00  cleared and wiped at 0:03:20

    Clip locations
    path on each drive      MB  verified on
    A/fill-1/C0001.MP4  10,025  LOST

    Failed drives
    red failed at 0:10:00 with 1 clip: 0 short of copies, 1 lost
    blue failed at 0:10:50 with 1 clip: 0 short of copies, 1 lost

    Messages: 1 sent, 0 lost

    """

  drives = [drive("red", "van", fails_at: 600), drive("blue", "car", fails_at: 650)]
  with_tool(() => {
    expect run_with(drives, options: " --flat") == CommandResult { exit_code: 1, stdout }
  })
}

test "with --flat, clips that would overwrite each other keep their folders" with scenarios {
  locations = """
    path on each drive      MB  verified on
    A/fill-1/001/C0001.MP4  10  red (van), blue (car)
    A/fill-1/C0002.MP4      20  red (van), blue (car)
    A/fill-1/003/c0001.mp4  30  red (van), blue (car)
    A/fill-1/004/003        40  red (van), blue (car)
    A/fill-2/C0001.MP4      50  red (van), blue (car)
    """

  first = named_fill([("C0001.MP4", 10), ("C0002.MP4", 20), ("c0001.mp4", 30), ("003", 40)])
  with_tool(() => {
    result = run_with(red_and_blue_drives(), [card("A", [first, fill([50])])], " --flat")
    expect result.exit_code == 0 and result.stdout.contains("\n{locations}\n\n")
  })
}

test "with --flat, clips whose names differ by a Turkish i keep their folders" with scenarios {
  stdout = """
    Wipe clearances
    card  fill  clips  handed in  verdict
    A        1      3    0:00:00  cleared and wiped at 0:01:00

    Clip locations
    path on each drive     MB  verified on
    A/fill-1/001/ı.mov  1,000  red (van)
    A/fill-1/002/I.MOV  1,000  red (van)
    A/fill-1/j.mov      1,000  red (van)

    Messages: 1 sent, 0 lost

    """

  clips = named_fill([("ı.mov", 1000), ("I.MOV", 1000), ("j.mov", 1000)])
  input = listing([drive("red", "van")], [card("A", [clips], speed: 100)], copies: 1)
  with_tool(() => {
    expect run_on(input, " --flat") == CommandResult { exit_code: 0, stdout }
  })
}

// Room is tight, since blue is too small for A's second fill.
test "a drive that's knocked as it reads back carries on, though a slow one has more room"
    with scenarios {
  stdout = """
    Wipe clearances
    card  fill  clips  handed in  verdict
    A        1      1    0:00:00  cleared and wiped at 0:05:27
    A        2      1    2:05:27  cleared and wiped at 4:52:07
    B        1      1    0:00:00  cleared and wiped at 0:38:52

    Clip locations
    path on each drive       MB  verified on
    A/fill-1/001/c1      50,000  red (van), blue (car)
    A/fill-2/001/c1     100,000  red (van), slow (bike)
    B/fill-1/001/c1      20,000  red (van), slow (bike)

    Messages: 3 sent, 0 lost

    """

  drives = [
    drive("red", "van", speed: 400, megabytes: 1_000_000),
    drive("blue", "car", speed: 400, megabytes: 64_000, unplugged: [out(200, 202)]),
    drive("slow", "bike", speed: 20, megabytes: 1_000_000),
  ]

  cards = [
    card("A", [named_fill([("c1", 50_000)]), named_fill([("c1", 100_000)], 7200)], speed: 900),
    card("B", [named_fill([("c1", 20_000)])], speed: 30),
  ]

  with_tool(() => {
    expect run_with(drives, cards) == CommandResult { exit_code: 0, stdout }
  })
}

// Red is free from 0:24:40, and needs 1,000 seconds for A's last copy.
test "an idle drive makes a copy that's waiting for a slow one" with scenarios {
  drives = [
    drive("red", "van", megabytes: 1_000_000, station: "truck"),
    drive("blue", "car", speed: 400, megabytes: 64_000, station: "truck"),
    drive("slow", "bike", speed: 20, megabytes: 1_000_000),
  ]

  cards = [
    card("A", [fill([50_000])], speed: 200),
    card("B", [fill([1000, 4000, 20_000], 100), fill([500], 100)], speed: 200, station: "truck"),
    card("C", [fill([50_000])], speed: 900),
  ]

  with_tool(() => {
    result = run_with(drives, cards)
    verdict = result.stdout.lines()[2]
    expect result.exit_code == 0 and verdict.starts_with("A ")
    expect verdict.cut_text("cleared and wiped at ").1 is some(time) and time <= "0:42:00"
  })
}

// Blue comes in once red has A's clip, and has seven other cards to copy.
test "a copy is read from its idle card, and not from a crowded drive" with scenarios {
  others = "BCDEFGH".char_list()
  verdicts = others.map(
    name => "{name}        1      1    0:15:00  DO NOT WIPE: 1 clip is short of copies\n"
  )
  locations = others.map(
    name => "{name}/fill-1/001/c1     120,000  red (van); needs 1 more, but blue has no room\n"
  )
  stdout = """
    Wipe clearances
    card  fill  clips  handed in  verdict
    A        1      1    0:00:00  cleared and wiped at 0:33:20
    {verdicts.join("")}
    Clip locations
    path on each drive       MB  verified on
    A/fill-1/001/c1     100,000  red (van), blue (car)
    {locations.join("")}
    Messages: 1 sent, 0 lost

    """

  drives = [
    drive("red", "van", speed: 500, megabytes: 2_000_000),
    drive("blue", "car", speed: 200, unplugged: [out(0, 1000)]),
  ]

  cards = [card("A", [named_fill([("c1", 100_000)])], speed: 900)]
    + others.map(name => card("{name}", [named_fill([("c1", 120_000)], 900)], speed: 80))
  with_tool(() => {
    expect run_with(drives, cards) == CommandResult { exit_code: 1, stdout }
  })
}
