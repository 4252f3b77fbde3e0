// Shoots in which a drive fails, from the file to what's printed.
import ./listings { Card, Drive, card, card_a, drive, fill, listing, out }
import ./report
import ./shoot
import ./simulation
import ./timeline

// Returns the timeline and the report.
fn printed(
  drives: [Drive],
  cards: [Card] = [card_a()],
  copies: Int? = none,
  max_delay_ms: Int? = none,
) -> Text {
  script = shoot.parse(listing(drives, cards, copies, max_delay_ms: max_delay_ms).text())
  run = simulation.run(script, seed: 1)
  timeline.text(script.kit, run) + report.summary(script, run)
}

// Red is copying, reading back, out, or about to come out or go in.
test "nothing more is said of a drive once it has failed" {
  (time, absence) = each(
    (0, out(0, 9)),
    (50, out(50, 60)),
    (55, out(50, 60)),
    (60, out(50, 60)),
    (150, out(170, 180)),
  )
  text = printed([
    drive("red", "van", unplugged: [absence], fails_at: time),
    drive("blue", "car"),
    drive("spare", "van", unplugged: [out(0, 400)]),
  ])
  (before, some(after)) = text.cut_text("red has failed\n") else panic("red fails")
  expect not after.cut_text("Wipe clearances").0.contains(" red ")
  expect before.count(before.last_bytes(9)) == 1  // It's the first line with its time.
  expect text.contains("10,025  blue (car), spare (van)\n")
}

test "drives that fail together are both gone before a station acts" {
  text = printed(
    [
      drive("red", "van", fails_at: 300),
      drive("blue", "car", station: each("cart", "truck"), fails_at: 300),
      drive("spare", "van", unplugged: [out(0, 250)]),
    ],
    copies: 3,
  )

  expect text.contains("0:05:00  red has failed\n0:05:00  blue has failed\n0:05:00  spare copies")
  expect text.contains("10,025  spare (van); needs 2 more, but blue has failed\n")
}

const refusal = "card A has lost a copy, so a clearance for fill 1 is refused"

// Both copies are verified at 200.5 seconds, and the first clearance arrives some seconds later.
test "a clearance that's on its way is refused, and the card is cleared once it has its copies" {
  drives = [
    drive("red", "van", fails_at: 202),
    drive("blue", "car"),
    drive("spare", "van", unplugged: [out(0, 400)]),
  ]
  text = printed(drives, max_delay_ms: 60_000)
  expect text.count(refusal) == 2
  expect text.cut_text("0:10:00  spare has verified").1?.contains("card A is cleared and wiped")
    == true
}

// The copy is verified half a millisecond before the failure, and each message takes a whole one.
test "a clearance from a station that hasn't heard of a failure is refused" {
  drives = [drive("red", "van", speed: 4000, station: "truck", fails_at: 2)]
  cards = [card("A", [fill([3997])], speed: 4000)]
  text = printed(drives, cards, copies: 1, max_delay_ms: 1)
  expect text.contains("0:00:02  red has failed\n0:00:02  {refusal}\n\n")
  expect text.contains("3,997  no drive; needs 1 more, but red has failed\n")
}

test "a clip with no copy isn't lost while it's still on its card" {
  text = printed([drive("red", "van", fails_at: 300)])
  expect text.contains("10,025  no drive; needs 2 more, but red has failed\n")
  expect text.contains("red failed at 0:05:00 with 1 clip: 1 short of copies, 0 lost\n")
}

test "failed drives are given in listed order, and an unfinished copy isn't counted" {
  text = printed([drive("red", "van", fails_at: 150), drive("blue", "car", fails_at: 0)])
  expect text.contains("""
    Failed drives
    red failed at 0:02:30 with 0 clips: all safe from 0:02:30
    blue failed at 0:00:00 with 0 clips: all safe from 0:00:00

    Messages
    """)
}

// Card A is wiped at 0:03:20, and one of its two copies is lost at 0:10:00.
fn red_fails() -> List<Drive> { [drive("red", "van", fails_at: 600), drive("blue", "car")] }

test "a replacement doesn't hold up its own card's next fill, and goes on meanwhile" {
  cards = [card("A", [fill([10_025]), fill([640], shoot_seconds: 410)])]
  text = printed(red_fails() + [drive("spare", "van", unplugged: [out(0, 400)])], cards)
  expect text.contains("0:10:10  spare copies A/fill-2/001 from card A\n")
  expect not text.contains("pauses") and text.contains("1 clip: all safe from")
}

test "a replacement starts beside a waiting card just if that leaves half of the speed unused" {
  speed = each(50, 51)
  cards = [card_a(), card("B", [fill([20_000], shoot_seconds: 500)], speed: speed)]
  text = printed(red_fails() + [drive("spare", "van", unplugged: [out(0, 400)])], cards)
  expect text.contains("0:10:00  spare copies A/fill-1/001 from blue\n") == (speed == 50)
}

test "a replacement doesn't start beside a waiting card's read-back that's starting again" {
  knocked = [out(0, 400), out(590, 700)]
  cards = [card_a(), card("B", [fill([5000], shoot_seconds: 450)], speed: 50)]
  drives = [
    drive("red", "van", unplugged: [out(400, 9000)], fails_at: 600),
    drive("blue", "car", unplugged: [out(400, 560)]),
    drive("spare", "van", unplugged: knocked),
  ]
  text = printed(drives, cards)
  expect text.contains("0:11:40  spare reads back B/fill-1/001\n")
  expect not text.contains("0:11:40  spare copies A/")
}

test "a replacement resumes from another copy when its source fails" {
  drives = [drive("green", "bike", fails_at: 650)]
    + red_fails()
    + [drive("spare", "van", unplugged: [out(0, 400)])]
  text = printed(drives, copies: 3)
  expect text.contains("0:10:00  spare copies A/fill-1/001 from green\n")
  expect text.contains("0:10:50  spare resumes A/fill-1/001 at 4,992 MB from blue\n")
  expect text.contains("blue (car), spare (van); needs 1 more, but green has failed\n")
}

test "clips are safe from the end of their last break, even one that a later failure made" {
  drives = red_fails() + [
    drive("spare", "van", unplugged: [out(0, 400)], fails_at: 2000),
    drive("green", "bike", unplugged: [out(0, 900)]),
  ]

  expect printed(drives).contains("""
    red failed at 0:10:00 with 1 clip: all safe from 0:36:40
    spare failed at 0:33:20 with 1 clip: all safe from 0:36:40
    """)
}

// Spare is knocked as it reads back, and blue is gone by the time that it's in again.
test "a replacement that's written in full is read back again with no source" {
  knocked = [out(0, 400), out(720, 800)]
  (blue, ending) = each(
    (drive("blue", "car", fails_at: 750), "spare (van); needs 1 more, but blue has failed"),
    (drive("blue", "car", unplugged: [out(750)]), "blue (car), spare (van)"),
  )

  text =
    printed([drive("red", "van", fails_at: 600), blue, drive("spare", "van", unplugged: knocked)])
  expect text.contains("0:13:20  spare is plugged in\n0:13:20  spare reads back A/fill-1/001\n")
  expect text.contains("0:15:00  spare has verified") and text.contains("10,025  {ending}\n")
}

// Usb would need over half an hour for the replacement, and spare needs 200 seconds.
fn usb_then_spare(spare_station: Str) -> List<Drive> {
  red_fails() + [
    drive("usb", "van", speed: 10, unplugged: [out(0, 400)]),
    drive("spare", "van", station: spare_station, unplugged: [out(0, 700)]),
  ]
}

test "a slow replacement is overtaken" {
  text = printed(usb_then_spare(each("cart", "truck")))
  expect text.contains("0:10:00  usb copies A/fill-1/001 from blue\n")
  expect text.contains("0:11:40  spare copies A/fill-1/001 from blue\n")
  expect text.contains("usb erases") and text.contains("10,025  blue (car), spare (van)\n")
}

// Card B's clip is too large for any drive but blue, which is busy with it for over 20 minutes.
test "a slow replacement isn't overtaken from a drive that a waiting card keeps busy" {
  var drives = usb_then_spare(each("cart", "truck"))
  drives[1].megabytes = 200_000
  text = printed(drives, [card_a(), card("B", [fill([100_001], shoot_seconds: 650)])])
  expect text.contains("0:10:50  blue copies B/fill-1/001") and not text.contains("spare copies")
  expect text.contains("10,025  blue (car), usb (van)\n")
}

test "a replacement changes to a faster source that comes back" {
  drives = [
    drive("red", "van", fails_at: 9000),
    drive("blue", "car", unplugged: [out(8000, 9100)]),
    drive("usb", "bike", speed: 10),
    drive("spare", "van", unplugged: [out(0, 8000)]),
  ]

  text = printed(drives, copies: 3)
  expect text.contains("2:30:00  spare copies A/fill-1/001 from usb\n")
  expect text.contains("2:31:42  spare resumes A/fill-1/001 at 1,024 MB from blue\n")
}
