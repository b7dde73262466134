fn agree(taken: Str, camera: Str, other_taken: Str, other_camera: Str) -> Bool {
  first = parse(taken, camera) else panic("the time is blank")
  second = parse(other_taken, other_camera) else panic("the time is blank")
  first.agrees_with(second)
}

test "the usual ways to write one time agree" {
  other = each(
    "2019:06:01 14:03:22",
    "2019-06-01T14:03:22Z",
    "2019-06-01T14:03:22Z02:00",
    "2019-06-01T14:03:22.100+02:00",
    "2019-06-01 14:03:22-05:00",
    "2019-06-01 14:03:22+0200",
    "2019-06-01 14:03:22 -0500",
    "2019-06-01 14:03:22.1+02",
  )

  expect agree("2019-06-01 14:03:22.1", "X100V", other, each("x100v", ""))
}

type Hour = Int where 0 <= it < 24
type Minute = Int where 0 <= it < 60

test "a zone makes no difference, however it's written" (hour: Hour, minute: Minute) {
  taken = "2019-06-01 14:03:22{each("", ".25")}"
  minutes = each("", minute.zero_pad(2), ":{minute.zero_pad(2)}")
  zone = "{each("", " ")}{each("+", "-")}{hour.zero_pad(2)}{minutes}"
  expect parse(taken + zone, "") == parse(taken, "")
}

test "what only looks like a zone is refused" {
  ending = each(
    "+",
    "+020",
    "+02000",
    "+2:00",
    "+02:0",
    "+02:",
    "+02:00:00",
    "+2400",
    "+0260",
    "+02x0",
    "+-2",
    "+ 02",
    "+02 00",
    "  +02",
    " 0200",
    " Z",
    "Z02",
    " .5+02",
  )

  expect parse("2019-06-01 14:03:22{ending}", "") fails NotATime {}
}

test "another second, frame or camera doesn't agree" {
  expect not agree("2019-06-01 14:03:22", "", "2019-06-01 14:03:23", "")
  expect not agree("2019-06-01 14:03:22.00", "", "2019-06-01 14:03:22.40", "")
  expect not agree("2019-06-01 14:03:22", "X100V", "2019-06-01 14:03:22", "EOS R5")
}

test "a blank time is unknown" {
  expect parse(each("", "0000:00:00 00:00:00"), "X100V") is none
}

test "anything less than a whole time is refused" {
  taken = each(
    "2019-06-01",
    "2019-06-01 14:03",
    "2019-02-30 14:03:22",
    "2019-06-01 25:03:22",
    "2019-06-01 14:03:22 PM",
    "2019-06-01 14:03:22.",
    "2019-06-01 14:03:22+2",
    "2019-06-01 14:03:2é",
  )

  expect parse(taken, "") fails NotATime {}
}

test "details that an export dropped are remembered, and corrected ones replace them" {
  full = parse("2019-06-01 14:03:22.5", "X100V")
  corrected = parse("2019-06-01 15:03:22", "")
  expect updated(full, each(none, parse("2019-06-01 14:03:22", ""))) == full
  expect updated(full, corrected) == corrected
}
