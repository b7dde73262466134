import time

const sum = "0123456789abcdef"

fn problem(text: Str) -> Text {
  _ = parse(text) catch e { return "{e.line}: {e.reason}" }
  "none"
}

test "columns are found by name, as a spreadsheet writes them" {
  text = "\u{feff}File;Rating;Former Name;Checksum;Gallery\r\n;;;;\r\n"
    + " a.jpg ;5;b.jpg;0123456789ABCDEF;\"Sea; Sky\"\r\n"
  expect parse(text) == [
    Entry {
      line: 3,
      gallery: "Sea; Sky",
      gallery_address: "/sea-sky/",
      file: "a.jpg",
      title: "",
      former_name: "b.jpg",
      checksum: sum,
      capture: none,
    },
  ]
}

test "a listing needs its header, but may have no rows" {
  expect problem("") == "1: there's no column named gallery"
  expect problem("gallery,file\n") == "1: there's no column named checksum"
  expect parse("gallery,file,checksum\n").is_empty()
}

test "a bad row is reported by its line" {
  header = "gallery,file,checksum,taken\n"
  expect problem("{header},a.jpg,{sum},") == "2: the gallery is blank"
  expect problem("{header}Sea,a.jpg,{each("n/a", "1234abcd", "1.2345678901E+31")},")
    == "2: the checksum has to be at least 16 hex digits"
  expect problem("{header}Sea,a.jpg,{sum},May")
    == "2: taken has to be blank, or a time like 2019-06-01 14:03:22"
  expect problem("{header}Sea,a.jpg,{sum},\nSea,b.jpg").starts_with("3: ")
}

fn capture_in(taken: Str) -> Capture? {
  parse("gallery,file,checksum,taken\nSea,a.jpg,{sum},{taken}")[0].capture
}

test "a time that EXIF leaves as spaces is unknown" {
  expect capture_in("    :  :     :  :  ") is none
}

// EXIF writes YYYY:MM:DD HH:MM:SS. For an unknown time, every digit is a space or else a zero.
test "any time that EXIF can hold is read" (seconds: u32) {
  moment = Moment.from_seconds(Int(seconds))
  written = "{time.date(moment)} {time.format(moment)[11..19]}"
  exif = written.replace("-", ":")
  expect capture_in(exif)?.second == written

  filler: u8 = each(' ', '0')
  unknown = exif.bytes.map(byte => if byte.is_digit() { filler } else { byte })
  expect capture_in(unknown.utf8_lossy()) is none
}

test "two galleries can't share an address" {
  expect problem("gallery,file,checksum\nB&W,a.jpg,{sum}\nb w,a.jpg,{sum}")
    == `3: the galleries "b w" and "B&W" (line 2) would both be at /b-w/`
  expect problem("gallery,file,checksum\nÉté,a.jpg,{sum}\nE\u{301}te\u{301},a.jpg,{sum}") == "none"
}

test "one checksum can't have two capture times" {
  rows = "Sea,a.jpg,{sum},2019-06-01 14:03:22\nSky,b.jpg,{sum},2020-06-01 14:03:22"
  expect problem("gallery,file,checksum,taken\n{rows}")
    == "3: line 2 has the same checksum, but other capture details"
}

test "one checksum can't be two frames or have two cameras, even after a row that names neither" {
  (first, second) = each((".1,", ".4,"), (",X100V", ",EOS R5"))
  row = "Sea,a.jpg,{sum},2019-06-01 14:03:22"
  start = "gallery,file,checksum,taken,camera\n{row},\n{row}{first}\n"
  expect problem("{start}{row}{first}") == "none"
  expect problem("{start}{row}{second}")
    == "4: line 3 has the same checksum, but other capture details"
}

test "a damaged listing is read or refused, and never panics" (position: u16, inserted: Text) {
  text = "gallery,file,checksum,taken,camera\n\"Sea\",a.jpg,{sum},2019-06-01 14:03:22.5+01:00,X\n"
  at = Int(position) % text.size
  _ = problem("{text[..at]}{inserted}{text[at + 1..]}")
}
