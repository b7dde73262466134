// When, and with which camera, a picture was taken.
import time
import unicode

// Exports often drop the fraction of the second or the camera, so either may be unknown.
pub data Capture {
  second: Text,     // As in 2019-06-01 14:03:22, by the camera's clock.
  fraction: Text?,  // Its digits, without trailing zeros.
  camera: Text?,
}

pub data NotATime {}

// Reads a trimmed time in ISO or EXIF form. Returns none if it's blank, or if it has zeros or
// spaces for all its digits, as EXIF's unknown time does.
pub fn parse(taken: Str, camera: Str) -> Capture? {
  if taken is "" | "0000:00:00 00:00:00" | ":  :     :  :" { return none }
  if not taken.bytes.is_ascii() or taken.size < 19 or taken[10] is not ' ' | 'T' {
    fail NotATime {}
  }

  date = time.Date.parse(taken[..10].replace(":", "-")) else fail NotATime {}
  clock = taken[11..19]
  if time.TimeOfDay.parse(clock) is none { fail NotATime {} }

  // The zone is dropped, since some programs add one and others don't.
  rest = taken[19..]
  zone_start = rest.find_in(ascii_set(" Z+-")) else rest.size
  if not is_zone(rest[zone_start..]) { fail NotATime {} }
  Capture {
    second: "{date} {clock}",
    fraction: parse_fraction(rest[..zone_start]),
    camera: if camera.is_empty() { none } else { unicode.name_key(camera) },
  }
}

// An offset is written +02:00, +0200 or +02, and may follow one space.
fn is_zone(text: Str) -> Bool {
  if text is "" | "Z" { return true }

  // No standard writes Z02:00, but every version has accepted it, so a listing may still have it.
  if text.strip_prefix("Z") is some(rest) { return is_hours_and_minutes(rest) }

  signed = text.trim_prefix(" ")
  offset = signed.strip_prefix("+") else signed.strip_prefix("-") else return false
  match offset.size {
    2 => is_hours_and_minutes("{offset}:00")
    4 => is_hours_and_minutes("{offset[..2]}:{offset[2..]}")
    else => is_hours_and_minutes(offset)
  }
}

fn is_hours_and_minutes(text: Str) -> Bool {
  text.size == 5 and time.TimeOfDay.parse(text) is not none
}

fn parse_fraction(text: Str) -> Text? {
  if text.is_empty() { return none }
  var digits = text.strip_prefix(".") else fail NotATime {}
  if digits.is_empty() or not digits.bytes.all(byte => byte.is_digit()) { fail NotATime {} }
  while digits.strip_suffix("0") is some(shorter) { digits = shorter }
  digits
}

// Whether both could describe one exposure: the second is the same, and nothing else conflicts.
pub fn Capture.agrees_with(self, other: Capture) -> Bool {
  @second == other.second
    and same_if_known(@fraction, other.fraction)
    and same_if_known(@camera, other.camera)
}

fn same_if_known(a: Text?, b: Text?) -> Bool { a is none or b is none or a == b }

// Whether it says all that the other does.
pub spec fn Capture.includes(self, other: Capture) -> Bool {
  @second == other.second
    and (other.fraction is none or @fraction == other.fraction)
    and (other.camera is none or @camera == other.camera)
}

// The later details win, as after a camera's clock is corrected, but what they leave out is kept.
pub fn updated(earlier: Capture?, later: Capture?) -> Capture? {
  claim every other: Capture {
    if agrees(result, other) { agrees(earlier, other) or agrees(later, other) }
  }

  now = later else return earlier
  was = earlier else return later
  if not was.agrees_with(now) { return later }
  Capture { ..now, fraction: now.fraction else was.fraction, camera: now.camera else was.camera }
}

// Finds the positions in a list of captures that agree with a given one.
pub type CaptureIndex { pub readonly captures: List<Capture?>, by_second: Map<Text, List<Size>> }
  claim is_indexed(@captures, @by_second)

spec fn is_indexed(captures: [Capture?], by_second: Map<Text, List<Size>>) -> Bool {
  every at, details in captures {
    if details is some(known) {
      by_second.get(known.second) is some(positions) and positions.has(at)
    }
  }
}

pub spec fn agrees(details: Capture?, wanted: Capture) -> Bool {
  details is some(known) and known.agrees_with(wanted)
}

pub fn CaptureIndex.new(take captures: List<Capture?>) -> CaptureIndex {
  claim result.captures == old captures

  var by_second = Map<Text, List<Size>>()
  for at, details in captures {
    if details is some(known) { by_second.get_or_insert(known.second, []).push(at) }
  }

  CaptureIndex { captures, by_second }
}

pub fn CaptureIndex.matches(self, wanted: Capture) -> List<Size> {
  claim every at, details in @captures { result.has(at) == agrees(details, wanted) }
  claim every at in result { at < @captures.size }

  positions = @by_second.get(wanted.second) else return []
  positions.filter(at => @captures[at] is some(known) and known.agrees_with(wanted))
}

pub spec fn CaptureIndex.has_one_match(self, wanted: Capture) -> Bool {
  any only in 0..@captures.size {
    every at, details in @captures { agrees(details, wanted) == (at == only) }
  }
}

// Returns none unless exactly one agrees.
pub fn CaptureIndex.only_match(self, wanted: Capture) -> Size? {
  claim if result is some(only) {
    only < @captures.size
      and every at, details in @captures { agrees(details, wanted) == (at == only) }
  }

  [only] = @matches(wanted) else return none
  only
}
