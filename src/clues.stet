// How a picture with a new checksum compares with an earlier photograph.
import ./capture
import ./catalog { Photo }
import ./picture { Picture }

// The ranks only order a question's candidates, lowest first. They never make a match unasked.
pub table CaptureClue | rank: u8 | description: Str {
  agrees              | 0        | "same capture details"
  same_second         | 1        | "same second"
  unknown             | 2        | "no capture details to compare"
  conflicts           | 2        | "other capture details"
}

pub table NameClue | rank: u8 | description: Str {
  former           | 0        | "its former name"
  same             | 1        | "same name"
  other            | 2        | "another name"
}

pub table Standing | rank: u8 | remark: Str {
  missing          | 0        | ""  // It isn't in this listing, and would be marked gone now.
  withdrawn        | 1        | " (gone)"
  listed           | 2        | " (still listed)"
}

pub data Clues {
  capture: CaptureClue,
  name: NameClue,
  shares_gallery: Bool,
  shares_last_name: Bool,  // Whether it was last shown under the picture's name or former name.
}

pub spec fn share_details(picture: Picture, photo: Photo) -> Bool {
  picture.capture is some(details) and capture.agrees(photo.capture, details)
}

pub spec fn share_second(picture: Picture, photo: Photo) -> Bool {
  picture.capture is some(details) and photo.has_had_second(details.second)
}

pub spec fn share_name(picture: Picture, photo: Photo) -> Bool {
  any name in photo.names { picture.names.has(name) or picture.former_names.has(name) }
}

pub spec fn is_former_name(picture: Picture, photo: Photo) -> Bool {
  any name in picture.former_names { photo.names.has(name) }
}

pub spec fn resembles(picture: Picture, photo: Photo) -> Bool {
  share_second(picture, photo) or share_name(picture, photo)
}

pub spec fn calls_for_question(picture: Picture, photo: Photo) -> Bool {
  share_second(picture, photo) or (share_name(picture, photo) and not photo.is_withdrawn)
}

pub fn Clues.between(picture: Picture, photo: Photo) -> Clues {
  claim (result.capture is :agrees) == share_details(picture, photo)
  claim (result.capture is :agrees | :same_second) == share_second(picture, photo)
  claim (result.name is not :other) == share_name(picture, photo)
  claim (result.name is :former) == is_former_name(picture, photo)

  Clues {
    capture: capture_clue(picture, photo),
    name: name_clue(picture, photo),
    shares_gallery: shares_any(picture.galleries, photo.galleries),
    shares_last_name: shares_any(picture.names, photo.last_names)
      or shares_any(picture.former_names, photo.last_names),
  }
}

// The six tests that order a question's candidates. The first that differs decides, and the lower
// value is likelier.
pub data Rank {
  capture: u8,
  name: u8,
  lacks_gallery: Bool,
  standing: u8,
  lacks_last_name: Bool,
  has_other_details: Bool,
}

pub Rank is Ordered

pub fn Clues.rank(self, standing: Standing) -> Rank {
  Rank {
    capture: @capture.rank,
    name: @name.rank,
    lacks_gallery: not @shares_gallery,
    standing: standing.rank,
    lacks_last_name: not @shares_last_name,
    has_other_details: @capture is :conflicts,
  }
}

pub fn Clues.description(self) -> Text {
  place = if @name is :same and @shares_gallery { " in the same gallery" } else { "" }
  "{@capture.description} and {@name.description}{place}"
}

fn capture_clue(picture: Picture, photo: Photo) -> CaptureClue {
  now = picture.capture else return :unknown
  if photo.capture is some(latest) and latest.second == now.second {
    return if latest.agrees_with(now) { :agrees } else { :same_second }
  }

  if photo.earlier_captures.any(was => was.second == now.second) { return :same_second }
  if photo.capture is none { :unknown } else { :conflicts }
}

fn name_clue(picture: Picture, photo: Photo) -> NameClue {
  if shares_any(picture.former_names, photo.names) { return :former }
  if shares_any(picture.names, photo.names) { :same } else { :other }
}

fn shares_any(these: [Text], those: [Text]) -> Bool { these.any(text => those.has(text)) }

// Whether to ask if a picture is this photograph. Names such as IMG_0001 come round again, so a
// name alone counts for most when a link is about to be given up.
pub table is_candidate(
  standing: Standing,
  capture: CaptureClue,
  name: NameClue,
  shares_gallery: Bool,
) -> Bool {
  :listed    | :agrees                 | :other  | _    => false
  :listed    | :same_second            | _       | _    => false
  _          | :agrees or :same_second | _       | _    => true
  _          | _                       | :other  | _    => false
  :listed    | :unknown                | :former | _    => true
  :listed    | :unknown                | :same   | true => true
  :listed    | _                       | _       | _    => false
  :withdrawn | :conflicts              | :same   | _    => false
  _          | _                       | _       | _    => true
}

// Any clue at all is enough to keep a photograph from being marked gone unasked.
claim every capture: CaptureClue, name: NameClue, shares_gallery: Bool {
  is_candidate(:missing, capture, name, shares_gallery)
    == (capture is :agrees | :same_second or name is not :other)
}

// A photograph that's still listed is only offered for a name, and if its details allow.
claim every capture: CaptureClue, name: NameClue, shares_gallery: Bool {
  if is_candidate(:listed, capture, name, shares_gallery) {
    capture is :agrees | :unknown and name is not :other
  }
}
