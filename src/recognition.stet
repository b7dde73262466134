// Works out which photograph each picture in a listing is.
import json { Json }
import ./capture { CaptureIndex }
import ./catalog { Catalog, Photo, PhotoId }
import ./clues { Clues, Standing }
import ./listing { Checksum }
import ./picture { Name, Picture }

// Hundreds of photographs may share a name such as 01.jpg, so a question shows just the likeliest.
const candidates_shown = 5

pub data Candidate { photo: PhotoId, clues: Clues }

// A picture that may or may not be an earlier photograph.
pub data Question { picture: Picture, likeliest: List<Candidate>, candidate_count: Size }

// What the photographer has said about an uncertain picture.
pub type Answer = awaited | new | same_as(PhotoId)

pub Answer is Json

pub data Doubts {
  questions: List<Question> = [],
  held: Set<PhotoId> = Set(),  // The missing photographs that an answer could save from being gone.
}

// The catalog's photographs, arranged for looking up.
type Archive {
  captures: CaptureIndex,
  by_name: Map<Name, List<PhotoId>>,
  listed: Set<PhotoId>,  // Those that have been recognized in this listing.
}

fn Archive.new(known: Catalog, pictures: [Picture]) -> Archive {
  var by_name = Map<Name, List<PhotoId>>()
  for id, photo in known.photos {
    for name in photo.names { by_name.get_or_insert(name, []).push(id) }
  }

  Archive {
    captures: CaptureIndex.new(known.photos.map(photo => photo.capture)),
    by_name,
    listed: Set.of(pictures.filter_map(picture => known.pictures.get(picture.checksum))),
  }
}

fn Archive.standing(self, id: PhotoId, photo: Photo) -> Standing {
  if @listed.has(id) { :listed } else if photo.is_withdrawn { :withdrawn } else { :missing }
}

// Records each picture in the catalog, apart from those that the photographer has to be asked
// about.
pub fn recognize(
  edit known: Catalog,
  edit answers: Map<Checksum, Answer>,
  pictures: [Picture],
) -> Doubts {
  claim every checksum, photo in (old known).pictures { known.pictures.get(checksum) == photo }

  for picture in pictures {
    match answers.get(picture.checksum) {
      some(:new) => known.record(picture)
      some(:same_as(id)) => known.record(picture, same_as: id)
      some(:awaited) | none => if known.pictures.has(picture.checksum) { known.record(picture) }
    }
  }

  record_sure_matches(edit known, pictures)
  record_plainly_new(edit known, pictures)
  doubts = ask_about_the_rest(known, pictures)

  // An answer whose picture wasn't listed this time is kept for when it is.
  answers.retain((checksum, answer) => answer is not :awaited and not known.pictures.has(checksum))
  for question in doubts.questions { answers[question.picture.checksum] = :awaited }
  doubts
}

fn unknown(known: Catalog, pictures: [Picture]) -> List<Picture> {
  pictures.filter(picture => not known.pictures.has(picture.checksum))
}

fn record_sure_matches(edit known: Catalog, pictures: [Picture]) {
  archive = Archive.new(known, pictures)
  strangers = unknown(known, pictures)
  rivals = CaptureIndex.new(strangers.map(picture => picture.capture))

  // All are decided before any is recorded, so the order of the listing doesn't matter.
  matches = strangers.map(picture => sure_match(picture, known.photos, archive, rivals))
  for at, picture in strangers {
    if matches[at] is some(id) { known.record(picture, same_as: id) }
  }
}

// A new checksum is an earlier photograph only if the capture details pair them off with no rival
// on either side, and a name confirms it. Names can't tell the frames of a burst apart, since an
// export may number them afresh.
fn sure_match(
  picture: Picture,
  photos: [Photo],
  archive: Archive,
  rivals: CaptureIndex,
) -> PhotoId? {
  proved require archive.captures.captures == photos.map(photo => photo.capture)
  claim if result is some(id) {
    picture.capture is some(taken)
      and every other, photo in photos { capture.agrees(photo.capture, taken) == (other == id) }
  }

  claim if result is some(id) {
    any name in photos[id].names { picture.names.has(name) or picture.former_names.has(name) }
  }

  details = try picture.capture
  id = try archive.captures.only_match(details)
  photo = photos[id]
  if archive.listed.has(id) { return none }

  // One side may lack the fraction or the camera, so each can have rivals that the other doesn't.
  if rivals.only_match(details) is none or rivals.only_match(try photo.capture) is none {
    return none
  }

  match Clues.between(picture, photo).name {
    :former => id
    :other => none
    // A former name that belongs to another photograph contradicts the match.
    :same | :same_in_gallery => if picture.former_names.any(name => archive.by_name.has(name)) {
      none
    } else {
      id
    }
  }
}

// Of several new pictures with the same capture details and name, this records just the first. The
// others may be further exports of it, and are then asked about as they would be a week later.
fn record_plainly_new(edit known: Catalog, pictures: [Picture]) {
  archive = Archive.new(known, pictures)
  strangers = unknown(known, pictures)
  rivals = CaptureIndex.new(strangers.map(picture => picture.capture))
  for picture in strangers {
    has_twin = picture.capture is some(details) and rivals.matches(details).any(other => {
      known.pictures.has(strangers[other].checksum) and picture.shares_name(strangers[other])
    })

    if not has_twin and candidates(picture, known.photos, archive).is_empty() {
      known.record(picture)
    }
  }
}

fn ask_about_the_rest(known: Catalog, pictures: [Picture]) -> Doubts {
  archive = Archive.new(known, pictures)
  var doubts = Doubts {}
  for picture in unknown(known, pictures) {
    var found = candidates(picture, known.photos, archive)
    for candidate in found {
      id = candidate.photo
      if archive.standing(id, known.photos[id]) is :missing { doubts.held.add(id) }
    }

    found.sort_by_int(candidate => -candidate.clues.weight())
    likeliest = copy found.first_items(candidates_shown)
    doubts.questions.push(Question { picture, likeliest, candidate_count: found.size })
  }

  doubts
}

fn candidates(picture: Picture, photos: [Photo], archive: Archive) -> List<Candidate> {
  var related = Set<PhotoId>()
  if picture.capture is some(details) { related.extend(archive.captures.matches(details)) }
  for name in picture.names + picture.former_names {
    if archive.by_name.get(name) is some(namesakes) { related.extend(namesakes) }
  }

  related.filter_map(id => {
    found = Clues.between(picture, photos[id])
    standing = archive.standing(id, photos[id])
    if not clues.is_candidate(standing, found.capture, found.name) { return none }
    Candidate { photo: id, clues: found }
  })
}
