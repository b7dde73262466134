// Works out which photograph each picture in a listing is.
part recognition_rules, proofs/recognition

import json { Json }
import ./archive { Archive, has_candidate, have_candidates }
import ./capture { Capture, CaptureIndex }
import ./catalog { Catalog, Photo, PhotoId }
import ./clues { Clues }
import ./likeliest { are_clear }
import ./listing { Checksum }
import ./picture { Picture, are_distinct }
import ./picture_questions { Doubts, Question, are_rightly_doubted, are_rightly_held, has_grounds }

// What the photographer has said about an uncertain picture. Its question has lapsed if it left the
// listing unanswered.
pub type Answer = awaited | lapsed | new | same_as(PhotoId)

pub Answer is Json

// Records each picture in the catalog, apart from those that the photographer has to be asked
// about.
pub fn recognize(
  edit known: Catalog,
  edit answers: Map<Checksum, Answer>,
  pictures: [Picture],
) -> Doubts {
  proved require are_distinct(pictures)
  claim known.adds_to(old known, pictures)
  claim every picture in pictures {
    if known.pictures.get(picture.checksum) is some(id) {
      is_no_guess(picture, id, old known, known, old answers, pictures)
    } else {
      is_stranger(picture, old known, old answers)
    }
  }

  claim result.questions.map(question => question.picture) == known.unknown_among(pictures)
  claim every question in result.questions {
    answers.get(question.picture.checksum) == :awaited and has_grounds(question, known.photos)
  }

  claim keeps_answers(answers, old answers, known)
  claim are_rightly_held(result, (old known).photos, known, pictures)
  claim are_rightly_doubted(result.doubted, result.questions, known.photos)
  claim every id in result.held { result.doubted.has(id) }
  claim are_clear(result.clear, result.questions)

  record_known_and_answered(edit known, answers, pictures)
  record_sure_matches(edit known, answers, pictures)
  record_plainly_new(edit known, pictures)
  known.note_last_names(pictures)
  doubts = picture_questions.ask(known, pictures)

  note_questions(edit answers, known, doubts.questions)
  doubts
}

// A question or an answer whose picture wasn't listed this time is kept for when it is.
fn note_questions(edit answers: Map<Checksum, Answer>, known: Catalog, questions: [Question]) {
  proved require every question in questions { is_stranger(question.picture, known, answers) }
  claim keeps_answers(answers, old answers, known)
  claim every question in questions { answers.get(question.picture.checksum) == :awaited }

  answers.retain((checksum, _) => not known.pictures.has(checksum))
  for _, edit answer in answers {
    if answer is :awaited { answer = :lapsed }
  }

  for question in questions { answers[question.picture.checksum] = :awaited }
}

fn record_known_and_answered(
  edit known: Catalog,
  answers: Map<Checksum, Answer>,
  pictures: [Picture],
) {
  proved require are_distinct(pictures)
  claim known.adds_to(old known, pictures)
  claim every picture in pictures { is_as_answered(picture, old known, known, answers) }
  claim are_answered_apart(known, old known, answers, pictures)

  for at, picture in pictures {
    invariant every done in pictures[..at] { is_as_answered(done, old known, known, answers) }
    invariant are_answered_apart(known, old known, answers, pictures)
    invariant every other in pictures[at..] {
      known.pictures.get(other.checksum) == (old known).pictures.get(other.checksum)
    }

    match answers.get(picture.checksum) {
      some(:new) => known.record(picture)
      some(:same_as(id)) => known.record(picture, same_as: id)
      some(:awaited | :lapsed) | none => if known.pictures.has(picture.checksum) {
        known.record(picture)
      }
    }
  }
}

fn record_sure_matches(edit known: Catalog, answers: Map<Checksum, Answer>, pictures: [Picture]) {
  proved require are_distinct(pictures)
  claim known.adds_to(old known, pictures)
  claim has_no_other_details(known, old known, pictures)
  claim every picture in pictures {
    if known.pictures.get(picture.checksum) is some(id) {
      (old known).pictures.has(picture.checksum)
        or is_sure(picture, id, old known, answers, pictures)
    }
  }

  archive = Archive.new(known, pictures)
  strangers = known.unknown_among(pictures)
  rivals = CaptureIndex.new(strangers.map(picture => picture.capture))

  // All are decided before any is recorded, so the order of the listing doesn't matter.
  matches = strangers.map(
    picture => sure_match(picture, answers.has(picture.checksum), known.photos, archive, rivals)
  )
  prove every at, picture in strangers {
    if matches[at] is some(id) { is_sure(picture, id, known, answers, pictures) }
  }

  for at, picture in strangers {
    invariant known.adds_to(old known, pictures)
    invariant has_no_other_details(known, old known, pictures)
    invariant every other in pictures {
      if known.pictures.get(other.checksum) is some(id) {
        (old known).pictures.has(other.checksum) or is_sure(other, id, old known, answers, pictures)
      }
    }

    spec before = known
    id = matches[at] else continue
    known.record(picture, same_as: id)

    // This keeps the proof quick.
    proof a_match_adds_its_own_details(known, before, old known, picture, pictures)
  }
}

// A new checksum is an earlier photograph only if the capture details pair them off with no rival
// on either side, and a name confirms it. Names can't tell the frames of a burst apart, since an
// export may number them afresh.
fn sure_match(
  picture: Picture,
  was_asked: Bool,
  photos: [Photo],
  archive: Archive,
  rivals: CaptureIndex,
) -> PhotoId? {
  proved require archive.captures.captures == photos.map(photo => photo.capture)
  proved require archive.has_earlier_seconds(photos)
  claim if result is some(id) {
    photos.get(id) is some(photo)
      and clues.share_details(picture, photo)
      and matches_no_other(picture, id, photos)
  }

  claim if result is some(id) {
    clues.share_name(picture, photos[id])
      and not archive.listed.has(id)
      and (not was_asked or clues.is_former_name(picture, photos[id]))
  }

  claim if result is some(id)
      and picture.capture is some(taken)
      and photos[id].capture is some(was) {
    rivals.has_one_match(taken) and rivals.has_one_match(was)
  }

  details = try picture.capture
  id = try archive.captures.only_match(details)
  photo = photos[id]
  if archive.listed.has(id) or archive.another_once_had(details, id, photos) { return none }

  // One side may lack the fraction or the camera, so each can have rivals that the other doesn't.
  if rivals.only_match(details) is none or rivals.only_match(try photo.capture) is none {
    return none
  }

  match Clues.between(picture, photo).name {
    :former => id
    :other => none
    // Whatever cast doubt on it is no less true for having left the listing.
    :same if was_asked => none
    // A former name that belongs to another photograph contradicts the match.
    :same => if picture.former_names.any(name => archive.has_name(name)) { none } else { id }
  }
}

// Of several new pictures with the same capture details and name, this records just the first. The
// others may be further exports of it, and are then asked about as they would be a week later.
fn record_plainly_new(edit known: Catalog, pictures: [Picture]) {
  proved require are_distinct(pictures)
  claim known.adds_to(old known, pictures)
  claim has_no_other_details(known, old known, pictures)
  claim are_new_apart(known, old known, pictures)
  claim have_candidates(known, pictures)

  archive = Archive.new(known, pictures)
  strangers = known.unknown_among(pictures)
  rivals = CaptureIndex.new(strangers.map(picture => picture.capture))
  for at, picture in strangers {
    invariant known.adds_to(old known, pictures)
    invariant are_described(strangers, known)
    invariant every later in strangers[at..] { not known.pictures.has(later.checksum) }
    invariant every done in strangers[..at] {
      known.pictures.has(done.checksum)
        or has_candidate(done, old known, pictures)
        or has_recorded_twin(done, strangers, known.pictures)
    }

    invariant every id, photo in (old known).photos { known.photos[id] == photo }
    invariant are_new_apart(known, old known, pictures)

    has_twin = picture.capture is some(details) and rivals.matches(details).any(other => {
      known.pictures.has(strangers[other].checksum) and picture.shares_name(strangers[other])
    })

    prove if has_twin { has_recorded_twin(picture, strangers, known.pictures) }
    if has_twin { continue }

    if archive.has_candidate_for(picture, known.photos) {
      prove has_candidate(picture, old known, pictures)
      continue
    }

    spec before = known.pictures
    known.record(picture)
    prove every done in strangers {
      if has_recorded_twin(done, strangers, before) {
        has_recorded_twin(done, strangers, known.pictures)
      }
    }
  }

  proof new_photos_add_their_own_details(known, old known, pictures, strangers)

  prove every picture in strangers {
    known.pictures.has(picture.checksum) or has_candidate(picture, known, pictures)
  } by {
    if has_recorded_twin(picture, strangers, known.pictures) {
      twin_is_candidate(picture, strangers, known, pictures)
    }

    if has_candidate(picture, old known, pictures) {
      candidate_stays(picture, old known, known, pictures)
    }
  }
}
