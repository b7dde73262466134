// What each stage of recognition leaves for the next.
part of recognition

spec fn is_as_answered(
  picture: Picture,
  was: Catalog,
  now: Catalog,
  answers: Map<Checksum, Answer>,
) -> Bool {
  recorded = now.pictures.get(picture.checksum)
  if was.pictures.get(picture.checksum) is some(earlier) { return recorded == earlier }
  match answers.get(picture.checksum) {
    some(:same_as(chosen)) => recorded == chosen
    some(:new) => recorded is some(id) and id >= was.photos.size
    some(:awaited | :lapsed) | none => recorded is none
  }
}

spec fn are_answered_apart(
  now: Catalog,
  was: Catalog,
  answers: Map<Checksum, Answer>,
  pictures: [Picture],
) -> Bool {
  every picture in pictures {
    if not was.pictures.has(picture.checksum)
        and answers.get(picture.checksum) is some(:new)
        and now.pictures.get(picture.checksum) is some(id) {
      is_kept_apart(picture, id, now, answers, pictures)
    }
  }
}

// A photograph only comes to match a picture's capture details by a new picture that does.
spec fn has_no_other_details(now: Catalog, was: Catalog, pictures: [Picture]) -> Bool {
  every id, photo in now.photos {
    every picture in pictures {
      if picture.capture is some(details) and photo.ever_agreed(details) {
        (was.photos.get(id) is some(earlier) and earlier.ever_agreed(details))
          or any other in pictures {
            not was.pictures.has(other.checksum)
              and now.pictures.get(other.checksum) == id
              and capture.agrees(other.capture, details)
          }
      }
    }
  }
}

spec fn is_sure(
  picture: Picture,
  id: PhotoId,
  known: Catalog,
  answers: Map<Checksum, Answer>,
  pictures: [Picture],
) -> Bool {
  known.photos.get(id) is some(photo)
    and clues.share_details(picture, photo)
    and clues.share_name(picture, photo)
    and is_confirmed_if_asked(picture, photo, answers)
    and not known.is_listed(id, pictures)
    and matches_no_other(picture, id, known.photos)
    and every other in pictures {
      known.pictures.has(other.checksum) or not is_rival(other, picture, photo)
    }
}

spec fn are_new_apart(now: Catalog, was: Catalog, pictures: [Picture]) -> Bool {
  every picture in pictures {
    if not was.pictures.has(picture.checksum) and now.pictures.get(picture.checksum) is some(id) {
      id >= was.photos.size
        and stands_alone(picture, id, now, pictures)
        and is_plainly_new(picture, was.photos, was, pictures)
    }
  }
}

spec fn are_described(pictures: [Picture], known: Catalog) -> Bool {
  every picture in pictures {
    if known.pictures.get(picture.checksum) is some(id) {
      known.photos.get(id) is some(photo) and photo.describes(picture)
    }
  }
}

spec fn has_recorded_twin(
  picture: Picture,
  others: [Picture],
  recorded: Map<Checksum, PhotoId>,
) -> Bool {
  opaque
  picture.capture is some(details) and any other in others {
    recorded.has(other.checksum)
      and capture.agrees(other.capture, details)
      and picture.shares_name(other)
  }
}

proof fn twin_is_candidate(
  picture: Picture,
  others: [Picture],
  known: Catalog,
  pictures: [Picture],
) {
  require are_described(others, known), has_recorded_twin(picture, others, known.pictures)
  claim has_candidate(picture, known, pictures)
}

proof fn candidate_stays(picture: Picture, was: Catalog, now: Catalog, pictures: [Picture]) {
  require has_candidate(picture, was, pictures),
    now.adds_to(was, pictures),
    are_new_apart(now, was, pictures)
  require every id, photo in was.photos { now.photos[id] == photo }
  claim has_candidate(picture, now, pictures)
}

proof fn new_photos_add_their_own_details(
  now: Catalog,
  was: Catalog,
  pictures: [Picture],
  strangers: [Picture],
) {
  require now.adds_to(was, pictures), are_described(strangers, now)
  require every picture in pictures { was.pictures.has(picture.checksum) or strangers.has(picture) }
  require every id, photo in was.photos { now.photos[id] == photo }
  claim has_no_other_details(now, was, pictures)
}

proof fn a_match_adds_its_own_details(
  now: Catalog,
  before: Catalog,
  first: Catalog,
  picture: Picture,
  pictures: [Picture],
) {
  require before.adds_to(first, pictures), has_no_other_details(before, first, pictures)
  require pictures.has(picture),
    not first.pictures.has(picture.checksum),
    now.remembers_details(before)
  require every checksum, id in before.pictures { now.pictures.get(checksum) == id }
  require every id, photo in now.photos {
    before.photos.get(id) == photo
      or (now.pictures.get(picture.checksum) == id and every details: Capture {
        if photo.ever_agreed(details) {
          capture.agrees(picture.capture, details)
            or (before.photos.get(id) is some(was) and was.ever_agreed(details))
        }
      })
  }

  claim now.adds_to(first, pictures), has_no_other_details(now, first, pictures)
}
