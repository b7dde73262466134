// What recognizing pictures promises, in terms that don't depend on how it's done.
part of recognition

pub spec fn keeps_answers(
  now: Map<Checksum, Answer>,
  was: Map<Checksum, Answer>,
  known: Catalog,
) -> Bool {
  (every checksum, answer in now {
    answer is :awaited
      or was.get(checksum) == answer
      or (answer is :lapsed and was.get(checksum) == :awaited)
  })
    and every checksum, answer in was {
      known.pictures.has(checksum)
        or now.get(checksum) == answer
        or (answer is :awaited | :lapsed and now.get(checksum) is some(:awaited | :lapsed))
    }
}

// Whether a listed picture has a new checksum, and no answer says which photograph it is.
pub spec fn is_stranger(picture: Picture, known: Catalog, answers: Map<Checksum, Answer>) -> Bool {
  not known.pictures.has(picture.checksum)
    and answers.get(picture.checksum) is none | some(:awaited | :lapsed)
}

// Whether a listing's picture may be recorded as the photograph `id`, as the catalog goes from
// `was` to `now`.
pub spec fn is_no_guess(
  picture: Picture,
  id: PhotoId,
  was: Catalog,
  now: Catalog,
  answers: Map<Checksum, Answer>,
  pictures: [Picture],
) -> Bool {
  if was.pictures.get(picture.checksum) is some(earlier) { return id == earlier }
  match answers.get(picture.checksum) {
    some(:same_as(chosen)) => id == chosen
    some(:new) => id >= was.photos.size and is_kept_apart(picture, id, now, answers, pictures)
    some(:awaited | :lapsed) | none => stands_alone(picture, id, now, pictures)
      and if id < was.photos.size {
        clues.share_details(picture, was.photos[id])
          and clues.share_name(picture, was.photos[id])
          and is_confirmed_if_asked(picture, was.photos[id], answers)
          and matches_no_other(picture, id, now.photos)
          and every other in pictures {
            if is_stranger(other, was, answers) { not is_rival(other, picture, was.photos[id]) }
          }
      } else {
        is_plainly_new(picture, was.photos, now, pictures)
      }
  }
}

// Once a picture has been asked about, only its former name can stand in for an answer.
spec fn is_confirmed_if_asked(
  picture: Picture,
  photo: Photo,
  answers: Map<Checksum, Answer>,
) -> Bool {
  not answers.has(picture.checksum) or clues.is_former_name(picture, photo)
}

// No other listed picture is that photograph.
spec fn stands_alone(picture: Picture, id: PhotoId, known: Catalog, pictures: [Picture]) -> Bool {
  every other in pictures {
    if known.pictures.get(other.checksum) == id { other.checksum == picture.checksum }
  }
}

// The same, unless an answer says so.
spec fn is_kept_apart(
  picture: Picture,
  id: PhotoId,
  known: Catalog,
  answers: Map<Checksum, Answer>,
  pictures: [Picture],
) -> Bool {
  every other in pictures {
    if known.pictures.get(other.checksum) == id {
      other.checksum == picture.checksum or answers.get(other.checksum) == :same_as(id)
    }
  }
}

// No other photograph has ever had details that agree with the picture's.
spec fn matches_no_other(picture: Picture, id: PhotoId, photos: [Photo]) -> Bool {
  if picture.capture is some(details) {
    every other, photo in photos { other == id or not photo.ever_agreed(details) }
  }
}

// Whether another picture has the capture details of either side of a match.
spec fn is_rival(other: Picture, picture: Picture, photo: Photo) -> Bool {
  other.checksum != picture.checksum
    and (clues.share_details(other, photo)
      or (picture.capture is some(details) and capture.agrees(other.capture, details)))
}

// No photograph that's left without a picture has had its second, or its name unless that one
// was already gone.
spec fn is_plainly_new(
  picture: Picture,
  photos: [Photo],
  known: Catalog,
  pictures: [Picture],
) -> Bool {
  every id, photo in photos {
    known.is_listed(id, pictures) or not clues.calls_for_question(picture, photo)
  }
}
