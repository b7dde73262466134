// What's promised of the questions about pictures, in terms that don't depend on how they're made.
part of picture_questions

pub spec fn is_asked(checksum: Checksum, questions: [Question]) -> Bool {
  any question in questions { question.picture.checksum == checksum }
}

// A question offers at least one photograph, and only those that the picture resembles.
pub spec fn has_grounds(question: Question, photos: [Photo]) -> Bool {
  not question.likeliest.is_empty() and every candidate in question.likeliest {
    photos.get(candidate.photo) is some(photo) and clues.resembles(question.picture, photo)
  }
}

// Whether a photograph was on the site or on hold, and an uncertain picture resembles it.
pub spec fn is_in_question(photo: Photo, questions: [Question]) -> Bool {
  not photo.is_withdrawn and any question in questions { clues.resembles(question.picture, photo) }
}

// The photographs in doubt include all that a question offers, and each resembles an uncertain
// picture.
pub spec fn are_rightly_doubted(
  doubted: Set<PhotoId>,
  questions: [Question],
  photos: [Photo],
) -> Bool {
  (every question in questions {
    every candidate in question.likeliest { doubted.has(candidate.photo) }
  })
    and every id in doubted {
      photos.get(id) is some(photo)
        and any question in questions { clues.resembles(question.picture, photo) }
    }
}

pub spec fn are_rightly_held(
  doubts: Doubts,
  photos: [Photo],
  known: Catalog,
  pictures: [Picture],
) -> Bool {
  every id: PhotoId {
    doubts.held.has(id)
      == (photos.get(id) is some(photo)
        and not known.is_listed(id, pictures)
        and is_in_question(photo, doubts.questions))
  }
}
