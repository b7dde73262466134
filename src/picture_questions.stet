// The questions about the pictures that weren't recognized, and the photographs that they put in
// doubt.
part picture_questions_rules

import ./archive { Archive, Candidate, has_candidate, have_candidates, is_candidate }
import ./catalog { Catalog, Photo, PhotoId }
import ./clues
import ./likeliest { Firsts, are_clear }
import ./listing { Checksum }
import ./picture { Picture, are_distinct }

// Hundreds of photographs may share a name such as 01.jpg, so a question shows just the likeliest.
const candidates_shown = 5

// A picture that may or may not be an earlier photograph.
pub data Question { picture: Picture, likeliest: List<Candidate>, candidate_count: Size }

fn Question.new(picture: Picture, ranked: [Candidate]) -> Question {
  Question {
    picture,
    likeliest: copy ranked.first_items(candidates_shown),
    candidate_count: ranked.size,
  }
}

pub data Doubts {
  questions: List<Question>,
  doubted: Set<PhotoId>,  // Every photograph that an uncertain picture may be.
  held: Set<PhotoId>,     // Those of them that an answer could save from being gone.
  clear: Set<Checksum>,   // The uncertain pictures that `likeliest` may answer.
}

// Asks about each picture that the catalog lacks.
pub fn ask(known: Catalog, pictures: [Picture]) -> Doubts {
  proved require are_distinct(pictures), have_candidates(known, pictures)
  claim result.questions.map(question => question.picture) == known.unknown_among(pictures)
  claim every question in result.questions { has_grounds(question, known.photos) }
  claim are_rightly_held(result, known.photos, known, pictures)
  claim are_rightly_doubted(result.doubted, result.questions, known.photos)
  claim every id in result.held { result.doubted.has(id) }
  claim are_clear(result.clear, result.questions)

  archive = Archive.new(known, pictures)
  strangers = known.unknown_among(pictures)
  prove are_distinct(strangers)

  // Thousands of pictures may each have thousands of candidates, which are too many to keep. So all
  // that needs a picture's whole list is given it before the next one's is made.
  var questions = List<Question>(), doubted = Set<PhotoId>(), firsts = Firsts.empty()
  for at, picture in strangers {
    invariant questions.map(question => question.picture) == strangers[..at]
    invariant every id: PhotoId {
      doubted.has(id)
        == (known.photos.get(id) is some(photo) and any question in questions {
          is_candidate(question.picture, photo, archive.listed.has(id))
        })
    }

    invariant are_rightly_doubted(doubted, questions, known.photos)
    invariant every question in questions { has_grounds(question, known.photos) }
    invariant firsts.accounts_for(questions)

    ranked = archive.ranked_candidates(picture, known.photos)

    // A picture with no candidate has been recorded as new.
    prove has_candidate(picture, known, pictures)
    prove not ranked.is_empty() by { unfold has_candidate(picture, known, pictures) 1 }
    doubted.extend(ranked.map(candidate => candidate.photo))
    firsts.note(picture.checksum, ranked)
    questions.push(Question.new(picture, ranked))
  }

  held = doubted.filter(id => archive.standing(id, known.photos[id]) is :missing)
  clear = firsts.clear_pictures()
  proof likeliest.clear_pictures_are_clear(firsts, clear, questions)
  Doubts { questions, doubted, held, clear }
}
