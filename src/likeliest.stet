// Which of a publication's uncertain pictures `likeliest` may answer without guessing.
import ./archive { Candidate, are_ranked }
import ./catalog { PhotoId }
import ./listing { Checksum }
import ./picture_questions { Question }

// The candidates that come first for each uncertain picture.
pub type Firsts {
  outright: Map<Checksum, PhotoId>,  // Those that don't tie, and aren't still listed.
  times_first: Map<PhotoId, Int>,    // Alone or tied.
}

pub fn Firsts.empty() -> Firsts { Firsts { outright: Map(), times_first: Map() } }

// Takes all of a picture's candidates, since a tie counts even if its question doesn't show it.
pub fn Firsts.note(edit self, picture: Checksum, ranked: [Candidate]) {
  proved require not ranked.is_empty(), are_ranked(ranked)

  tied = tied_for_first(ranked)
  count_each(edit @times_first, tied)
  if tied is [only] and only.standing is not :listed { @outright[picture] = only.photo }
}

pub fn Firsts.clear_pictures(self) -> Set<Checksum> {
  claim @are_first_once(result)

  Set.of(@outright.filter((_, id) => @times_first[id] == 1).keys())
}

fn tied_for_first(ranked: [Candidate]) -> [Candidate] {
  proved require not ranked.is_empty(), are_ranked(ranked)
  claim result.first() == ranked[0]
  claim every at in result.size..ranked.size { ranked[0].rank() < ranked[at].rank() }

  ranked[..(ranked.find_where(candidate => candidate.rank() > ranked[0].rank()) else ranked.size)]
}

fn count_each(edit counts: Map<PhotoId, Int>, found: [Candidate]) {
  claim every id: PhotoId { (counts.get(id) else 0) >= ((old counts).get(id) else 0) }
  claim every candidate in found {
    (counts.get(candidate.photo) else 0) > ((old counts).get(candidate.photo) else 0)
  }

  for candidate in found { counts.get_or_insert(candidate.photo, 0) += 1 }
}

spec fn first_photo(question: Question) -> PhotoId? { question.likeliest.first()?.photo }

spec fn has_no_tie(question: Question) -> Bool {
  every at in 1..question.likeliest.size {
    question.likeliest[0].rank() < question.likeliest[at].rank()
  }
}

// Whether giving these pictures their first candidates picks between no tied ones, and takes none
// that's first for another picture.
pub spec fn are_clear(clear: Set<Checksum>, questions: [Question]) -> Bool {
  opaque
  every question in questions {
    if clear.has(question.picture.checksum) {
      has_no_tie(question) and every other in questions {
        other.picture.checksum == question.picture.checksum
          or first_photo(other) != first_photo(question)
      }
    }
  }
}

pub proof fn clear_pictures_are_clear(firsts: Firsts, clear: Set<Checksum>, questions: [Question]) {
  require firsts.accounts_for(questions), firsts.are_first_once(clear)
  claim are_clear(clear, questions)
}

pub spec fn Firsts.are_first_once(self, pictures: Set<Checksum>) -> Bool {
  every picture in pictures {
    @outright.get(picture) is some(id) and @times_first.get(id) == 1
  }
}

pub spec fn Firsts.accounts_for(self, questions: [Question]) -> Bool {
  are_counted(@times_first, questions)
    and (every checksum, _ in @outright { picture_questions.is_asked(checksum, questions) })
    and every question in questions {
      if @outright.get(question.picture.checksum) is some(id) {
        first_photo(question) == id and has_no_tie(question)
      }
    }
}

// Whether each question's first candidate has been counted, and twice if two pictures share it.
spec fn are_counted(times_first: Map<PhotoId, Int>, questions: [Question]) -> Bool {
  (every id: PhotoId { (times_first.get(id) else 0) >= 0 }) and every question in questions {
    first_photo(question) is some(id)
      and (times_first.get(id) else 0) >= 1
      and every other in questions {
        if other.picture.checksum != question.picture.checksum and first_photo(other) == id {
          (times_first.get(id) else 0) >= 2
        }
      }
  }
}
