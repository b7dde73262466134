// What the ledger remembers of its last publication's questions, so that a whole gallery's can be
// answered at once.
import ./address { Address }
import ./catalog { PhotoId }
import ./listing { Checksum, Entry }
import ./picture_questions
import ./recognition

// The pictures that a publication asked about, under each gallery that its listing had them in, and
// the likeliest candidate for each.
pub type Asked = Map<Address, Map<Checksum, PhotoId>>

// `clear` has the pictures that `likeliest` may answer. A publication only leaves the first two
// cases. The others come from a loaded ledger, and are saved as they were until the next one.
pub type LastQuestions =
  | nothing_uncertain
  | ranked(asked: Asked, clear: Set<Checksum>)
  | unranked(asked: Asked)            // From a version that had no `likeliest`.
  | unrecorded                        // From a version that had no answers for a whole gallery.
  | only_clear(clear: Set<Checksum>)  // From an edit by hand.

pub fn LastQuestions.asked(self) -> read Asked? {
  claim match self {
    :ranked(asked, _) | :unranked(asked) => result is some(found) and identical(found, asked)
    :nothing_uncertain | :unrecorded | :only_clear(_) => result is none
  }

  if self is :ranked(asked, _) | :unranked(asked) { asked } else { none }
}

pub fn LastQuestions.is_clear(self, picture: Checksum) -> Bool {
  self is :ranked(_, clear) and clear.has(picture)
}

pub fn by_gallery(questions: [picture_questions.Question], entries: [Entry]) -> Asked {
  claim are_by_gallery(result, questions, entries)

  likeliest =
    Map.of(questions, question => (question.picture.checksum, question.likeliest[0].photo))
  prove every checksum, photo in likeliest {
    any question in questions {
      question.picture.checksum == checksum and question.likeliest.first()?.photo == photo
    }
  }

  var asked = Asked()
  for entry in entries {
    invariant every gallery, pictures in asked {
      every checksum, photo in pictures {
        likeliest.get(checksum) == photo
          and any row in entries { row.checksum == checksum and row.gallery_address == gallery }
      }
    }

    photo = likeliest.get(entry.checksum) else continue
    asked.get_or_insert(entry.gallery_address, Map())[entry.checksum] = photo
  }

  asked
}

// Whether each gallery has just the uncertain pictures that are listed in it, each with its first
// candidate, and a gallery with none is left out.
pub spec fn are_by_gallery(
  asked: Asked,
  questions: [picture_questions.Question],
  entries: [Entry],
) -> Bool {
  opaque
  (every entry in entries {
    if picture_questions.is_asked(entry.checksum, questions) {
      asked.get(entry.gallery_address) is some(pictures) and pictures.has(entry.checksum)
    }
  })
    and every gallery, pictures in asked {
      not pictures.is_empty() and every checksum, likeliest in pictures {
        (any entry in entries {
          entry.checksum == checksum and entry.gallery_address == gallery
        })
          and any question in questions {
            question.picture.checksum == checksum and question.likeliest.first()?.photo == likeliest
          }
      }
    }
}
