// A model of README.md's order for a picture's candidates. It keeps every publication, and reads
// them all again for each photograph. Which ones are candidates at all is taken from the program.
import ./catalog { PhotoId }
import ./clues { Clues, Standing }
import ./ledger { Ledger, Publication }
import ./listing { Checksum }
import ./picture { Picture }

// Likelier candidates have smaller keys.
pub data Ranked { photo: PhotoId, standing: Standing, key: List<Int> }

// Returns all of a picture's candidates in the last publication, likeliest first.
pub fn candidates(asked: Picture, state: Ledger, history: [Publication]) -> List<Ranked> {
  var found = List<Ranked>()
  for id, photo in state.catalog.photos {
    standing = standing_of(id, history[history.size - 1])
    compared = Clues.between(asked, photo)
    if not clues.is_candidate(standing, compared.capture, compared.name, compared.shares_gallery) {
      continue
    }

    showings = history
      .map(publication => publication.pages.values().filter(page => page.photo == id))
      .filter(pages => not pages.is_empty())
    rows = showings.flat_map(pages => pages.map(page => page.entry))
    names = rows.flat_map(row => [row.file, row.former_name])
    last_names = showings[showings.size - 1].map(page => page.entry.file)
    key: List<Int> = [
      first_true([compared.capture is :agrees, compared.capture is :same_second]),
      first_true([overlap(asked.former_names, names), overlap(asked.names, names)]),
      first_true([overlap(asked.galleries, rows.map(row => row.gallery_address))]),
      first_true([standing is :missing, standing is :withdrawn]),
      first_true([overlap(asked.names + asked.former_names, last_names)]),
      first_true([compared.capture is :unknown]),
    ]

    found.push(Ranked { photo: id, standing, key })
  }

  found.sorted_by(candidate => candidate.key)
}

// Returns the pictures that `likeliest` may answer after the last publication.
pub fn clear_pictures(state: Ledger, history: [Publication]) -> List<Checksum> {
  firsts = Map.of(history[history.size - 1].picture_questions, question => {
    all = candidates(question.picture, state, history)
    (question.picture.checksum, all.filter(candidate => candidate.key == all[0].key))
  })

  firsts.keys().filter(checksum => {
    [only] = firsts[checksum] else return false
    only.standing is not :listed
      and firsts.count((_, theirs) => theirs.any(their => their.photo == only.photo)) == 1
  })
}

fn standing_of(id: PhotoId, publication: Publication) -> Standing {
  if publication.pages.any((_, page) => page.photo == id) { return :listed }
  if publication.photo_rules[publication.photo_addresses[id]] is :gone {
    :withdrawn
  } else {
    :missing
  }
}

fn first_true(tests: [Bool]) -> Int { tests.find(true) else tests.size }

fn overlap(these: [Text], those: [Text]) -> Bool { these.any(text => those.has(text)) }
