// Takes the photographer's answers. They come into effect at the next publication, and can be
// changed until then.
import unicode
import ./address { Address }
import ./catalog { PhotoId }
import ./gallery_record { Gallery }
import ./ledger { Ledger }
import ./listing { Checksum }

pub data Refused { reason: Text }

// How many of a gallery's pictures were answered at once, and how many were left as they were.
pub data Answered { gallery: Address, count: Size, skipped: Size = 0 }

// The pictures that uncertain.csv asks about, and the candidate that it lists first for each.
pub type FirstCandidates = Map<Checksum, Address>

// What can be said of all of a gallery's uncertain pictures at once.
type Reply = new | likeliest

// A picture is named by the start of its checksum.
type Answer =
  | new_picture(start: Str)
  | same_picture(start: Str, photo: Str)
  | whole_gallery(Address, Reply)
  | gone_gallery(Address)
  | successor(vanished: Address, typed: Str)

// Returns none unless it's written as QUESTION=ANSWER.
fn parse(written: Str) -> Answer? {
  (question, some(reply)) = written.cut('=') else return none
  if not question.starts_with("/") {
    return if reply == "new" { :new_picture(question) } else { :same_picture(question, reply) }
  }

  gallery = as_address(question)
  match reply {
    "new" => :whole_gallery(gallery, :new)
    "likeliest" => :whole_gallery(gallery, :likeliest)
    "gone" => :gone_gallery(gallery)
    else => :successor(gallery, reply)
  }
}

pub fn needs_table(answers: [Text]) -> Bool {
  answers.any(written => parse(written) is some(:whole_gallery(_, _)))
}

// Records answers that are written as QUESTION=ANSWER. Only those for a whole gallery need `table`.
pub fn answer(
  edit state: Ledger,
  answers: [Text],
  table: FirstCandidates? = none,
) -> ignorable List<Answered> {
  // An answer alone changes nobody's address, and nothing that's recorded of a gallery.
  claim identical(state.addresses, old state.addresses)
  claim identical(state.catalog, old state.catalog)
  claim identical(state.imports, old state.imports)
  claim identical(state.last_questions, old state.last_questions)
  claim every checksum, _ in old state.answers { state.answers.has(checksum) }
  claim every used, _ in state.galleries { (old state.galleries).has(used) }
  claim every used, was in old state.galleries {
    state.galleries.get(used) is some(now) and now == Gallery { ..was, answer: now.answer }
  }

  // No picture is answered unless its checksum is named, or a gallery that it was asked about in
  // while the table shows the ledger's questions.
  claim every checksum, now in state.answers {
    (old state.answers).get(checksum) == now
      or any written in answers { names(written, checksum, old state, table) }
  }

  uncertain =
    state.answers.keys().filter(checksum => state.answers[checksum] is not :lapsed).sorted()
  table_agrees = table is some(firsts) and shows_last_questions(firsts, state)
  var answered = List<Answered>()
  for written in answers {
    parsed = parse(written)
      else fail Refused { reason: "\"{written}\" isn't in the form QUESTION=ANSWER" }
    match parsed {
      :new_picture(start) => state.answers[find_picture(uncertain, start)] = :new
      :same_picture(start, photo) => {
        checksum = find_picture(uncertain, start)
        state.answers[checksum] = :same_as(owner(state, photo))
      }
      :whole_gallery(gallery, reply) =>
        answered.push(answer_pictures_in(edit state, gallery, reply, table_agrees))
      :gone_gallery(vanished) => {
        check_has_vanished(state, vanished)
        state.galleries[vanished].answer = :gone
      }
      :successor(vanished, typed) => {
        check_has_vanished(state, vanished)
        state.galleries[vanished].answer = :successor(live_gallery(state, typed))
      }
    }
  }

  answered
}

spec fn names(written: Str, checksum: Checksum, state: Ledger, table: FirstCandidates?) -> Bool {
  (question, reply) = written.cut('=')
  if question.starts_with("/") {
    reply is some("new" | "likeliest")
      and state.last_questions.asked()?.get(as_address(question))?.has(checksum) == true
      and table is some(firsts)
      and shows_last_questions(firsts, state)
  } else {
    question != "" and checksum.starts_with(question.lower_ascii())
  }
}

// Addresses are typed by hand, so the last slash may be left off.
fn as_address(typed: Str) -> Address { "{unicode.nfc(typed).trim_suffix("/")}/" }

fn owner(state: Ledger, typed: Str) -> PhotoId {
  // An imported address is kept as it was written, which may be with its marks apart.
  imported_owner(state, typed)
    else imported_owner(state, unicode.nfc(typed))
    else state.addresses.owners.get(as_address(typed))
    else fail Refused { reason: "no photograph has had the address \"{typed}\"" }
}

fn imported_owner(state: Ledger, typed: Str) -> PhotoId? {
  target = try state.imports.targets.get(address.with_last_slash(try address.of_link(typed)))
  if target.resolved(state.catalog) is :photo(photo) { photo } else { none }
}

fn find_picture(sorted: [Checksum], typed: Str) -> Checksum {
  start = typed.lower_ascii()
  nearest = sorted[sorted.partition_point(checksum => checksum < start)..].first_items(2)
  match nearest.filter(checksum => start != "" and checksum.starts_with(start)) {
    [] => fail Refused { reason: "no uncertain picture's checksum starts with \"{typed}\"" }
    [first, ..] if first == start => first
    [only] => only
    else => fail Refused { reason: "several uncertain pictures' checksums start with \"{typed}\"" }
  }
}

// The two can differ after a ledger is restored, or a publication is cut short.
fn shows_last_questions(table: FirstCandidates, state: Ledger) -> Bool {
  claim result == match state.last_questions.asked() {
    none => table.is_empty()
    some(asked) => (every _, pictures in asked {
      every checksum, likeliest in pictures {
        table.get(checksum) is some(first) and state.addresses.owners.get(first) == likeliest
      }
    })
      and every checksum, _ in table {
        any _, pictures in asked { pictures.has(checksum) }
      }
  }

  asked = state.last_questions.asked() else return table.is_empty()
  checksums = Set.of(asked.values().flat_map(pictures => pictures.keys()))
  table.all((checksum, _) => checksums.has(checksum))
    and asked.all((_, pictures) => pictures.all((checksum, likeliest) => {
      table.get(checksum) is some(first) and state.addresses.owners.get(first) == likeliest
    }))
}

fn answer_pictures_in(
  edit state: Ledger,
  gallery: Address,
  reply: Reply,
  table_agrees: Bool,
) -> Answered {
  claim identical(state, Ledger { ..old state, answers: state.answers })
  claim if state.last_questions.asked()?.get(gallery) is some(asked)
      and not needs_publishing(old state, reply)
      and table_agrees {
    succeeds
      and result.gallery == gallery
      and result.count == asked.count((checksum, _) => covers(reply, checksum, old state))
      and result.count + result.skipped == asked.size
      and every checksum: Checksum {
        state.answers.get(checksum) == match asked.get(checksum) {
          some(_) if reply is :new => :new
          some(likeliest) if state.last_questions is :ranked(_, clear) and clear.has(checksum) =>
            :same_as(likeliest)
          some(_) | none => (old state.answers).get(checksum)
        }
      }
  } else {
    fails and identical(state.answers, old state.answers)
  }

  if needs_publishing(state, reply) {
    fail publish_again("this ledger is from an earlier version", gallery)
  }

  if not table_agrees {
    fail publish_again("uncertain.csv doesn't show the ledger's last questions", gallery)
  }

  pictures = state.last_questions.asked()?.get(gallery)
    else fail Refused { reason: "the last publish asked about no picture in {gallery}" }
  covered = pictures.filter((checksum, _) => covers(reply, checksum, state))
  for checksum, likeliest in covered {
    state.answers[checksum] = if reply is :new { :new } else { :same_as(likeliest) }
  }

  Answered { gallery, count: covered.size, skipped: pictures.size - covered.size }
}

fn publish_again(cause: Str, gallery: Address) -> Refused {
  Refused { reason: "{cause}, so run publish again before you answer for all of {gallery}" }
}

// Whether an earlier version asked the questions, and didn't record all that this reply needs.
fn needs_publishing(state: Ledger, reply: Reply) -> Bool {
  match state.last_questions {
    :nothing_uncertain | :ranked(_, _) => false
    :unrecorded => true
    :unranked(_) if reply is :new => false
    :unranked(_) | :only_clear(_) => state.has_uncertain_pictures()
  }
}

fn covers(reply: Reply, checksum: Checksum, state: Ledger) -> Bool {
  reply is :new or state.last_questions.is_clear(checksum)
}

// Any vanished gallery may be answered for, even if its successor was chosen without a question.
fn check_has_vanished(state: Ledger, gallery: Address) {
  if state.galleries.get(gallery)?.is_live != false {
    fail Refused { reason: "{gallery} isn't a gallery that has vanished" }
  }
}

fn live_gallery(state: Ledger, typed: Str) -> Address {
  gallery = as_address(typed)
  if state.galleries.get(gallery)?.is_live != true {
    fail Refused { reason: "\"{typed}\" is neither gone nor a live gallery's address" }
  }

  gallery
}
