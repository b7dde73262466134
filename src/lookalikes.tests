// Listings in which anything may share a name or a second with anything else, and details come and
// go. There's no truth to compare with here, so this checks what has to hold whatever the truth is.
import csv
import random
import ./catalog { PhotoId }
import ./ledger { Ledger, Publication }
import ./ledger_helpers { as_saved, check_rerun, reloaded }
import ./listing { Entry }
import ./ranking
import ./samples
import ./settle
import ./summaries
import ./tables

type Room = sea | sky
type Name = x | y | z

table Taken | time: Str               | camera: Str {
  unknown   | ""                      | ""
  second    | "2019-06-01 06:00:00"   | ""
  early     | "2019-06-01 06:00:00.1" | ""
  late      | "2019-06-01 06:00:00.4" | ""
  by_fuji   | "2019-06-01 06:00:00"   | "X100V"
  by_canon  | "2019-06-01 06:00:00"   | "EOS R5"
  noon      | "2019-06-01 12:00:00"   | ""
}

data File { room: Room, name: Name, former_name: Name?, taken: Taken }

// She removes some of the files, adds new ones and publishes.
data Visit { removed: List<u8>, added: Files }

type Files = List<File> where it.size <= 5
type Visits = List<Visit> where it.size <= 6

fn Visit.apply(self, edit listed: List<Int>, edit files: List<File>) {
  for at in @removed {
    if not listed.is_empty() { _ = listed.remove(Int(at) % listed.size) }
  }

  for file in @added {
    listed.push(files.size)
    files.push(file)
  }
}

fn checksum(number: Int) -> Text { samples.checksum("{number}f") }

fn entries_for(listed: [Int], files: [File]) -> List<Entry> {
  samples.entries(listed.map(number => {
    File { room, name, former_name, taken } = files[number]
    "{room},{name},{checksum(number)},{taken.time},{former_name?.name else ""},{taken.camera}"
  }))
}

fn could_be_one_exposure(a: Taken, b: Taken) -> Bool {
  if a is :unknown or b is :unknown { return false }
  if a is :noon or b is :noon { return a == b }
  (a, b) is not (:early, :late) | (:late, :early) | (:by_fuji, :by_canon) | (:by_canon, :by_fuji)
}

fn File.names(self) -> List<Name> {
  Name.all.filter(name => name == @name or name == @former_name)
}

// Two files with the same capture details and a name in common are never both published unasked.
// Details that an export dropped still count, so all the exports of their photographs are compared.
fn check_twins(listed: [Int], files: [File], state: Ledger) {
  published = listed.filter(number => state.catalog.pictures.has(checksum(number)))
  for at, number in published {
    for other in published[..at] {
      if not files[number].names().any(name => files[other].names().has(name)) { continue }
      theirs = exports_of(other, files, state)
      expect exports_of(number, files, state)
        .any(file => theirs.any(their => not could_be_one_exposure(file.taken, their.taken)))
    }
  }
}

fn exports_of(number: Int, files: [File], state: Ledger) -> List<File> {
  photo = state.catalog.pictures[checksum(number)]
  var exports = List<File>()
  for other, file in files {
    if state.catalog.pictures.get(checksum(other)) == photo { exports.push(file) }
  }

  exports
}

// Whatever is asked, the answers leave every row with a page and no photograph on hold.
fn check_settling(take state: Ledger, entries: [Entry], first: Publication) {
  for question in first.picture_questions {
    candidate = first.photo_addresses[question.likeliest[0].photo]
    settle.answer(edit state, ["{question.picture.checksum}={candidate}"])
  }

  settled = state.publish(entries)
  expect settled.pages.size == entries.size and settled.held.is_empty()
  expect state.is_consistent()
}

test "any run of listings is published the same way twice, and can be settled" (visits: Visits) {
  var state = Ledger.empty(), files = List<File>(), listed = List<Int>()
  for visit in visits {
    visit.apply(edit listed, edit files)
    entries = entries_for(listed, files)
    publication = state.publish(entries)
    state = reloaded(state)
    check_twins(listed, files, state)
    check_rerun(state, entries, publication)
    check_settling(state, entries, publication)
  }
}

type Reply = new | likeliest

// Some files are renamed, and some are in Best too, or in it twice. She publishes, and then answers
// for whole galleries.
data Round {
  visit: Visit,
  renamed: List<(u8, Name)>,
  best: List<u8>,
  replies: List<(Room?, Reply)>,
}

type Rounds = List<Round> where it.size <= 6

// Generated rounds are seldom crowded enough for two candidates to differ in just one way.
fn crowded_rounds(seed: u64?) -> List<Round> {
  var rng = random.new(seed else return [])
  List.filled_by(6, _ => Round {
    visit: Visit {
      removed: List.filled_by(4, _ => u8(rng.below(256))),
      added: List.filled_by(5, _ => File {
        room: any_of(Room.all, edit rng),
        name: any_of(Name.all, edit rng),
        former_name: Name.all.get(rng.below(12)),
        taken: any_of(Taken.all, edit rng),
      }),
    },
    renamed: List.filled_by(2, _ => (u8(rng.below(256)), any_of(Name.all, edit rng))),
    best: [u8(rng.below(256))],
    replies: List.filled_by(3, _ => (Room.all.get(rng.below(3)), any_of(Reply.all, edit rng))),
  })
}

fn any_of<T: Copy>(choices: [T], edit rng: random.Rng) -> T { choices[rng.below(choices.size)] }

fn Round.next_listing(self, edit listed: List<Int>, edit files: List<File>) -> List<Entry> {
  @visit.apply(edit listed, edit files)
  for (at, name) in @renamed.first_items(listed.size) {
    files[listed[Int(at) % listed.size]].name = name
  }

  own = entries_for(listed, files)
  own + @best.first_items(own.size).map(at => {
    Entry { ..own[Int(at) % own.size], gallery: "best", gallery_address: "/best/" }
  })
}

fn check_order(state: Ledger, history: [Publication]) {
  publication = history[history.size - 1]
  rows = csv.rows(tables.uncertain(publication), ',')
  for question in publication.picture_questions {
    modelled = ranking.candidates(question.picture, state, history)
    offered = rows.filter(row => row[0] == question.picture.checksum and row[2] != "")
    expect offered.size == min(modelled.size, 5)
    for at, row in offered {
      candidate = modelled.first_where(other => other.photo == state.addresses.owners[row[2]])
        else panic("it's a candidate")
      expect candidate.key == modelled[at].key
      expect row[3].ends_with(" (gone)") == (candidate.standing is :withdrawn)
      expect row[3].ends_with(" (still listed)") == (candidate.standing is :listed)
    }
  }
}

test "candidates come in the model's order, and say if they're gone or listed" (
  rounds: Rounds,
  seed: u64?,
) {
  var state = Ledger.empty(), files = List<File>(), listed = List<Int>()
  var history = List<Publication>()
  for round in rounds + crowded_rounds(seed) {
    entries = round.next_listing(edit listed, edit files)
    publication = state.publish(entries)
    history.push(publication)
    check_order(state, history)

    // Calling them all new leaves the most lookalikes for the next round.
    if round.replies.is_empty() { continue }
    settle.answer(
      edit state,
      publication.picture_questions.map(open => "{open.picture.checksum}=new"),
    )
    history.push(state.publish(entries))
    state = reloaded(state)
  }
}

// The first row in uncertain.csv for each of a gallery's pictures that has one.
fn first_rows(gallery: Str, entries: [Entry], uncertain: Str) -> List<List<Text>> {
  rows = csv.rows(uncertain, ',')
  own = entries.filter(entry => entry.gallery_address == gallery).map(entry => entry.checksum)
  Set.of(own).keys().filter_map(picture => rows.first_where(row => row[0] == picture))
}

// With only `likeliest` said, every picture that gets a page is a photograph of its own.
fn check_no_merging(take state: Ledger, entries: [Entry], first: Publication) {
  asked = first.picture_questions.map(question => question.picture)
  galleries = Set.of(asked.flat_map(picture => picture.galleries)).keys()
  table = tables.first_candidates_in(tables.uncertain(first))
  settle.answer(edit state, galleries.map(gallery => "{gallery}=likeliest"), table)
  shown = state.publish(entries).pages.values()
  for page in shown {
    if not asked.any(picture => picture.checksum == page.entry.checksum) { continue }
    expect shown.all(
      other => other.photo != page.photo or other.entry.checksum == page.entry.checksum
    )
  }
}

test "an answer for a gallery is the same as one for each picture that it should cover" (
  rounds: Rounds,
  seed: u64?,
) {
  var state = Ledger.empty(), files = List<File>(), listed = List<Int>()
  var history = List<Publication>()
  for round in rounds + crowded_rounds(seed) {
    entries = round.next_listing(edit listed, edit files)
    publication = state.publish(entries)
    history.push(publication)
    check_no_merging(state, entries, publication)
    uncertain = tables.uncertain(publication)
    table = tables.first_candidates_in(uncertain)
    clear = ranking.clear_pictures(state, history)
    for (room, reply) in round.replies {
      state = reloaded(state)
      gallery = "/{room?.name else "best"}/"
      asked = first_rows(gallery, entries, uncertain)
      typed = if reply is :new {
        asked.map(row => "{row[0]}=new")
      } else {
        asked.filter(row => clear.any(picture => picture == row[0])).map(row => "{row[0]}={row[2]}")
      }

      var by_hand = copy state
      settle.answer(edit by_hand, typed)
      if asked.is_empty() {
        expect settle.answer(edit state, ["{gallery}={reply}"], table) fails settle.Refused {
          reason: "the last publish asked about no picture in {gallery}",
        }
      } else {
        skipped = if typed.size == asked.size { "" } else { ", {asked.size - typed.size} skipped" }
        expect summaries.of_answers(settle.answer(edit state, ["{gallery}={reply}"], table))
            .lines()[0]
          == "{gallery}: {typed.size} answered{skipped}"
      }

      expect as_saved(state) == as_saved(by_hand)
    }
  }
}

// She publishes after each of these. A retimed file keeps its checksum.
type Change = add(File) | remove(u8) | retime(u8, Taken) | export(u8, Name, Taken)

type Changes = List<Change> where it.size <= 12

fn share_second(a: Taken, b: Taken) -> Bool {
  a is not :unknown and b is not :unknown and (a is :noon) == (b is :noon)
}

fn note_times(edit times: Map<PhotoId, List<Taken>>, listed: [Int], files: [File], state: Ledger) {
  for number in listed {
    photo = state.catalog.pictures.get(checksum(number)) else continue
    times.get_or_insert(photo, []).push_unique(files[number].taken)
  }
}

// `times` has all that each photograph was ever listed with, in this listing too.
fn check_unasked(taken: Taken, photo: PhotoId, times: Map<PhotoId, List<Taken>>, shown: [PhotoId]) {
  for other, theirs in times {
    in_its_second = theirs.filter(time => share_second(time, taken))
    if other == photo or in_its_second.is_empty() { continue }
    if times.has(photo) {
      expect not in_its_second.all(time => could_be_one_exposure(time, taken))
    } else {
      expect shown.has(other)
    }
  }
}

test "nothing is decided unasked against a time that a photograph has had" (changes: Changes) {
  var state = Ledger.empty(), files = List<File>(), listed = List<Int>()
  var times = Map<PhotoId, List<Taken>>()
  for change in changes {
    match change {
      :add(file) => {
        listed.push(files.size)
        files.push(file)
      }
      _ if listed.is_empty() => continue
      :remove(at) => _ = listed.remove(Int(at) % listed.size)
      :retime(at, taken) => files[listed[Int(at) % listed.size]].taken = taken
      :export(at, name, taken) => {
        replaced = replace(edit listed[Int(at) % listed.size], files.size)
        files.push(File { ..files[replaced], name, taken })
      }
    }

    strangers = listed.filter(number => not state.catalog.pictures.has(checksum(number)))
    note_times(edit times, listed, files, state)
    entries = entries_for(listed, files)
    publication = state.publish(entries)
    state = reloaded(state)
    check_rerun(state, entries, publication)
    shown = publication.pages.map((_, page) => page.photo)
    for number in strangers {
      photo = state.catalog.pictures.get(checksum(number)) else continue
      check_unasked(files[number].taken, photo, times, shown)
    }

    note_times(edit times, strangers, files, state)
  }
}
