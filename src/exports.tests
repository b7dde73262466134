// Several exports of one photograph, such as a colour and a mono one, that are shown side by side.
import ./address { Address }
import ./ledger { Ledger, Publication }
import ./ledger_helpers { check_rerun, live_after, reloaded }
import ./listing { Entry }
import ./samples
import ./settle

// Publishes the first row, and then the others beside it, as more exports of the same photograph.
fn with_exports(rows: [Text]) -> Ledger {
  var state = Ledger.empty()
  first = state.publish(samples.entries(rows[..1])).pages.keys()[0]
  asked = state.publish(samples.entries(rows)).picture_questions
  settle.answer(edit state, asked.map(question => "{question.picture.checksum}={first}"))
  _ = state.publish(samples.entries(rows))
  state
}

test "a link to one of two exports leads to that export, while it has a page" {
  var state = with_exports(["Sea,1 as Dawn,a", "Sea,1 as Mono,b"])
  for (rows, target) in [
    (samples.entries(["Coast,1 as Dawn,a", "Coast,1 as Mono,b"]), "/coast/mono/"),
    (
      samples.entries(["Best,1 as Mono,b", "Coast,1 as Dawn,a", "Coast,1 as Grey,b"]),
      "/coast/grey/",
    ),
    (samples.entries(["Sea,1 as Dawn,a", "Best,1 as Mono,b"]), "/best/mono/"),
    (samples.entries(["Best,1 as Dawn,a", "Sea,1 as Dawn,a"]), "/sea/dawn/"),
    (samples.entries(["Sea,1 as Dawn,a", "Best,1 as Mono,b"]), "/best/mono/"),
  ] {
    expect state.publish(rows).photo_rules["/sea/mono/"] == :moved(target)
  }
}

test "two exports with one title keep their addresses when their rows are swapped" {
  var state = with_exports(["Sea,1 as Dawn,a", "Sea,1 as Dawn,b"])
  expect live_after(edit state, ["Sea,1 as Dawn,b", "Sea,1 as Dawn,a"]) == "/sea/dawn-2/ /sea/dawn/"
}

test "an export isn't given another's numbered address, or one that ends like it" {
  var state =
    with_exports(["Sea,1 as Dawn,a", "Sea,1 as Dawn,b", "Sea,1 as Dawn 3,c", "Sea,1 as Other,d"])
  rows: List<Text> = [
    "Sea,1 as Dawn 2,d", "Sea,1 as Dawn,d", "Sea,1 as Dawn 3,c", "Sea,1 as Dawn,b",
    "Sea,1 as Dawn,a",
  ]
  expect live_after(edit state, rows)
    == "/sea/dawn-2-2/ /sea/dawn-4/ /sea/dawn-3/ /sea/dawn-2/ /sea/dawn/"
}

test "an export may take the address of one that's withdrawn or has another title" {
  var state = with_exports(["Sea,1 as Dawn,a", "Sea,1 as Dawn,b"])
  expect live_after(edit state, ["Sea,1 as Dawn,b", "Sea,1 as Colour,a"])
    == "/sea/dawn/ /sea/colour/"
  expect live_after(edit state, ["Sea,1 as Colour,b"]) == "/sea/colour/"
}

test "the number that an export has moved up from still leads to it" {
  var state = with_exports(["Sea,1 as Dawn,a", "Sea,1 as Dawn,b"])
  expect live_after(edit state, ["Sea,1 as Dawn,b"]) == "/sea/dawn/"
  publication = state.publish(samples.entries(["Sea,1 as Dawn,a", "Sea,1 as Dawn,b"]))
  expect publication.pages.keys() == ["/sea/dawn-3/", "/sea/dawn/"]
  expect publication.photo_rules["/sea/dawn-2/"] == :moved("/sea/dawn/")
}

type Room = sea | sky | best

// The first three are exports of one photograph.
type File = a | b | c | f

table Title | text: Str {
  dawn      | "Dawn"
  dawn_2    | "Dawn 2"
  mono      | "Mono"
}

data Row { room: Room, title: Title, file: File }

// She moves some rows to the end, removes some, adds others at the top and publishes.
data Visit { moved: List<u8>, removed: Removed, added: Rows }

type Removed = List<u8> where it.size <= 4
type Rows = List<Row> where it.size <= 6
type Visits = List<Visit> where it.size <= 8

fn Visit.apply(self, edit rows: List<Row>) {
  for at in @moved.first_items(rows.size) { rows.push(rows.remove(Int(at) % rows.size)) }
  for at in @removed.first_items(rows.size) { _ = rows.remove(Int(at) % rows.size) }
  rows = @added + rows
}

fn entries_for(rows: [Row]) -> List<Entry> {
  samples.entries(rows.map(row => "{row.room},{row.file} as {row.title.text},{row.file}"))
}

// `last_rows` has the row that each address showed before this publication.
fn check_nothing_taken(publication: Publication, last_rows: Map<Address, Entry>, entries: [Entry]) {
  for live, page in publication.pages {
    was = last_rows.get(live) else continue
    is_unchanged = entries.any(
      row => row.checksum == was.checksum and row.gallery == was.gallery and row.title == was.title
    )
    if is_unchanged { expect page.entry.checksum == was.checksum }
  }
}

fn check_redirects(publication: Publication, last_rows: Map<Address, Entry>, state: Ledger) {
  for used, rule in publication.photo_rules {
    was = last_rows[used]
    photo = state.catalog.pictures[was.checksum]
    of_photo = publication.pages.entry_list().filter(page => page.value.photo == photo)
    of_file = of_photo.filter(page => page.value.entry.checksum == was.checksum)
    choices = if of_file.is_empty() { of_photo } else { of_file }
    home = match publication.gallery_rules.get(was.gallery_address) {
      some(:moved(successor)) => successor
      else => was.gallery_address
    }

    best =
      choices.first_where(page => page.value.entry.gallery_address == home) else choices.first()
    expect rule == if best is some(page) { :moved(page.key) } else { :gone }
  }
}

test "a link stays with the file that it last showed, through any history" (visits: Visits) {
  exports: List<Text> = ["Sea,1 as Dawn,a", "Sea,1 as Dawn,b", "Sea,1 as Mono,c"]
  var state = with_exports(exports), last_rows = Map<Address, Entry>()
  var publication = state.publish(samples.entries(exports))
  var rows: List<Row> = [
    Row { room: :sea, title: :dawn, file: :a },
    Row { room: :sea, title: :dawn, file: :b },
  ]

  for visit in visits {
    for live, page in publication.pages { last_rows[live] = page.entry }
    visit.apply(edit rows)
    entries = entries_for(rows)
    publication = state.publish(entries)
    expect publication.pages.size == entries.size
    check_nothing_taken(publication, last_rows, entries)
    check_redirects(publication, last_rows, state)

    state = reloaded(state)
    check_rerun(state, entries, publication)
  }
}
