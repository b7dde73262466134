// Several exports of one photograph, such as a colour and a mono one, that are shown side by side.
import ./ledger { Ledger }
import ./samples
import ./settle

// Publishes the first row, and then the others beside it, as more exports of the same photograph.
fn with_exports(rows: [Str]) -> Ledger {
  var state = Ledger.empty()
  first = state.publish(samples.titled(rows[..1])).pages.keys()[0]
  asked = state.publish(samples.titled(rows)).picture_questions
  settle.answer(edit state, asked.map(question => "{question.picture.checksum}={first}"))
  _ = state.publish(samples.titled(rows))
  state
}

// Returns each row's address, with spaces between them.
fn live_after(edit state: Ledger, rows: [Str]) -> Text {
  state.publish(samples.titled(rows)).pages.keys().join(" ")
}

test "a link to one of two exports leads to that export, while it has a page" {
  var state = with_exports(["Sea,1,Dawn,a", "Sea,1,Mono,b"])
  for (rows, target) in [
    (samples.titled(["Coast,1,Dawn,a", "Coast,1,Mono,b"]), "/coast/mono/"),
    (samples.titled(["Best,1,Mono,b", "Coast,1,Dawn,a", "Coast,1,Grey,b"]), "/coast/grey/"),
    (samples.titled(["Sea,1,Dawn,a", "Best,1,Mono,b"]), "/best/mono/"),
    (samples.titled(["Best,1,Dawn,a", "Sea,1,Dawn,a"]), "/sea/dawn/"),
    (samples.titled(["Sea,1,Dawn,a", "Best,1,Mono,b"]), "/best/mono/"),
  ] {
    expect state.publish(rows).photo_rules["/sea/mono/"] == :moved(target)
  }
}

test "two exports with one title keep their addresses when their rows are swapped" {
  var state = with_exports(["Sea,1,Dawn,a", "Sea,1,Dawn,b"])
  expect live_after(edit state, ["Sea,1,Dawn,b", "Sea,1,Dawn,a"]) == "/sea/dawn-2/ /sea/dawn/"
}

test "an export isn't given another's numbered address, or one that ends like it" {
  var state = with_exports(["Sea,1,Dawn,a", "Sea,1,Dawn,b", "Sea,1,Dawn 3,c", "Sea,1,Other,d"])
  rows: List<Str> = [
    "Sea,1,Dawn 2,d", "Sea,1,Dawn,d", "Sea,1,Dawn 3,c", "Sea,1,Dawn,b", "Sea,1,Dawn,a",
  ]
  expect live_after(edit state, rows)
    == "/sea/dawn-2-2/ /sea/dawn-4/ /sea/dawn-3/ /sea/dawn-2/ /sea/dawn/"
}

test "an export may take the address of one that's withdrawn or has another title" {
  var state = with_exports(["Sea,1,Dawn,a", "Sea,1,Dawn,b"])
  expect live_after(edit state, ["Sea,1,Dawn,b", "Sea,1,Colour,a"]) == "/sea/dawn/ /sea/colour/"
  expect live_after(edit state, ["Sea,1,Colour,b"]) == "/sea/colour/"
}

test "the number that an export has moved up from still leads to it" {
  var state = with_exports(["Sea,1,Dawn,a", "Sea,1,Dawn,b"])
  expect live_after(edit state, ["Sea,1,Dawn,b"]) == "/sea/dawn/"
  publication = state.publish(samples.titled(["Sea,1,Dawn,a", "Sea,1,Dawn,b"]))
  expect publication.pages.keys() == ["/sea/dawn-3/", "/sea/dawn/"]
  expect publication.photo_rules["/sea/dawn-2/"] == :moved("/sea/dawn/")
}
