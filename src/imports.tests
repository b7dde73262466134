// What a publication does with imported addresses.
import ./importing
import ./ledger { Ledger }
import ./reports
import ./samples
import ./settle
import ./sheet

fn Ledger.bring_in(edit self, rows: Str) {
  _ = importing.record(edit self, samples.import_rows(rows))
}

fn with_imports(rows: Str) -> Ledger {
  var state = Ledger.empty()
  state.bring_in(rows)
  state
}

fn Ledger.addresses_after(edit self, rows: [Text]) -> Text {
  @publish(samples.entries(rows)).pages.keys().join(" ")
}

test "no other picture gets an imported address, with or without its last slash" {
  slash = each("", "/")
  target = each("b", "f", "/sea/", "/sky/", "gone")
  var state = with_imports("/sea/dawn{slash},{target} /sea/dawn-2{slash},{target}")
  expect state.addresses_after(["Sea,dawn,a", "Sea,dusk,b"]) == "/sea/dawn-3/ /sea/dusk/"
}

test "a photograph gets the address or the number that was imported for it" {
  slash = each("", "/")
  var state = with_imports("/sea/dawn{slash},b /sea/dawn-7{slash},a")
  for _ in 0..2 {
    expect state.addresses_after(["Sea,dawn,a", "Sea,dawn,c", "Sea,dawn,b"])
      == "/sea/dawn-7/ /sea/dawn-2/ /sea/dawn/"
  }
}

test "a photograph keeps its number when another is imported for it" {
  var state = with_imports("/sea/dawn-7/,f")
  rows: List<Text> = ["Sea,dawn,a", "Sea,dawn,b"]
  expect state.addresses_after(rows) == "/sea/dawn/ /sea/dawn-2/"
  state.bring_in("/sea/dawn-7/,b")
  expect state.addresses_after(rows) == "/sea/dawn/ /sea/dawn-2/"
}

test "a numbered picture gets its plain address once that's mended to be its own" {
  var state = with_imports("/sea/dawn/,f")
  expect state.addresses_after(["Sea,dawn,a"]) == "/sea/dawn-2/"
  state.bring_in("/sea/dawn/,a")
  expect state.rules_after(samples.entries(["Sea,dawn,a"])) == "/sea/dawn-2/,301,/sea/dawn/"
}

test "an address that was imported for a new export goes to the same photograph" {
  var state = Ledger.empty()
  expect state.addresses_after(["Sea,one,a,06:00:00"]) == "/sea/one/"
  state.bring_in("/sea/two/,f")
  expect state.addresses_after(["Sea,two,f,06:00:00,one"]) == "/sea/two/"
  expect state.owner_of("/sea/two") == state.owner_of("/sea/one/")
}

test "a gallery is refused only an address that was imported for a picture" {
  var state = Ledger.empty()
  _ = state.publish(samples.layout("Sea:a"))
  slash = each("", "/")
  state.bring_in("/sky{slash},{each("a", "f")} /hills{slash},/sea/ /coast{slash},gone")
  state.check_has_room_for(samples.layout("Hills:a Coast:a"))

  // The second row is uncertain, so its gallery would only get its address later.
  expect state.check_has_room_for(samples.entries([
    "Sea,a,a",
    each("Sky,b,b", "Sky,c,c,,a"),
  ])) fails sheet.Invalid {
    line: 3,
    reason: `the gallery "Sky" would be at /sky/, which was imported for a picture`,
  }
}

// Returns the rows of the redirect table that start with `start`, with spaces between them.
fn Ledger.rules_after(edit self, entries: [listing.Entry], start: Str = "/") -> Text {
  reports.redirects(@publish(entries)).lines().filter(row => row.starts_with(start)).join(" ")
}

test "an imported address has one row unless it's live, and one that's only reserved has none" {
  var state = with_imports("/sea/a/,a /sea/b,b /sea/,/sea/ /?p=7,gone")
  expect state.rules_after(samples.layout("Sea:ab")) == "/?p=7,410, /sea/b,301,/sea/b/"
  expect state.rules_after(samples.layout("Sky:a"))
    == "/?p=7,410, /sea/,503, /sea/a/,301,/sky/a/ /sea/b,410, /sea/b/,410,"
  expect state.rules_after(samples.layout("Sky:ab"), "/sea/,") == "/sea/,301,/sky/"
}

test "a photograph's imported address is held, withdrawn and brought back with it" {
  var state = with_imports("/old,a")
  expect state.rules_after([]) == "/old,410,"
  expect state.rules_after(samples.layout("Sea:a")) == "/old,301,/sea/a/"
  expect state.rules_after(samples.entries(["Sea,a,f"]), "/old") == "/old,503,"
  expect state.rules_after([], "/old") == "/old,410,"
  expect state.rules_after(samples.layout("Sky:a"), "/old") == "/old,301,/sky/a/"
}

test "it leads to the first page, unless it's directly under a gallery's address" {
  var state = with_imports("/sea/1.html,a /sea/x/1.html,a /set/1.html,a /set/,/sea/")
  expect state.rules_after(samples.layout("Best:a Sea:ab"))
    == "/sea/1.html,301,/sea/a/ /sea/x/1.html,301,/best/a/ /set/,301,/sea/ /set/1.html,301,/best/a/"
  expect state.rules_after(samples.layout("Best:a Coast:ab"), "/sea/1")
    == "/sea/1.html,301,/coast/a/"
}

test "questions and withdrawals use the addresses that publish gave" {
  var state = Ledger.empty()
  _ = state.publish(samples.layout("Sea:ab"))
  state.bring_in("/old/a/,a /old/b/,b")
  publication = state.publish(samples.entries(["Sea,a,f"]))
  expect reports.uncertain(publication).contains(`"/sea/a/"`)
  expect reports.summary(publication)
    == "withdrawn: /sea/b/\n0 picture pages, 0 redirects, 2 gone, 3 on hold, 1 question to settle"
}

test "a gallery's imported address shares its status and destination" {
  var state = with_imports("/old,/sea/")
  for (layout, rule) in [
    ("Sky:c", "410,"),
    ("Sea:ab", "301,/sea/"),
    ("Up:a Down:b", "503,"),
    ("Coast:ab", "301,/coast/"),
    ("Sky:c", "410,"),
  ] {
    expect state.rules_after(samples.layout(layout), "/old") == "/old,{rule}"
  }
}

test "a waiting address is held while its target is uncertain, and then follows the answer" {
  var state = with_imports("/old/1,f /old/2,/sky/")
  _ = state.publish(samples.layout("Sea:a"))
  uncertain = samples.entries(["Sky,a,f"])
  expect state.rules_after(uncertain, "/old") == "/old/1,503, /old/2,503,"
  expect state.rules_after(samples.layout("Sea:a"), "/old") == "/old/1,410, /old/2,410,"
  _ = state.publish(uncertain)
  (answer, rule) = each(("/sea/a/", "301,/sea/a/"), ("new", "410,"))
  settle.answer(edit state, ["f={answer}"])
  expect state.rules_after(uncertain, "/old") == "/old/1,301,/sky/a/ /old/2,301,/sky/"
  expect state.rules_after(samples.layout("Sea:a"), "/old/1") == "/old/1,{rule}"
}

test "a gallery that takes an imported address owns it, with and without its last slash" {
  target = each("/sea/", "/hills/", "gone")
  var state = with_imports("/sky,{target} /sky/,{target}")
  expect state.rules_after(samples.layout("Sea:a Sky:b")) == "/sky,301,/sky/"
  expect state.rules_after(samples.layout("Sea:a Day:b"), "/sky")
    == "/sky,301,/day/ /sky/,301,/day/ /sky/b/,301,/day/b/"
  expect state.bring_in("/sky,{target}") fails sheet.Invalid { line: 2, .. }
}
