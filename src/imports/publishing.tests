// What a publication does with imported addresses.
import ../ledger { Ledger }
import ../ledger_helpers { ledger_after, live_after, rules_after }
import ../samples
import ../settle
import ../sheet
import ../summaries
import ../tables
import ./import_file

fn Ledger.bring_in(edit self, rows: Str) {
  _ = import_file.record(edit self, samples.import_rows(rows))
}

fn after_importing(rows: Str) -> Ledger {
  var state = Ledger.empty()
  state.bring_in(rows)
  state
}

test "no other picture gets an imported address, with or without its last slash" {
  slash = each("", "/")
  target = each("b", "f", "/sea/", "/sky/", "gone")
  var state = after_importing("/sea/dawn{slash},{target} /sea/dawn-2{slash},{target}")
  expect live_after(edit state, ["Sea,dawn,a", "Sea,dusk,b"]) == "/sea/dawn-3/ /sea/dusk/"
}

test "a photograph gets the address or the number that was imported for it" {
  slash = each("", "/")
  var state = after_importing("/sea/dawn{slash},b /sea/dawn-7{slash},a")
  for _ in 0..2 {
    expect live_after(edit state, ["Sea,dawn,a", "Sea,dawn,c", "Sea,dawn,b"])
      == "/sea/dawn-7/ /sea/dawn-2/ /sea/dawn/"
  }
}

test "a photograph keeps its number when another is imported for it" {
  var state = after_importing("/sea/dawn-7/,f")
  rows: List<Text> = ["Sea,dawn,a", "Sea,dawn,b"]
  expect live_after(edit state, rows) == "/sea/dawn/ /sea/dawn-2/"
  state.bring_in("/sea/dawn-7/,b")
  expect live_after(edit state, rows) == "/sea/dawn/ /sea/dawn-2/"
}

test "a numbered picture gets its plain address once that's mended to be its own" {
  var state = after_importing("/sea/dawn/,f")
  expect live_after(edit state, ["Sea,dawn,a"]) == "/sea/dawn-2/"
  state.bring_in("/sea/dawn/,a")
  expect rules_after(edit state, samples.entries(["Sea,dawn,a"])) == "/sea/dawn-2/,301,/sea/dawn/"
}

test "an address that was imported for a new export goes to the same photograph" {
  var state = Ledger.empty()
  expect live_after(edit state, ["Sea,one,a,06:00:00"]) == "/sea/one/"
  state.bring_in("/sea/two/,f")
  expect live_after(edit state, ["Sea,two,f,06:00:00,one"]) == "/sea/two/"
  expect state.owner_of("/sea/two") == state.owner_of("/sea/one/")
}

test "a gallery is refused only an address that was imported for a picture" {
  var state = ledger_after(["Sea:a"])
  slash = each("", "/")
  state.bring_in("/sky{slash},{each("a", "f")} /hills{slash},/sea/ /coast{slash},gone")
  state.check_has_room_for(samples.layout("Hills:a Coast:a"))

  // The second row is uncertain, so its gallery would only get its address later.
  expect state.check_has_room_for(samples.entries([
    "Sea,a,a",
    each("Sky,b,b", "Sky,c,c,,a"),
  ])) fails sheet.Invalid {
    line: 3,
    reason: `the gallery "Sky" would be at /sky/, which was imported for a picture`,
  }
}

test "an imported address has one row unless it's live, and one that's only reserved has none" {
  var state = after_importing("/sea/a/,a /sea/b,b /sea/,/sea/ /?p=7,gone")
  expect rules_after(edit state, samples.layout("Sea:ab")) == "/?p=7,410, /sea/b,301,/sea/b/"
  expect rules_after(edit state, samples.layout("Sky:a"))
    == "/?p=7,410, /sea/,503, /sea/a/,301,/sky/a/ /sea/b,410, /sea/b/,410,"
  expect rules_after(edit state, samples.layout("Sky:ab"), "/sea/,") == "/sea/,301,/sky/"
}

test "a photograph's imported address is held, withdrawn and brought back with it" {
  var state = after_importing("/old,a")
  expect rules_after(edit state, []) == "/old,410,"
  expect rules_after(edit state, samples.layout("Sea:a")) == "/old,301,/sea/a/"
  expect rules_after(edit state, samples.entries(["Sea,a,f"]), "/old") == "/old,503,"
  expect rules_after(edit state, [], "/old") == "/old,410,"
  expect rules_after(edit state, samples.layout("Sky:a"), "/old") == "/old,301,/sky/a/"
}

test "it leads to the first page, unless it's directly under a gallery's address" {
  var state = after_importing("/sea/1.html,a /sea/x/1.html,a /set/1.html,a /set/,/sea/")
  expect rules_after(edit state, samples.layout("Best:a Sea:ab"))
    == "/sea/1.html,301,/sea/a/ /sea/x/1.html,301,/best/a/ /set/,301,/sea/ /set/1.html,301,/best/a/"
  expect rules_after(edit state, samples.layout("Best:a Coast:ab"), "/sea/1")
    == "/sea/1.html,301,/coast/a/"
}

test "questions and withdrawals use the addresses that publish gave" {
  var state = ledger_after(["Sea:ab"])
  state.bring_in("/old/a/,a /old/b/,b")
  publication = state.publish(samples.entries(["Sea,a,f"]))
  expect tables.uncertain(publication).contains(`"/sea/a/"`)
  expect summaries.of_publication(publication)
    == "withdrawn: /sea/b/\n0 picture pages, 0 redirects, 2 gone, 3 on hold, 1 question to settle"
}

test "a gallery's imported address shares its status and destination" {
  var state = after_importing("/old,/sea/")
  for (layout, rule) in [
    ("Sky:c", "410,"),
    ("Sea:ab", "301,/sea/"),
    ("Up:a Down:b", "503,"),
    ("Coast:ab", "301,/coast/"),
    ("Sky:c", "410,"),
  ] {
    expect rules_after(edit state, samples.layout(layout), "/old") == "/old,{rule}"
  }
}

test "a waiting address is held while its target is uncertain, and then follows the answer" {
  var state = after_importing("/old/1,f /old/2,/sky/")
  _ = state.publish(samples.layout("Sea:a"))
  uncertain = samples.entries(["Sky,a,f"])
  expect rules_after(edit state, uncertain, "/old") == "/old/1,503, /old/2,503,"
  expect rules_after(edit state, samples.layout("Sea:a"), "/old") == "/old/1,410, /old/2,410,"
  _ = state.publish(uncertain)
  (answer, rule) = each(("/sea/a/", "301,/sea/a/"), ("new", "410,"))
  settle.answer(edit state, ["f={answer}"])
  expect rules_after(edit state, uncertain, "/old") == "/old/1,301,/sky/a/ /old/2,301,/sky/"
  expect rules_after(edit state, samples.layout("Sea:a"), "/old/1") == "/old/1,{rule}"
}

test "a gallery that takes an imported address owns it, with and without its last slash" {
  target = each("/sea/", "/hills/", "gone")
  var state = after_importing("/sky,{target} /sky/,{target}")
  expect rules_after(edit state, samples.layout("Sea:a Sky:b")) == "/sky,301,/sky/"
  expect rules_after(edit state, samples.layout("Sea:a Day:b"), "/sky")
    == "/sky,301,/day/ /sky/,301,/day/ /sky/b/,301,/day/b/"
  expect state.bring_in("/sky,{target}") fails sheet.Invalid { line: 2, .. }
}
