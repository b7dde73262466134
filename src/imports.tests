// What a publication does with imported addresses.
import ./importing
import ./ledger { Ledger }
import ./samples
import ./sheet

const a = "a000000000000000"
const b = "b000000000000000"
const f = "f000000000000000"

fn Ledger.bring_in(edit self, rows: Str) {
  _ = importing.record(edit self, samples.import_rows(rows))
}

fn with_imports(rows: Str) -> Ledger {
  var state = Ledger.empty()
  state.bring_in(rows)
  state
}

fn Ledger.addresses_after(edit self, rows: [Str]) -> Text {
  @publish(samples.entries(rows)).pages.keys().join(" ")
}

test "no other picture gets an imported address, with or without its last slash" {
  slash = each("", "/")
  target = each(b, f, "/sea/", "/sky/", "gone")
  var state = with_imports("/sea/dawn{slash},{target} /sea/dawn-2{slash},{target}")
  expect state.addresses_after(["Sea,dawn,a", "Sea,dusk,b"]) == "/sea/dawn-3/ /sea/dusk/"
}

test "a photograph gets the address or the number that was imported for it" {
  slash = each("", "/")
  var state = with_imports("/sea/dawn{slash},{b} /sea/dawn-7{slash},{a}")
  for _ in 0..2 {
    expect state.addresses_after(["Sea,dawn,a", "Sea,dawn,c", "Sea,dawn,b"])
      == "/sea/dawn-7/ /sea/dawn-2/ /sea/dawn/"
  }
}

test "a photograph keeps its number when another is imported for it" {
  var state = with_imports("/sea/dawn-7/,{f}")
  rows = ["Sea,dawn,a", "Sea,dawn,b"]
  expect state.addresses_after(rows) == "/sea/dawn/ /sea/dawn-2/"
  state.bring_in("/sea/dawn-7/,{b}")
  expect state.addresses_after(rows) == "/sea/dawn/ /sea/dawn-2/"
}

test "an address that was imported for a new export goes to the same photograph" {
  var state = Ledger.empty()
  expect state.addresses_after(["Sea,one,a,06:00:00"]) == "/sea/one/"
  state.bring_in("/sea/two/,{f}")
  expect state.addresses_after(["Sea,two,f,06:00:00,one"]) == "/sea/two/"
  expect state.owner_of("/sea/two") == state.owner_of("/sea/one/")
}

test "a gallery is refused only an address that was imported for a picture" {
  var state = Ledger.empty()
  _ = state.publish(samples.layout("Sea:a"))
  slash = each("", "/")
  state.bring_in("/sky{slash},{each(a, f)} /hills{slash},/sea/ /coast{slash},gone")
  state.check_has_room_for(samples.layout("Hills:a Coast:a"))

  // The second row is uncertain, so its gallery would only get its address later.
  expect state.check_has_room_for(samples.entries([
    "Sea,a,a",
    each("Sky,b,b", "Sky,c,c,,a"),
  ])) fails sheet.Invalid {
    line: 3,
    reason: `the gallery "Sky" would be at /sky/, which was imported for a picture`,
  }
}
