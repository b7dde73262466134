import ../ledger_helpers { as_saved, ledger_after, reloaded }
import ../samples

// The picture a has moved from Sea to Coast, and b has been withdrawn.
fn portfolio() -> Ledger { ledger_after(["Sea:ab", "Coast:a"]) }

fn refusal(take state: Ledger, rows: Str) -> Text {
  before = as_saved(state)
  _ = record(edit state, samples.import_rows(rows)) catch e {
    expect as_saved(state) == before
    return "{e.line}: {e.reason}"
  }

  "accepted"
}

test "the file is read as a listing is" {
  expect parse("\u{feff}Target;Hits;Address\r\n;;\r\n gone ;5; http://example.com/%C3%A9,1 \r\n")
    == [Row { line: 3, address: "/é,1", target: "gone" }]
  expect parse("address,target\n/a;b;c|d,gone\n/e;f;g|h,gone\n").size == 2
  expect parse("address\n") fails Invalid { line: 1, reason: "there's no column named target" }
  expect parse("address,target\n/a,gone\n{each("/,gone", ",gone", "/b,", "/b")}") fails Invalid {
    line: 3,
    ..,
  }
}

test "a target is a checksum, a published photograph's address, a gallery's or gone" {
  (written, target) = each(
    ("A000000000000000", Target.photo(0)),
    ("c", Target.picture(samples.checksum("c"))),
    ("/sea/b/", Target.photo(1)),
    ("https://example.com/coast/a/", Target.photo(0)),
    ("/sea/", Target.gallery("/sea/")),
    ("/%D1%8F-2/", Target.gallery("/я-2/")),
    ("gone", Target.gone),
  )

  var state = portfolio()
  _ = record(edit state, samples.import_rows("/old.html,{written}"))
  state = reloaded(state)
  expect state.owner_of("/old.html") == target
}

test "any other target is refused, even an imported address" {
  var state = portfolio()
  _ = record(edit state, samples.import_rows("/old/a/,a /a.html,a"))
  written = each("a000", "new", "/", "/sea", "/Sea/", "/sea/a", "/sea/c/", "/old/a/", "/a.html")
  expect refusal(state, "/x,gone /y,{written}").starts_with("3: the target has to be ")
}

test "any gallery can be named before it's published" (name: Text) {
  gallery = address.of_gallery(name)
  expect target_named(Ledger.empty(), gallery) == :gallery(gallery)
}

test "each address counts once, and is unchanged if the ledger had it for that target" {
  var state = portfolio()
  rows = samples.import_rows(
    "/z,c /x,a /z,c /x,/sea/a/ /x/,a /y,/sky/ /w,gone /sea/a/,a /sea/a,a /sea/,/sea/"
  )
  expect record(edit state, rows) == Outcome { waiting: ["/z", "/y"], imported: 6, unchanged: 2 }
  before = as_saved(state)
  expect record(edit state, rows) == Outcome { waiting: ["/z", "/y"], imported: 0, unchanged: 8 }
  expect as_saved(state) == before
}

test "a file can't give one address two targets, even if the first could be mended" {
  again = each("/x", "/x/", "/x//")
  expect refusal(portfolio(), "/x,{each("a", "c", "gone")} /y,gone {again},d")
    == "4: {again} has another target on line 2"
}

test "an address that's used or imported for something else is refused" {
  var state = portfolio()
  _ = record(edit state, samples.import_rows("/photo,a /album/,/sea/"))
  used = each("/coast/a", "/sea/a", "/sea/b", "/coast", "/sea", "/photo", "/album") + each("", "/")
  expect refusal(state, "/x,gone {used},{each("c", "/sky/", "gone")}")
    == "3: {used} is already used or imported for something else"
  expect refusal(state, each("/sea/,/coast/", "/photo,b", "/album/,/coast/")) != "accepted"
}

test "an address that's waiting or gone can be mended, with and without its last slash" {
  var state = portfolio()
  typo = each("c", "/sky/", "gone")
  _ = record(edit state, samples.import_rows("/x,{typo} /x/,{typo}"))
  rows = samples.import_rows(each("/x,a", "/x/,a", "/x,a /x/,a"))
  expect record(edit state, rows) == Outcome { waiting: [], imported: rows.size, unchanged: 0 }
  expect state.owner_of("/x") == :photo(0) and state.owner_of("/x/") == :photo(0)
}

test "an address can't be mended once its picture or gallery has been published" {
  var state = portfolio()
  _ = record(edit state, samples.import_rows("/x,{each("c", "/sky/")}"))
  for layout in ["Sky:c", ""] { _ = state.publish(samples.layout(layout)) }
  expect refusal(state, "/x,a") == "2: /x is already used or imported for something else"
}
