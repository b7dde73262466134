import ./ledger_helpers { live_after, rules_after }
import ./samples
import ./tables

test "pictures with one name are numbered, and keep their numbers" {
  var ledger = Ledger.empty()
  expect live_after(edit ledger, ["Sea,dawn,a", "Sea,dawn,b", "Sea,dawn,c"])
    == "/sea/dawn/ /sea/dawn-2/ /sea/dawn-3/"
  expect live_after(edit ledger, ["Sea,dawn,c", "Sea,dawn,a"]) == "/sea/dawn-3/ /sea/dawn/"
}

test "a withdrawn photograph's address isn't reused, until that photograph returns" {
  var ledger = Ledger.empty()
  expect live_after(edit ledger, ["Sea,dawn,a,06:00:00"]) == "/sea/dawn/"
  expect live_after(edit ledger, []) == ""
  expect live_after(edit ledger, ["Sea,dawn,b,07:00:00"]) == "/sea/dawn-2/"
  expect live_after(edit ledger, ["Sea,dawn,b", "Sea,dawn,a"]) == "/sea/dawn-2/ /sea/dawn/"
}

test "photographs that swap names don't swap addresses" {
  var ledger = Ledger.empty()
  expect live_after(edit ledger, ["Sea,one,a", "Sea,two,b"]) == "/sea/one/ /sea/two/"
  expect live_after(edit ledger, ["Sea,two,a", "Sea,one,b"]) == "/sea/two-2/ /sea/one-2/"
}

test "a name that ends in a number doesn't collide with a numbered address" {
  var ledger = Ledger.empty()
  rows: List<Text> = ["Sea,dawn,a", "Sea,dawn,b", "Sea,dawn 2,c", "Sea,dawn 3,d", "Sea,dawn,e"]
  for _ in 0..2 {
    expect live_after(edit ledger, rows)
      == "/sea/dawn/ /sea/dawn-2/ /sea/dawn-2-2/ /sea/dawn-3/ /sea/dawn-4/"
  }
}

test "a picture that's listed several times has a page for each" {
  var ledger = Ledger.empty()
  for _ in 0..2 {
    expect live_after(edit ledger, ["Sea,dawn,a", "Best,dawn,a", "Best,dawn,a"])
      == "/sea/dawn/ /best/dawn/ /best/dawn-2/"
  }
}

test "every earlier address leads straight to the latest, even after a name comes back" {
  var ledger = Ledger.empty()
  expect rules_after(edit ledger, samples.entries(["Sea,one,a"])) == ""
  expect rules_after(edit ledger, samples.entries(["Sea,two,a"])) == "/sea/one/,301,/sea/two/"
  expect rules_after(edit ledger, samples.entries(["Sea,three,a"]))
    == "/sea/one/,301,/sea/three/ /sea/two/,301,/sea/three/"
  expect rules_after(edit ledger, samples.entries(["Sea,one,a"]))
    == "/sea/three/,301,/sea/one/ /sea/two/,301,/sea/one/"
}

test "all of a withdrawn photograph's addresses are gone, until it returns" {
  var ledger = Ledger.empty()
  _ = rules_after(edit ledger, samples.entries(["Sea,one,a", "Sea,other,b"]))
  _ = rules_after(edit ledger, samples.entries(["Sea,two,a", "Sea,other,b"]))
  expect rules_after(edit ledger, samples.entries(["Sea,other,b"]))
    == "/sea/one/,410, /sea/two/,410,"
  expect rules_after(edit ledger, samples.entries(["Sea,two,a", "Sea,other,b"]))
    == "/sea/one/,301,/sea/two/"
}

test "a photograph is called by its live address, even if it had a newer one" {
  var ledger = Ledger.empty()
  _ = live_after(edit ledger, ["Sea,one,a"])
  _ = live_after(edit ledger, ["Sea,two,a"])
  expect ledger.publish(samples.entries(["Sea,one,a"])).photo_addresses[0] == "/sea/one/"
}

test "a link stays in its own gallery if the photograph is still there" {
  var ledger = Ledger.empty()
  _ = rules_after(edit ledger, samples.entries(["Best,one,a", "Sea,one,a"]))
  expect rules_after(edit ledger, samples.entries(["Best,two,a", "Sea,two,a"]))
    == "/best/one/,301,/best/two/ /sea/one/,301,/sea/two/"
}

test "the last questions are remembered under each gallery that listed their pictures" {
  var ledger = Ledger.empty()
  _ = live_after(edit ledger, ["Sea,one,a,06:00:00", "Sea,two,b,07:00:00"])

  // Each has one photograph's name, and the other's capture details, which count for more.
  _ = live_after(edit ledger, [
    "Sea,one,c,07:00:00", "Sea,two,d,06:00:00", "Best,two,d", "Sky,three,e",
  ])
  c = samples.checksum("c")
  d = samples.checksum("d")
  expect ledger.last_questions.asked()?.keys() == ["/sea/", "/best/"]
  expect ledger.last_questions.asked()?.get("/sea/")
    == Map.of_pairs([(c, PhotoId(1)), (d, PhotoId(0))])
  expect ledger.last_questions.asked()?.get("/best/") == Map.of_pairs([(d, PhotoId(0))])

  _ = live_after(edit ledger, ["Coast,one,c,07:00:00"])
  expect ledger.last_questions.asked()?.keys() == ["/coast/"]
}

fn addresses_read_back(publication: Publication) -> Set<Address> {
  mentions = tables.addresses_in(tables.addresses(publication), tables.redirects(publication))
  Set.of(mentions.map(mention => mention.address))
}

test "the tables' addresses read back, whatever the names" (
  gallery: Text,
  file: Text,
  title: Text,
) {
  var ledger = Ledger.empty()
  plain = samples.entries(["Sea,one,a"])
  _ = ledger.publish(plain)
  named = Entry { ..plain[0], gallery, gallery_address: address.of_gallery(gallery), file, title }
  publication = ledger.publish([named])
  expect addresses_read_back(publication)
    == Set.of(ledger.addresses.owners.keys() + ledger.galleries.keys())
}

test "an imported address reads back, whatever its form" (text: Text) {
  imported = address.of_link("/{text}{each("", `,"/`)}") else return
  var ledger = Ledger.empty()
  ledger.imports.add(imported, :gone)
  expect addresses_read_back(ledger.publish([])) == Set.of([imported])
}
