import ./ledger { Ledger }
import ./samples

// Publishes each listing in turn, and says what became of the last one's picture f.
fn verdict(listings: [List<Str>]) -> Text {
  var state = Ledger.empty()
  for rows in listings { _ = state.publish(samples.entries(rows)) }

  id = state.catalog.pictures[samples.checksum("f")]
  for word in ["a", "b"] {
    if state.catalog.pictures.get(samples.checksum(word)) == id { return "is {word}" }
  }

  "is new"
}

test "a new export is recognized by its capture details and its name" {
  expect verdict([["Sea,dawn.tif,a,06:00:00"], ["Sky,out/DAWN.jpg,f,06:00:00"]]) == "is a"
  expect verdict([["Sea,dawn,a,06:00:00"], [], ["Sea,dawn,f,06:00:00"]]) == "is a"
}

test "a former name counts, whether the listing gives it or the ledger remembers it" {
  expect verdict([["Sea,dawn,a,06:00:00"], ["Sea,sunrise,f,06:00:00,dawn.jpg"]]) == "is a"
  expect verdict([["Sea,dawn,a,06:00:00"], ["Sea,other,a"], ["Sea,dawn,f,06:00:00"]]) == "is a"
  expect verdict([["Sea,dawn,a,06:00:00,IMG_1"], ["Sea,sunrise,f,06:00:00,IMG_1"]]) == "is a"
}

test "the frames of a burst are told apart by fractions of a second" {
  expect verdict([
    ["Sea,wave,a,06:00:00.1", "Sky,wave,b,06:00:00.4"],
    ["Sea,wave,f,06:00:00.40", "Sky,wave,e,06:00:00.10"],
  ]) == "is b"
}
