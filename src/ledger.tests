import ./samples

fn Ledger.live_after(edit self, rows: [Str]) -> Text {
  @publish(samples.entries(rows)).pages.keys().join(" ")
}

test "pictures with one name are numbered, and keep their numbers" {
  var ledger = Ledger.empty()
  expect ledger.live_after(["Sea,dawn,a", "Sea,dawn,b", "Sea,dawn,c"])
    == "/sea/dawn/ /sea/dawn-2/ /sea/dawn-3/"
  expect ledger.live_after(["Sea,dawn,c", "Sea,dawn,a"]) == "/sea/dawn-3/ /sea/dawn/"
}

test "a withdrawn photograph's address isn't reused, until that photograph returns" {
  var ledger = Ledger.empty()
  expect ledger.live_after(["Sea,dawn,a,06:00:00"]) == "/sea/dawn/"
  expect ledger.live_after([]) == ""
  expect ledger.live_after(["Sea,dawn,b,07:00:00"]) == "/sea/dawn-2/"
  expect ledger.live_after(["Sea,dawn,b", "Sea,dawn,a"]) == "/sea/dawn-2/ /sea/dawn/"
}

test "photographs that swap names don't swap addresses" {
  var ledger = Ledger.empty()
  expect ledger.live_after(["Sea,one,a", "Sea,two,b"]) == "/sea/one/ /sea/two/"
  expect ledger.live_after(["Sea,two,a", "Sea,one,b"]) == "/sea/two-2/ /sea/one-2/"
}

test "a name that ends in a number doesn't collide with a numbered address" {
  var ledger = Ledger.empty()
  rows = ["Sea,dawn,a", "Sea,dawn,b", "Sea,dawn 2,c", "Sea,dawn 3,d", "Sea,dawn,e"]
  for _ in 0..2 {
    expect ledger.live_after(rows)
      == "/sea/dawn/ /sea/dawn-2/ /sea/dawn-2-2/ /sea/dawn-3/ /sea/dawn-4/"
  }
}

test "a picture that's listed several times has a page for each" {
  var ledger = Ledger.empty()
  for _ in 0..2 {
    expect ledger.live_after(["Sea,dawn,a", "Best,dawn,a", "Best,dawn,a"])
      == "/sea/dawn/ /best/dawn/ /best/dawn-2/"
  }
}
