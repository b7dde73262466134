test "a name becomes its words in lower case" {
  expect of_gallery("  Anna's Wedding, 2019! ") == "/annas-wedding-2019/"
  expect of_gallery("Travel/../Iceland") == "/travel-iceland/"
  expect of_gallery("★") == "/gallery/"
}

test "Latin letters lose their accents, and other scripts are kept" {
  expect of_gallery("Été à Þórsmörk") == "/ete-a-thorsmork/"
  expect of_gallery("E\u{301}te\u{301}") == "/ete/"
  expect of_gallery("Straße in Łódź") == "/strasse-in-lodz/"
  expect of_gallery("Ærø Œuvre Viðey Đakovo Işık") == "/aero-oeuvre-videy-dakovo-isik/"
  expect of_gallery("Зимний Байкал") == "/зимний-байкал/"
  expect of_gallery("東京 ガイド") == "/東京-ガイド/"
}

test "a picture is named by its title, or else by its file" {
  expect of_picture("/sea/", "Low Tide", "a.jpg") == "/sea/low-tide/"
  expect of_picture("/sea/", "", "exports/IMG_0042.JPG") == "/sea/img-0042/"
  expect of_picture("/sea/", "?", "!.jpg") == "/sea/photo/"
}

test "only a real extension is dropped from a file's name" {
  expect file_stem(`C:\photos\dune.v2.tiff`) == "dune.v2"
  expect file_stem("dune.2019") == "dune.2019"
  expect file_stem("St. Ives") == "St. Ives"
}

test "a long name is cut between words" {
  expect of_gallery("abcdefgh ".repeat(40)) == "/{"abcdefgh-".repeat(12)}abcdefgh/"
  expect of_gallery("я".repeat(200)) == "/{"я".repeat(60)}/"
}

test "no name can add a folder, or anything that needs quoting" (name: Text) {
  address = of_gallery(name)
  inner = address[1..address.size - 1]
  expect not inner.is_empty()
  expect inner.bytes.all(byte => byte is 'a'..='z' | '0'..='9' | '-' or byte >= 128)
}
