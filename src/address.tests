test "a name becomes its words in lower case" {
  expect of_gallery("  Anna's Wedding, 2019! ") == "/annas-wedding-2019/"
  expect of_gallery("Travel/../Iceland") == "/travel-iceland/"
  expect of_gallery("★") == "/gallery/"
}

test "Latin letters lose their accents, and other scripts are kept" {
  expect of_gallery("Été à Þórsmörk") == "/ete-a-thorsmork/"
  expect of_gallery("E\u{301}te\u{301}") == "/ete/"
  expect of_gallery("Straße in Łódź") == "/strasse-in-lodz/"
  expect of_gallery("Ærø Œuvre Viðey Đakovo Işık") == "/aero-oeuvre-videy-dakovo-isik/"
  expect of_gallery("Зимний Байкал") == "/зимний-байкал/"
  expect of_gallery("東京 ガイド") == "/東京-ガイド/"
}

test "a picture is named by its title, or else by its file" {
  expect of_picture("/sea/", "Low Tide", "a.jpg") == "/sea/low-tide/"
  expect of_picture("/sea/", "", "exports/IMG_0042.JPG") == "/sea/img-0042/"
  expect of_picture("/sea/", "?", "!.jpg") == "/sea/photo/"
}

test "only a real extension is dropped from a file's name" {
  expect file_stem(`C:\photos\dune.v2.tiff`) == "dune.v2"
  expect file_stem("dune.2019") == "dune.2019"
  expect file_stem("St. Ives") == "St. Ives"
}

test "a long name is cut between words" {
  expect of_gallery("abcdefgh ".repeat(40)) == "/{"abcdefgh-".repeat(12)}abcdefgh/"
  expect of_gallery("я".repeat(200)) == "/{"я".repeat(60)}/"
}

test "no name can add a folder, or anything that needs quoting" (name: Text) {
  address = of_gallery(name)
  inner = address[1..address.size - 1]
  expect not inner.is_empty()
  expect inner.bytes.all(byte => byte is 'a'..='z' | '0'..='9' | '-' or byte >= 128)
}

test "a link loses its host, and is otherwise kept as written" {
  path = each("/Photos/42.html", "/?p=7", "/a//b/", "/go?to=http://b/c", "/e\u{301}", `/a,"b";c+d`)
  host = each("", "http://example.com", "HTTPS://me@Example.com:8080")
  expect of_link("{host}{path}") == path
}

test "only the UTF-8 escapes of non-ASCII characters are decoded" {
  expect of_link("/%C3%A9t%c3%a9%20%E6%9D%B1%F0%9F%93%B7") == "/été%20東📷"
  expect of_link("/%C3%C3%A9%A9%") == "/%C3é%A9%"
  kept = each("/%41%2F%23%0A", "/%E9t%E9", "/%25C3%25A9", "/%C3é", "/%é", "/%C0%AF", "/%ED%A0%80")
  expect of_link(kept) == kept
}

test "a link needs a path, with no fragment, space or control character" {
  expect of_link(each("", "/", "a/b", "?p=7", "example.com/a", "ftp://example.com/a")) is none
  expect of_link("https://example.com{each("", "/", "?to=/a", "#/a", " http://b/c")}") is none
  expect of_link("/a{each("#", " ", "\t", "\u{7f}", "\u{a0}", "%C2%A0", "%C2%85", "%C2%9B")}b")
    is none
}

test "a link has the same address when it's escaped, or read again" (text: Text) {
  link = "/{text.replace("%", "")}"
  escaped = link.percent_encode(keep: ascii_set_where(_ => true))
  expect of_link(escaped) == of_link(link)
  if of_link("/{text}") is some(path) { expect of_link(path) == path }
}
