// Listings for tests, in which a short word such as a1 stands for a checksum.
import ./importing
import ./listing { Checksum, Entry }

pub fn checksum(word: Str) -> Checksum { word.pad_end(16, '0') }

// Each row is gallery,file,checksum, and then any of taken (a time of day) and former_name.
pub fn listing_text(rows: [Str]) -> Text {
  var text = "gallery,file,checksum,taken,former_name\n"
  for row in rows {
    cells = row.split(',').list()
    time = cells.get(3) else ""
    taken = if time.is_empty() { "" } else { "2019-06-01 {time}" }
    text.add("{cells[0]},{cells[1]},{checksum(cells[2])},{taken},{cells.get(4) else ""}\n")
  }

  text
}

pub fn entries(rows: [Str]) -> List<Entry> { listing.parse(listing_text(rows)) }

// The same, but each row begins gallery,file,title,checksum.
pub fn titled(rows: [Str]) -> List<Entry> {
  rows.map(row => {
    var cells = row.split(',').list()
    title = cells.remove(2)
    Entry { ..entries([cells.join(",")])[0], title }
  })
}

// In a layout such as "Sea:abc Best:a", each letter or digit after a gallery's name is a picture.
pub fn layout_text(text: Str) -> Text {
  var rows = List<Text>()
  for part in text.words() {
    (gallery, some(pictures)) = part.cut(':') else panic("a gallery needs a colon")
    for picture in pictures.chars { rows.push("{gallery},{picture},{picture}") }
  }

  listing_text(rows.map(row => row[..]))
}

pub fn layout(text: Str) -> List<Entry> { listing.parse(layout_text(text)) }

// The rows of an import file have spaces between them, as in "/old.html,/sea/ /?p=7,gone".
pub fn import_text(rows: Str) -> Text { "address,target\n{rows.replace(" ", "\n")}\n" }

pub fn import_rows(rows: Str) -> List<importing.Row> { importing.parse(import_text(rows)) }
