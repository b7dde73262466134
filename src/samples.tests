// The one shorthand that tests write listings and import files in.
import ./imports/import_file
import ./listing { Checksum, Entry }

// A short word such as a1 stands for a checksum.
pub fn checksum(word: Str) -> Checksum { word.pad_end(16, '0') }

// Each row is gallery,file,checksum, and then any of taken, former_name and camera. A file may have
// a title, as in "1.jpg as Rock". A time with no date is on 2019-06-01.
pub fn listing_text(rows: [Text]) -> Text {
  var text = "gallery,file,title,checksum,taken,former_name,camera\n"
  for row in rows {
    cells = row.split(',').list()
    (file, title) = cells[1].cut_text(" as ")
    time = cells.get(3) else ""
    taken = if time.is_empty() or time.has(' ') { Text(time) } else { "2019-06-01 {time}" }
    text.add("{cells[0]},{file},{title else ""},{checksum(cells[2])},{taken},")
    text.add("{cells.get(4) else ""},{cells.get(5) else ""}\n")
  }

  text
}

pub fn entries(rows: [Text]) -> List<Entry> { listing.parse(listing_text(rows)) }

// In a layout such as "Sea:abc Best:a", each letter or digit after a gallery's name is a row, and
// is both its file and its checksum.
pub fn layout_rows(text: Str) -> List<Text> {
  var rows = List<Text>()
  for part in text.words() {
    (gallery, some(pictures)) = part.cut(':') else panic("a gallery needs a colon")
    for picture in pictures.chars { rows.push("{gallery},{picture},{picture}") }
  }

  rows
}

pub fn layout(text: Str) -> List<Entry> { entries(layout_rows(text)) }

// The rows of an import file have spaces between them, as in "/old.html,/sea/ /?p=7,gone". A target
// of one or two hex digits stands for a checksum.
pub fn import_text(rows: Str) -> Text {
  var text = "address,target\n"
  for row in rows.words() {
    (used, some(target)) = row.cut_last(',') else panic("a row needs a comma")
    is_word = target.size <= 2 and target.parse_digits(16) is not none
    text.add("{used},{if is_word { Text(checksum(target)) } else { Text(target) }}\n")
  }

  text
}

pub fn import_rows(rows: Str) -> List<import_file.Row> { import_file.parse(import_text(rows)) }
