// The gallery listing: a CSV with a row for each picture in each gallery.
import csv
import unicode
import ./address { Address }
import ./capture { Capture }

// Hex digits in lower case. With fewer than 64 bits, two pictures could share one by chance.
pub type Checksum = Text where it.size >= 16 and it.bytes.all(byte => byte is '0'..='9' | 'a'..='f')

pub data Entry {
  line: Int,
  gallery: Text,
  gallery_address: Address,
  file: Text,
  title: Text,
  former_name: Text,
  checksum: Checksum,
  capture: Capture?,
}

pub data Invalid { line: Int, reason: Text }

pub spec fn have_gallery_addresses(entries: [Entry]) -> Bool {
  every entry in entries { address.is_gallery(entry.gallery_address) }
}

pub fn parse(text: Str) -> List<Entry> {
  claim if succeeds { have_gallery_addresses(result) }

  entries = read_rows(text) catch csv.ParseError(e) {
    fail Invalid { line: e.line, reason: "{e.kind.message()}" }
  }

  check_galleries(entries)
  check_checksums(entries)
  entries
}

fn read_rows(text: Str) -> List<Entry> {
  var reader = csv.named_reader(text, csv.guess_separator(text))
  reader.rename_columns(name => name.trim().lower_ascii().replace(" ", "_"))
  for column in ["gallery", "file", "checksum"] {
    if not reader.names.has(column) {
      fail Invalid { line: 1, reason: "there's no column named {column}" }
    }
  }

  var entries = List<Entry>()
  while reader.next() {
    // Spreadsheets write an empty row as a line of separators.
    if reader.row.any(value => not value.is_blank()) { entries.push(read_entry(reader)) }
  }

  entries
}

fn read_entry(row: csv.Reader) -> Entry {
  line = row.line
  gallery = required_cell(row, "gallery")
  file = required_cell(row, "file")
  checksum = Checksum.of(required_cell(row, "checksum").lower_ascii())
    else fail Invalid { line, reason: "the checksum has to be at least 16 hex digits" }
  details = capture.parse(cell(row, "taken"), cell(row, "camera")) catch _ {
    fail Invalid { line, reason: "taken has to be blank, or a time like 2019-06-01 14:03:22" }
  }

  Entry {
    line,
    gallery,
    gallery_address: address.of_gallery(gallery),
    file,
    title: cell(row, "title"),
    former_name: cell(row, "former_name"),
    checksum,
    capture: details,
  }
}

// An optional column that's left out counts as blank.
fn cell(row: csv.Reader, column: Str) -> Str { unicode.trim(row.get(column) else "") }

fn required_cell(row: csv.Reader, column: Str) -> Str {
  text = cell(row, column)
  if text.is_empty() {
    fail Invalid { line: row.line, reason: "the {column} is blank" }
  }

  text
}

// A gallery is known by its address, so two that share one would silently become one.
fn check_galleries(entries: [Entry]) {
  var first_entries = Map<Address, Size>()
  for at, entry in entries {
    first = entries[first_entries.get_or_insert(entry.gallery_address, at)]
    if first.gallery != entry.gallery and unicode.nfc(first.gallery) != unicode.nfc(entry.gallery) {
      fail Invalid {
        line: entry.line,
        reason: "the galleries \"{entry.gallery}\" and \"{first.gallery}\" (line {first.line}) "
          + "would both be at {entry.gallery_address}",
      }
    }
  }
}

// One file can't have been taken twice, so that's a checksum in the wrong row.
fn check_checksums(entries: [Entry]) {
  // A row may leave out the fraction or the camera, so it isn't enough to agree with the first.
  var first_lines = Map<Checksum, Map<Capture, Int>>()
  for entry in entries {
    details = entry.capture else continue
    edit lines = first_lines.get_or_insert(entry.checksum, Map())
    for earlier, line in lines {
      if not earlier.agrees_with(details) {
        fail Invalid {
          line: entry.line,
          reason: "line {line} has the same checksum, but other capture details",
        }
      }
    }

    _ = lines.get_or_insert(details, entry.line)
  }
}
