// The gallery listing: a CSV with a row for each picture in each gallery.
import csv
import unicode
import ./address { Address }
import ./capture { Capture }
import ./sheet { Invalid, cell, required_cell }

// Hex digits in lower case. With fewer than 64 bits, two pictures could share one by chance.
pub type Checksum = Text where it.size >= 16 and it.bytes.all(byte => byte is '0'..='9' | 'a'..='f')

pub data Entry {
  line: Int,
  gallery: Text,
  gallery_address: Address,
  file: Text,
  title: Text,
  former_name: Text,
  checksum: Checksum,
  capture: Capture?,
}

pub spec fn have_gallery_addresses(entries: [Entry]) -> Bool {
  every entry in entries {
    address.is_gallery(entry.gallery_address) and address.has_one_last_slash(entry.gallery_address)
  }
}

pub fn parse(text: Str) -> List<Entry> {
  claim if succeeds { have_gallery_addresses(result) }

  entries = sheet.read(text, ["gallery", "file", "checksum"], read_entry)
  check_galleries(entries)
  check_checksums(entries)
  entries
}

fn read_entry(row: csv.Reader) -> Entry {
  line = row.line
  gallery = required_cell(row, "gallery")
  file = required_cell(row, "file")
  checksum = Checksum.of(required_cell(row, "checksum").lower_ascii())
    else fail Invalid { line, reason: "the checksum has to be at least 16 hex digits" }
  details = capture.parse(cell(row, "taken"), cell(row, "camera")) catch _ {
    fail Invalid { line, reason: "taken has to be blank, or a time like 2019-06-01 14:03:22" }
  }

  Entry {
    line,
    gallery,
    gallery_address: address.of_gallery(gallery),
    file,
    title: cell(row, "title"),
    former_name: cell(row, "former_name"),
    checksum,
    capture: details,
  }
}

// A gallery is known by its address, so two that share one would silently become one.
fn check_galleries(entries: [Entry]) {
  var first_entries = Map<Address, Size>()
  for at, entry in entries {
    first = entries[first_entries.get_or_insert(entry.gallery_address, at)]
    if first.gallery != entry.gallery and unicode.nfc(first.gallery) != unicode.nfc(entry.gallery) {
      fail Invalid {
        line: entry.line,
        reason: "the galleries \"{entry.gallery}\" and \"{first.gallery}\" (line {first.line}) "
          + "would both be at {entry.gallery_address}",
      }
    }
  }
}

// One file can't have been taken twice, so that's a checksum in the wrong row.
fn check_checksums(entries: [Entry]) {
  // A row may leave out the fraction or the camera, so it isn't enough to agree with the first.
  var first_lines = Map<Checksum, Map<Capture, Int>>()
  for entry in entries {
    details = entry.capture else continue
    edit lines = first_lines.get_or_insert(entry.checksum, Map())
    for earlier, line in lines {
      if not earlier.agrees_with(details) {
        fail Invalid {
          line: entry.line,
          reason: "line {line} has the same checksum, but other capture details",
        }
      }
    }

    _ = lines.get_or_insert(details, entry.line)
  }
}
