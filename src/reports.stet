// The files that a publication hands to the site and to the photographer.
import csv
import ./ledger { Publication }

// Where the site should put each row of the listing.
pub fn addresses(publication: Publication) -> Text {
  var table = csv.Writer.for_programs(',', line_ending: :lf)
  table.write_row(["address", "gallery_address", "gallery", "file", "title", "checksum"])
  for address, page in publication.pages {
    entry = page.entry
    table.write_row([
      address,
      entry.gallery_address,
      entry.gallery,
      entry.file,
      entry.title,
      entry.checksum,
    ])
  }

  table.take_text()
}

// Sorted by address, so that one publication's table can be compared with the last.
pub fn redirects(publication: Publication) -> Text {
  var table = csv.Writer.for_programs(',', line_ending: :lf)
  table.write_row(["from", "status", "to"])
  var rules = publication.gallery_rules.entry_list() + publication.photo_rules.entry_list()
  rules.sort_by(rule => rule.key[..])
  for rule in rules {
    match rule.value {
      :moved(target) => table.write_row([rule.key, "301", target])
      :gone => table.write_row([rule.key, "410", ""])
      :on_hold => table.write_row([rule.key, "503", ""])
    }
  }

  table.take_text()
}
