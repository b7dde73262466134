// The files that a publication hands to the site and to the photographer.
import csv
import ./ledger { Publication }

// Where the site should put each row of the listing.
pub fn addresses(publication: Publication) -> Text {
  var table = csv.Writer.for_programs(',', line_ending: :lf)
  table.write_row(["address", "gallery_address", "gallery", "file", "title", "checksum"])
  for address, page in publication.pages {
    entry = page.entry
    table.write_row([
      address,
      entry.gallery_address,
      entry.gallery,
      entry.file,
      entry.title,
      entry.checksum,
    ])
  }

  table.take_text()
}
