// Writes the three tables that a publication hands out, and reads back what a later command checks
// the ledger against.
import csv
import ./address { Address }
import ./ledger { Publication }
import ./listing { Checksum }
import ./picture_questions
import ./recognition
import ./settle { FirstCandidates }
import ./sheet
import ./successors

const address_columns: List<Text> = [
  "address", "gallery_address", "gallery", "file", "title", "checksum",
]

const redirect_columns: List<Text> = ["from", "status", "to"]

// An address in the tables, and what they have the site answer there.
pub data Mention { address: Address, status: Status }
pub type Status = live | moved | gone_or_held

// Where the site should put each row of the listing.
pub fn addresses(publication: Publication) -> Text {
  var table = csv.Writer.for_programs(',', line_ending: :lf)
  table.write_row(address_columns)
  for live, page in publication.pages {
    entry = page.entry
    table.write_row([
      live,
      entry.gallery_address,
      entry.gallery,
      entry.file,
      entry.title,
      entry.checksum,
    ])
  }

  table.take_text()
}

// Sorted by address, so that one publication's table can be compared with the last.
pub fn redirects(publication: Publication) -> Text {
  var table = csv.Writer.for_programs(',', line_ending: :lf)
  table.write_row(redirect_columns)
  var rules = publication.rules()
  rules.sort_by(((used, _)) => used)
  for (used, rule) in rules {
    match rule {
      :moved(target) => table.write_row([used, "301", target])
      :gone => table.write_row([used, "410", ""])
      :on_hold => table.write_row([used, "503", ""])
    }
  }

  table.take_text()
}

// Reads back the addresses in the tables that `addresses` and `redirects` wrote.
pub fn addresses_in(address_table: Str, redirect_table: Str) -> List<Mention> {
  read_addresses(address_table, address_columns, ["address", "gallery_address"])
    + read_addresses(redirect_table, redirect_columns, ["from", "to"])
}

// A table that isn't in its usual form has none.
fn read_addresses(text: Str, columns: [Text], wanted: [Str]) -> List<Mention> {
  var found = List<Mention>()
  var reader = csv.named_reader(text, ',') catch _ { return [] }
  if reader.names != columns { return [] }
  while (reader.next() catch _ { return [] }) {
    for column in wanted {
      cell = reader.get(column) else continue
      if column != "from" {
        if address.is_address(cell) { found.push(Mention { address: cell, status: :live }) }
      } else if address.is_address(cell) or address.of_link(cell) == cell {
        status = if reader.get("status") == "301" { Status.moved } else { Status.gone_or_held }
        found.push(Mention { address: cell, status })
      }
    }
  }

  found
}

// A row for each possible answer to each question, likeliest first.
pub fn uncertain(publication: Publication) -> Text {
  var table = csv.Writer.for_people(',', line_ending: :lf)
  table.write_row(["question", "about", "candidate", "evidence"])
  for question in publication.picture_questions {
    write_picture_question(edit table, question, publication)
  }

  for question in publication.gallery_questions { write_gallery_question(edit table, question) }
  table.take_text()
}

// Reads back what `uncertain` wrote, even if a spreadsheet has saved it since. Returns none if it
// can't be read.
pub fn first_candidates_in(table: Str) -> FirstCandidates? {
  rows = sheet.read(table, ["question", "candidate"], row => {
    (Text(sheet.cell(row, "question")), Text(sheet.cell(row, "candidate")))
  }) catch _ {
    return none
  }

  var firsts = FirstCandidates()
  for (question, candidate) in rows {
    if question.starts_with("/") { continue }
    _ = firsts.get_or_insert(try Checksum.of(csv.unescape_formula(question)), candidate)
  }

  firsts
}

fn write_picture_question(
  edit table: csv.Writer,
  question: picture_questions.Question,
  publication: Publication,
) {
  picture = question.picture
  for candidate in question.likeliest {
    table.write_row([
      picture.checksum,
      picture.label,
      publication.photo_addresses[candidate.photo],
      candidate.clues.description() + candidate.standing.remark,
    ])
  }

  left_out = question.candidate_count - question.likeliest.size
  if left_out > 0 {
    table.write_row([
      picture.checksum,
      picture.label,
      "",
      "{left_out} more with no better evidence",
    ])
  }
}

fn write_gallery_question(edit table: csv.Writer, question: successors.Question) {
  about = "vanished gallery"
  tally = question.tally
  for vote in most_first(tally.votes) {
    table.write_row([question.gallery, about, vote.key, "took {vote.value} of its pictures"])
  }

  for shown in most_first(question.earlier_shown) {
    table.write_row([
      question.gallery,
      about,
      shown.key,
      "shows {shown.value} of its earlier pictures",
    ])
  }

  if tally.undecided > 0 {
    evidence = "settle the pictures first: {tally.undecided} of its own still uncertain"
    table.write_row([question.gallery, about, "", evidence])
  }
}

fn most_first(counts: successors.Votes) -> List<MapEntry<Address, Int>> {
  counts.entry_list().sorted_by(count => (-count.value, count.key[..]))
}
