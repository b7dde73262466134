// The folder that holds a portfolio's ledger and the tables that are made from it.
import io
import json
import ./ledger { Ledger, Publication }
import ./reports

pub type Problem = no_ledger | already_started | damaged(Text) | listing_is_output

table Table | file_name: Str {
  addresses | "addresses.csv"
  redirects | "redirects.csv"
  uncertain | "uncertain.csv"
}

// Starting is a step of its own, since a run in the wrong folder that began a new ledger would hand
// out addresses that other photographs have had.
pub fn start(folder: Path) {
  io.make_folders(folder)
  _lock = io.lock("{folder}/")
  if io.exists("{folder}/ledger.json") { fail Problem.already_started }
  save_ledger(folder, Ledger.empty())
}

// Keeps other runs out until the result is dropped.
pub fn lock(folder: Path) -> io.Lock {
  io.lock("{folder}/") catch io.Error { reason: :missing, .. } { fail Problem.no_ledger }
}

pub fn load_ledger(folder: Path) -> Ledger {
  saved = io.read("{folder}/ledger.json") catch io.Error { reason: :missing, .. } {
    fail Problem.no_ledger
  }

  ledger = json.decode_saved<Ledger>(saved) catch e { fail Problem.damaged("{e}") }
  if not ledger.is_consistent() { fail Problem.damaged("its parts list different photographs") }
  ledger
}

pub fn save_ledger(folder: Path, ledger: Ledger) {
  claim if succeeds { io.save returned _ }

  io.save("{folder}/ledger.json", "{json.pretty(json.encode(ledger))}\n")
}

pub fn check_is_not_output(folder: Path, listing: Path) {
  for table in Table.all {
    if io.is_same_file(listing, "{folder}/{table.file_name}") { fail Problem.listing_is_output }
  }
}

pub fn save_tables(folder: Path, publication: Publication) {
  for table in Table.all {
    text = match table {
      :addresses => reports.addresses(publication)
      :redirects => reports.redirects(publication)
      :uncertain => reports.uncertain(publication)
    }

    io.save("{folder}/{table.file_name}", text)
  }
}
