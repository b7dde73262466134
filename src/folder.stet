// The folder that holds a portfolio's ledger and the tables that are made from it.
import io
import json
import ./address { Address }
import ./ledger { Ledger, Publication }
import ./saved_ledger
import ./settle { FirstCandidates }
import ./tables

pub type Problem =
  | no_ledger
  | already_started
  | ledger_lost
  | damaged(Text)
  | out_of_date(lacks: Address)
  | listing_is_output

table Table | file_name: Str {
  addresses | "addresses.csv"
  redirects | "redirects.csv"
  uncertain | "uncertain.csv"
}

// Other runs are kept out for as long as this exists. The folder's files are only read and written
// through it, so no command can leave out the lock or let go of it early.
pub type LockedFolder { path: Path, lock: io.Lock }

pub fn lock(folder: Path) -> LockedFolder {
  turn = io.lock("{folder}/") catch io.Error { reason: :missing, .. } { fail Problem.no_ledger }
  LockedFolder { path: folder, lock: turn }
}

// Starting is a step of its own, since a run in the wrong folder that began a new ledger would hand
// out addresses that other photographs have had.
pub fn start(folder: Path) {
  io.make_folders(folder)
  locked = lock(folder)
  if locked.has_ledger() { fail Problem.already_started }
  if locked.has_tables() { fail Problem.ledger_lost }
  locked.save_ledger(Ledger.empty())
}

pub fn LockedFolder.has_ledger(self) -> Bool {
  claim if succeeds and not result { io.exists returned false }

  io.exists("{@path}/ledger.json")
}

pub fn LockedFolder.has_tables(self) -> Bool {
  Table.all.any(table => io.exists("{@path}/{table.file_name}"))
}

pub fn LockedFolder.load_ledger(self) -> Ledger {
  claim if succeeds { result.has_proper_addresses() }

  saved = io.read("{@path}/ledger.json") catch io.Error { reason: :missing, .. } {
    fail Problem.no_ledger
  }

  ledger = saved_ledger.decode(saved) catch e { fail Problem.damaged("{e}") }
  if not ledger.is_consistent() { fail Problem.damaged("its parts list different photographs") }
  if not ledger.has_proper_addresses() {
    fail Problem.damaged("it mixes up the addresses of galleries and photographs")
  }

  ledger
}

// A ledger from an older backup would give the newer addresses to other photographs.
pub fn LockedFolder.check_is_up_to_date(self, ledger: Ledger) {
  for mention in @addresses_in_tables() {
    if not accounts_for(ledger, mention) { fail Problem.out_of_date(mention.address) }
  }
}

// Having imported an address isn't always enough. One that has shown or led to a page since the
// backup could be mended, and so go to another photograph.
fn accounts_for(ledger: Ledger, mention: tables.Mention) -> Bool {
  used = mention.address
  if ledger.has_address(used) { return true }
  ledger.imports.addresses.has(used) and match mention.status {
    :live => false
    :moved => ledger.owner_of(used) is some(owner) and ledger.is_final(owner)
    :gone_or_held => true
  }
}

fn LockedFolder.addresses_in_tables(self) -> List<tables.Mention> {
  tables.addresses_in(@read_table(:addresses), @read_table(:redirects))
}

pub fn LockedFolder.first_candidates(self) -> FirstCandidates? {
  tables.first_candidates_in(@read_table(:uncertain))
}

fn LockedFolder.read_table(self, table: Table) -> Text {
  io.read_text("{@path}/{table.file_name}") catch io.Error { reason: :missing | :not_utf8, .. } {
    ""
  }
}

pub fn LockedFolder.save_ledger(self, take ledger: Ledger) {
  claim if succeeds { io.save returned _ }

  io.save("{@path}/ledger.json", "{json.pretty(saved_ledger.encode(ledger))}\n")
}

pub fn check_is_not_output(folder: Path, listing: Path) {
  for table in Table.all {
    if io.is_same_file(listing, "{folder}/{table.file_name}") { fail Problem.listing_is_output }
  }
}

pub fn LockedFolder.save_tables(self, publication: Publication) {
  for table in Table.all {
    text = match table {
      :addresses => tables.addresses(publication)
      :redirects => tables.redirects(publication)
      :uncertain => tables.uncertain(publication)
    }

    io.save("{@path}/{table.file_name}", text)
  }
}
