// Takes a file of an earlier site's addresses into the ledger. They come into effect at the next
// publication.
import csv
import ./address { Address }
import ./imports { Target }
import ./ledger { Ledger }
import ./listing { Checksum }
import ./sheet { Invalid }

// The target is as it was written, since only the ledger can say what it names.
pub data Row { line: Int, address: Address, target: Text }

pub data Outcome { waiting: List<Address>, imported: Int, unchanged: Int }

pub fn parse(text: Str) -> List<Row> { sheet.read(text, ["address", "target"], read_row) }

fn read_row(row: csv.Reader) -> Row {
  imported = address.of_link(sheet.required_cell(row, "address")) else fail Invalid {
    line: row.line,
    reason: "the address has to be a path like /photos/42.html, with no #, space or control character",
  }

  Row { line: row.line, address: imported, target: sheet.required_cell(row, "target") }
}

// Takes all of the rows or none.
pub fn record(edit state: Ledger, rows: [Row]) -> Outcome {
  wanted = checked_targets(state, rows)
  changed = wanted.filter((used, target) => not is_unchanged(state, used, target))
  for used, target in changed { state.imports.add(used, target) }

  Outcome {
    waiting: wanted.filter((_, target) => state.is_waiting(target)).keys(),
    imported: changed.size,
    unchanged: wanted.size - changed.size,
  }
}

fn checked_targets(state: Ledger, rows: [Row]) -> Map<Address, Target> {
  var wanted = Map<Address, Target>(), firsts = Map<Address, (Target, Int)>()
  for row in rows {
    line = row.line
    target = target_named(state, row.target) else fail Invalid {
      line,
      reason: "the target has to be a whole checksum, an address that publish gave a photograph, "
        + "a gallery's address like /sea/, or gone",
    }

    first = firsts.get_or_insert(address.with_last_slash(row.address), (target, line))
    if first.0 != target {
      fail Invalid { line, reason: "{row.address} has another target on line {first.1}" }
    }

    if state.owner_of(row.address) is some(owner) and owner != target and state.is_final(owner) {
      fail Invalid { line, reason: "{row.address} is already used or imported for something else" }
    }

    wanted[row.address] = target
  }

  wanted
}

fn target_named(state: Ledger, written: Str) -> Target? {
  if written == "gone" { return :gone }
  if Checksum.of(written.lower_ascii()) is some(checksum) {
    return Target.picture(checksum).resolved(state.catalog)
  }

  named = try address.of_link(written)
  if state.addresses.owners.get(named) is some(photo) { return :photo(photo) }

  // A link would wait forever for a gallery such as /Sea/, which no listing can have.
  if state.galleries.has(named) or address.of_gallery(named) == named {
    :gallery(named)
  } else {
    none
  }
}

fn is_unchanged(state: Ledger, used: Address, target: Target) -> Bool {
  (state.has_address(used) or state.imports.addresses.has(used)) and state.owner_of(used) == target
}
