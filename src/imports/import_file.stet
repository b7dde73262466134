// Takes a file of an earlier site's addresses into the ledger. They come into effect at the next
// publication.
import csv
import ../address { Address }
import ../ledger { Ledger }
import ../listing { Checksum }
import ../sheet { Invalid }
import ./import_book { Target }

// The target is as it was written, since only the ledger can say what it names.
pub data Row { line: Int, address: Address, target: Text }

pub data Outcome { waiting: List<Address>, imported: Int, unchanged: Int }

pub fn parse(text: Str) -> List<Row> { sheet.read(text, ["address", "target"], read_row) }

fn read_row(row: csv.Reader) -> Row {
  imported = address.of_link(sheet.required_cell(row, "address")) else fail Invalid {
    line: row.line,
    reason: "the address has to be a path like /photos/42.html, with no #, space or control character",
  }

  Row { line: row.line, address: imported, target: sheet.required_cell(row, "target") }
}

// Takes all of the rows or none.
pub fn record(edit state: Ledger, rows: [Row]) -> Outcome {
  claim succeeds == are_acceptable(rows, old state)
  claim if fails { identical(state, old state) }
  claim identical(state, Ledger { ..old state, imports: state.imports })
  claim state.remembers_imports(old state)
  claim if succeeds {
    every row in rows {
      (state.has_address(row.address) or state.imports.addresses.has(row.address))
        and state.owner_of(row.address) == target_named(old state, row.target)
    }
  }

  // No other address is added, or changes its owner unless a row has it with or without a slash.
  claim every used in state.imports.addresses {
    (old state).imports.addresses.has(used) or any row in rows { row.address == used }
  }

  claim every used: Address {
    state.owner_of(used) == (old state).owner_of(used)
      or any row in rows { are_alike(row.address, used) }
  }

  wanted = checked_targets(state, rows)
  changed = wanted.filter((used, target) => not is_unchanged(state, used, target))
  prove every used, target in wanted {
    every other, its in wanted {
      if are_alike(used, other) { its == target }
    }
  }

  prove every _, target in wanted { target.resolved(state.catalog) == target }
  for used, target in changed {
    invariant identical(state, Ledger { ..old state, imports: state.imports })
    invariant every other: Address {
      state.imports.addresses.has(other)
        == ((old state).imports.addresses.has(other)
          or (changed.has(other) and not _rest.has(other)))
    }

    invariant every done, its in changed {
      _rest.has(done) or state.imports.targets.get(address.with_last_slash(done)) == its
    }

    invariant every slashed: Address {
      state.imports.targets.get(slashed) == (old state).imports.targets.get(slashed)
        or any other, its in changed {
          address.with_last_slash(other) == slashed and state.imports.targets.get(slashed) == its
        }
    }

    state.imports.add(used, target)
  }

  Outcome {
    waiting: wanted.filter((_, target) => state.is_waiting(target)).keys(),
    imported: changed.size,
    unchanged: wanted.size - changed.size,
  }
}

spec fn are_alike(one: Address, other: Address) -> Bool {
  address.with_last_slash(one) == address.with_last_slash(other)
}

// Each row names one target for its address, which is free, has that owner or can be mended.
spec fn are_acceptable(rows: [Row], state: Ledger) -> Bool {
  every row in rows {
    target_named(state, row.target) is some(target)
      and (if state.owner_of(row.address) is some(owner) {
        owner == target or owner is :gone or state.is_waiting(owner)
      })
      and every other in rows {
        if are_alike(other.address, row.address) { target_named(state, other.target) == target }
      }
  }
}

fn checked_targets(state: Ledger, rows: [Row]) -> Map<Address, Target> {
  claim succeeds == are_acceptable(rows, state)
  claim if succeeds {
    (every row in rows { result.get(row.address) == target_named(state, row.target) })
      and every used, _ in result {
        any row in rows { row.address == used }
      }
  }

  var wanted = Map<Address, Target>(), firsts = Map<Address, (Target, Int)>()
  for at, row in rows {
    invariant are_acceptable(rows[..at], state)
    invariant every done in rows[..at] {
      wanted.get(done.address) == target_named(state, done.target)
        and firsts.get(address.with_last_slash(done.address))?.0 == target_named(state, done.target)
    }

    invariant every used, _ in wanted {
      any done in rows[..at] { done.address == used }
    }

    invariant every slashed, _ in firsts {
      any done in rows[..at] { address.with_last_slash(done.address) == slashed }
    }

    line = row.line
    target = target_named(state, row.target) else fail Invalid {
      line,
      reason: "the target has to be a whole checksum, an address that publish gave a photograph, "
        + "a gallery's address like /sea/, or gone",
    }

    first = firsts.get_or_insert(address.with_last_slash(row.address), (target, line))
    if first.0 != target {
      fail Invalid { line, reason: "{row.address} has another target on line {first.1}" }
    }

    if state.owner_of(row.address) is some(owner) and owner != target and state.is_final(owner) {
      fail Invalid { line, reason: "{row.address} is already used or imported for something else" }
    }

    wanted[row.address] = target
  }

  wanted
}

fn target_named(state: Ledger, written: Str) -> Target? {
  claim if result is some(target) { target.resolved(state.catalog) == target }

  if written == "gone" { return :gone }
  if Checksum.of(written.lower_ascii()) is some(checksum) {
    return Target.picture(checksum).resolved(state.catalog)
  }

  named = try address.of_link(written)
  if state.addresses.owners.get(named) is some(photo) { return :photo(photo) }

  // A link would wait forever for a gallery such as /Sea/, which no listing can have.
  if state.galleries.has(named) or address.of_gallery(named) == named {
    :gallery(named)
  } else {
    none
  }
}

fn is_unchanged(state: Ledger, used: Address, target: Target) -> Bool {
  (state.has_address(used) or state.imports.addresses.has(used)) and state.owner_of(used) == target
}
