// The form that a ledger has in ledger.json, where the parts that it doesn't need are left out.
import json { Json }
import ./address { Address }
import ./address_book { AddressBook }
import ./catalog { Catalog }
import ./gallery_record { Gallery }
import ./imports/import_book { Imports }
import ./last_questions { Asked }
import ./ledger { Ledger }
import ./listing { Checksum }
import ./recognition

// What's read, from this version or any earlier one.
data SavedLedger {
  catalog: Catalog,
  addresses: AddressBook,
  galleries: Map<Address, Gallery>,
  answers: Map<Checksum, recognition.Answer>,
  imports: Imports = Imports.empty(),
  last_asked: Asked? = none,
  last_clear: Set<Checksum>? = none,
}

SavedLedger is Json { is_saved = true }

// The same, but it can leave out `imports`. A record is written even if it's its field's default,
// and a default can't change once ledgers have been saved with it.
data WrittenLedger {
  catalog: Catalog,
  addresses: AddressBook,
  galleries: Map<Address, Gallery>,
  answers: Map<Checksum, recognition.Answer>,
  imports: Imports?,
  last_asked: Asked?,
  last_clear: Set<Checksum>?,
}

WrittenLedger is Json { is_saved = true }

// Takes the ledger, since a large one is slow to copy.
pub fn encode(take state: Ledger) -> Text {
  Ledger { catalog, addresses, galleries, answers, imports, last_questions: last } = take state
  (last_asked, last_clear): (Asked?, Set<Checksum>?) = match take last {
    :ranked(asked, clear) => (asked, clear)
    :unranked(asked) => (asked, none)
    :only_clear(clear) => (none, clear)
    :nothing_uncertain | :unrecorded => (none, none)
  }

  json.encode(WrittenLedger {
    catalog,
    addresses,
    galleries,
    answers,
    imports: if imports.is_empty() { none } else { imports },
    last_asked,
    last_clear,
  })
}

pub fn decode(text: [u8]) -> Ledger {
  SavedLedger { catalog, addresses, galleries, answers, imports, last_asked, last_clear } =
    json.decode_saved<SavedLedger>(text)
  var state = Ledger { catalog, addresses, galleries, answers, imports }
  state.last_questions = match take (last_asked, last_clear) {
    (some(asked), some(clear)) => :ranked(asked, clear)
    (some(asked), none) => :unranked(asked)
    (none, some(clear)) => :only_clear(clear)
    // This version only leaves both out if no picture is uncertain.
    (none, none) => if state.has_uncertain_pictures() { :unrecorded } else { :nothing_uncertain }
  }

  state
}
