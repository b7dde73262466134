// The form that a ledger has in ledger.json, where the parts that it doesn't need are left out.
import json { Json }
import ./address { Address }
import ./address_book { AddressBook }
import ./catalog { Catalog }
import ./galleries { Gallery }
import ./imports { Imports }
import ./ledger { Asked, Ledger }
import ./listing { Checksum }
import ./recognition

// What's read, from this version or any earlier one.
data SavedLedger {
  catalog: Catalog,
  addresses: AddressBook,
  galleries: Map<Address, Gallery>,
  answers: Map<Checksum, recognition.Answer>,
  imports: Imports = Imports.empty(),
  last_asked: Asked? = none,
  last_clear: Set<Checksum>? = none,
}

SavedLedger is Json { is_saved = true }

// The same, but it can leave out `imports`. A record is written even if it's its field's default,
// and a default can't change once ledgers have been saved with it.
data WrittenLedger {
  catalog: Catalog,
  addresses: AddressBook,
  galleries: Map<Address, Gallery>,
  answers: Map<Checksum, recognition.Answer>,
  imports: Imports?,
  last_asked: Asked?,
  last_clear: Set<Checksum>?,
}

WrittenLedger is Json { is_saved = true }

// Takes the ledger, since a large one is slow to copy.
pub fn encode(take state: Ledger) -> Text {
  Ledger { catalog, addresses, galleries, answers, imports, last_asked, last_clear } = take state
  json.encode(WrittenLedger {
    catalog,
    addresses,
    galleries,
    answers,
    imports: if imports.is_empty() { none } else { imports },
    last_asked,
    last_clear,
  })
}

pub fn decode(text: [u8]) -> Ledger {
  SavedLedger { catalog, addresses, galleries, answers, imports, last_asked, last_clear } =
    json.decode_saved<SavedLedger>(text)
  Ledger { catalog, addresses, galleries, answers, imports, last_asked, last_clear }
}
