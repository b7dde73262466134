// All that's remembered from one publication to the next, and the step that adds a publication.
import json { Json }
import ./address { Address }
import ./address_book { AddressBook, Page }
import ./catalog { Catalog }
import ./listing { Entry }

pub data Ledger { catalog: Catalog, addresses: AddressBook }

pub Ledger is Json { is_saved = true }

// What the site should serve.
pub data Publication { pages: Map<Address, Page> }

pub fn Ledger.empty() -> Ledger {
  Ledger { catalog: Catalog.empty(), addresses: AddressBook.empty() }
}

pub fn Ledger.publish(edit self, entries: [Entry]) -> Publication {
  for entry in entries { @catalog.add(entry) }
  pages =
    entries.filter_map(entry => Page { photo: try @catalog.pictures.get(entry.checksum), entry })

  Publication { pages: @addresses.assign(pages) }
}
