// All that's remembered from one publication to the next, and the step that adds a publication.
import json { Json }
import ./address { Address }
import ./address_book { AddressBook, Page }
import ./catalog { Catalog }
import ./listing { Entry }
import ./redirects { Rule }

pub data Ledger { catalog: Catalog, addresses: AddressBook }

pub Ledger is Json { is_saved = true }

// What the site should serve.
pub data Publication { pages: Map<Address, Page>, photo_rules: Map<Address, Rule> }

pub fn Ledger.empty() -> Ledger {
  Ledger { catalog: Catalog.empty(), addresses: AddressBook.empty() }
}

pub fn Ledger.publish(edit self, entries: [Entry]) -> Publication {
  for entry in entries { @catalog.add(entry) }
  listed =
    entries.filter_map(entry => Page { photo: try @catalog.pictures.get(entry.checksum), entry })
  pages = @addresses.assign(listed)
  photo_rules = redirects.for_photos(@addresses.owners, pages)
  Publication { pages, photo_rules }
}
