// Which photograph each address has been used for. Nothing is ever removed.
import json { Json }
import ./address { Address }
import ./catalog { PhotoId }
import ./imports/import_book { Target }
import ./listing { Checksum, Entry }

// A photograph's page in one gallery.
pub data Page { photo: PhotoId, entry: Entry }

fn Page.plain_address(self) -> Address {
  address.of_picture(@entry.gallery_address, @entry.title, @entry.file)
}

// Whether its gallery and title give this address, with or without a number.
spec fn Page.fits(self, used: Address) -> Bool {
  @plain_address() == used or @plain_address() == address.without_number(used)
}

pub type AddressBook {
  pub readonly owners: Map<Address, PhotoId>,

  // Which of its photograph's exports each address last showed. Earlier versions didn't note that.
  pub readonly last_shown: Map<Address, Checksum> = Map(),
}
  // An address once used for a photograph is never given to a different one.
  claim every method {
    every used, photo in (old self).owners { @owners.get(used) == photo }
  }

pub AddressBook is Json

pub fn AddressBook.empty() -> AddressBook { AddressBook { owners: Map() } }

pub fn AddressBook.has_photo_addresses(self) -> Bool {
  every used, _ in @owners { address.is_photo(used) }
}

// Whether it has each live page's file, and the same as before for every other address.
pub spec fn AddressBook.has_noted(self, live: Map<Address, Page>, earlier: AddressBook) -> Bool {
  every used: Address {
    @last_shown.get(used) == (live.get(used)?.entry.checksum else earlier.last_shown.get(used))
  }
}

// Whether no page has taken its address from another file, which has a page that it still fits.
pub spec fn AddressBook.is_respected_by(self, live: Map<Address, Page>) -> Bool {
  every given, page in live {
    every _, other in live {
      if @last_shown.get(given) == other.entry.checksum and other.fits(given) {
        page.entry.checksum == other.entry.checksum
      }
    }
  }
}

// Gives each page an address of its own, and returns the pages by address. One that's reserved
// is only given to the photograph that it's reserved for.
pub fn AddressBook.assign(
  edit self,
  pages: [Page],
  reserved: Map<Address, Target>,
) -> Map<Address, Page> {
  proved require every used, _ in reserved { address.has_one_last_slash(used) }
  claim result.values() == pages
  claim every used, photo in @owners {
    (old @owners).has(used) or if reserved.get(used) is some(target) { target == :photo(photo) }
  }

  claim every given, page in result { @owners.get(given) == page.photo }
  claim @has_noted(result, old self), (old self).is_respected_by(result)
  claim if (old self).has_photo_addresses()
      and every page in pages { address.is_gallery(page.entry.gallery_address) } {
    @has_photo_addresses()
  }

  wishes = Set.of(pages.map(page => (page.entry.checksum, page.plain_address())))
  var numbering = Numbering.new(@owners, reserved), live = Map<Address, Page>()
  spec is_proper = @has_photo_addresses()
    and every page in pages { address.is_gallery(page.entry.gallery_address) }
  for page in pages {
    invariant if is_proper { @has_photo_addresses() and numbering.has_photo_addresses() }
    invariant @has_noted(live, old self)
    invariant every used, placed in live {
      not is_kept_from(placed.entry.checksum, used, old @last_shown, wishes)
    }

    wanted = page.plain_address()
    file = page.entry.checksum
    var given = copy wanted
    while live.has(given)
        or is_kept_from(file, given, @last_shown, wishes)
        or (@owners.get(given) is some(owner) and owner != page.photo)
        or (reserved.get(given) is some(target) and target != :photo(page.photo)) {
      invariant if is_proper { address.is_photo(given) and numbering.has_photo_addresses() }

      given =
        numbering.next(wanted, page.photo, own => is_kept_from(file, own, @last_shown, wishes))
    }

    @owners[given] = page.photo
    @last_shown[given] = file
    live[given] = page
  }

  prove every _, page in live { wishes.has((page.entry.checksum, page.plain_address())) }
  live
}

// Whether an address last showed another file, which still wishes for it or for its plain form.
fn is_kept_from(
  file: Checksum,
  used: Address,
  last_shown: Map<Address, Checksum>,
  wishes: Set<(Checksum, Address)>,
) -> Bool {
  last_shown.get(used) is some(other)
    and other != file
    and (wishes.has((other, used))
      or (address.without_number(used) is some(plain) and wishes.has((other, plain))))
}

// Returns one address for each photograph: a live one, or else the newest.
pub fn AddressBook.by_photo(self, live: Map<Address, Page>) -> Map<PhotoId, Address> {
  var addresses = Map<PhotoId, Address>()
  for used, photo in @owners { addresses[photo] = used }
  for used, page in live { addresses[page.photo] = used }
  addresses
}

// Proposes numbered forms of an address that's taken. It carries on from its last proposal, so that
// a gallery of thousands of "Untitled" doesn't count up from 2 for each one.
type Numbering {
  earlier: Map<(Address, PhotoId), Deque<Address>>,  // By the address without its number.
  last_numbers: Map<Address, Int> = Map(),
}

spec fn Numbering.has_photo_addresses(self) -> Bool {
  every _, own in @earlier {
    every used in own { address.is_photo(used) }
  }
}

fn Numbering.new(owners: Map<Address, PhotoId>, reserved: Map<Address, Target>) -> Numbering {
  claim every _, own in result.earlier {
    every used in own {
      owners.has(used) or (reserved.has(used) and not address.is_gallery(used))
    }
  }

  var earlier = Map<(Address, PhotoId), Deque<Address>>()
  for used, photo in owners {
    plain = address.without_number(used) else continue
    earlier.get_or_insert((plain, photo), Deque()).push_back(used)
  }

  // These come last, so that an import doesn't change a number that's in use.
  for used, target in reserved {
    :photo(photo) = target else continue
    if address.is_gallery(used) { continue }
    plain = address.without_number(used) else continue
    earlier.get_or_insert((plain, photo), Deque()).push_back(used)
  }

  Numbering { earlier }
}

// A number that the photograph has had comes first, so that its address doesn't change. One that's
// kept for another of its exports is left for that one.
fn Numbering.next(
  edit self,
  wanted: Address,
  photo: PhotoId,
  is_kept: fn(Address) -> Bool,
) -> Address {
  claim if (old self).has_photo_addresses() and address.slash_count(wanted) == 3 {
    @has_photo_addresses() and address.is_photo(result)
  }

  if edit @earlier.get((wanted, photo)) is some(own) {
    for at in 0..own.size {
      if not is_kept(own[at]) { return own.remove(at) }
    }
  }

  edit number = @last_numbers.get_or_insert(wanted, 1)
  number += 1
  address.with_number(wanted, number)
}
