// Who owns an imported address, and when that may change.
part of ledger

// What an address stands for now, with or without its last slash. A gallery that has taken an
// imported address owns it, whatever it was imported for.
pub fn Ledger.owner_of(self, used: Address) -> Target? {
  slashed = address.with_last_slash(used)
  if @addresses.owners.get(slashed) is some(photo) { return :photo(photo) }
  if @galleries.has(slashed) { return :gallery(slashed) }
  @imports.targets.get(slashed)?.resolved(@catalog)
}

// Whether it's a picture or a gallery that has never been published.
pub fn Ledger.is_waiting(self, target: Target) -> Bool {
  match target {
    :picture(checksum) => not @catalog.pictures.has(checksum)
    :gallery(gallery) => not @galleries.has(gallery)
    :photo(_) | :gone => false
  }
}

// Whether an address that has this owner can't be imported for another.
pub fn Ledger.is_final(self, owner: Target) -> Bool {
  owner is not :gone and not @is_waiting(owner)
}

// A gallery can't be numbered, so one that would take a picture's imported address is refused.
pub fn Ledger.check_has_room_for(self, entries: [Entry]) {
  claim succeeds == @has_room_for(entries)

  for entry in entries {
    if @owner_of(entry.gallery_address) is some(:photo(_) | :picture(_)) {
      fail sheet.Invalid {
        line: entry.line,
        reason: "the gallery \"{entry.gallery}\" would be at {entry.gallery_address}, "
          + "which was imported for a picture",
      }
    }
  }
}

// Whether no gallery in a listing would take an address that was imported for a picture.
spec fn Ledger.has_room_for(self, entries: [Entry]) -> Bool {
  every entry in entries {
    @owner_of(entry.gallery_address) is not some(:photo(_) | :picture(_))
  }
}

pub spec fn Ledger.can_publish(self, entries: [Entry]) -> Bool {
  @has_proper_addresses() and listing.have_gallery_addresses(entries) and @has_room_for(entries)
}

// Whether it has all of an earlier ledger's imported addresses, and the same target for each that
// couldn't be mended.
pub spec fn Ledger.remembers_imports(self, earlier: Ledger) -> Bool {
  (every used in earlier.imports.addresses { @imports.addresses.has(used) })
    and every slashed, was in earlier.imports.targets {
      @imports.targets.get(slashed) is some(now)
        and if earlier.owner_of(slashed) is some(owner) and earlier.is_final(owner) {
          now == was or now == owner
        }
    }
}

// Whether an address has the owner that it had, unless that was no picture and a gallery took it.
spec fn Ledger.has_kept(self, used: Address, was: Target) -> Bool {
  @owner_of(used) == was.resolved(@catalog)
    or (was is :gallery(_) | :gone and @galleries.has(address.with_last_slash(used)))
}

spec fn Ledger.keeps_import_owners(self, earlier: Ledger) -> Bool {
  opaque
  every used in earlier.imports.addresses {
    earlier.owner_of(used) is some(was) and @has_kept(used, was)
  }
}
