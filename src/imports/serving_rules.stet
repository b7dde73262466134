// What's promised of a link to an imported address, in terms that don't depend on how it's worked
// out.
part of ledger

// Whether these are the rules for just the imported addresses that no publication has given.
spec fn Ledger.are_import_rules(
  self,
  rules: Map<Address, Rule>,
  pages: Map<Address, Page>,
  held: Set<PhotoId>,
  gallery_rules: Map<Address, Rule>,
  entries: [Entry],
) -> Bool {
  opaque
  (every used: Address {
    rules.has(used) == (@imports.addresses.has(used) and not @has_address(used))
  })
    and every used, rule in rules {
      @owner_of(used) is some(owner)
        and @suits_import(rule, owner, pages, held, gallery_rules, entries)
    }
}

// What the rule for an imported address with this owner may say.
spec fn Ledger.suits_import(
  self,
  rule: Rule,
  owner: Target,
  pages: Map<Address, Page>,
  held: Set<PhotoId>,
  gallery_rules: Map<Address, Rule>,
  entries: [Entry],
) -> Bool {
  match owner {
    :photo(photo) => redirects.suits_photo(rule, photo, pages, held)
    :picture(checksum) => waits(rule, any entry in entries { entry.checksum == checksum })
    :gallery(gallery) if has_page(gallery, pages) => rule == :moved(gallery)
    :gallery(gallery) if @galleries.has(gallery) => gallery_rules.get(gallery) == rule
    :gallery(gallery) => waits(rule, any entry in entries { entry.gallery_address == gallery })
    :gone => rule is :gone
  }
}

spec fn waits(rule: Rule, is_listed: Bool) -> Bool {
  if is_listed { rule is :on_hold } else { rule is :gone }
}

spec fn Publication.is_live(self, used: Address) -> Bool {
  @pages.has(used) or has_page(used, @pages)
}

spec fn Publication.rule_at(self, used: Address) -> Rule? {
  @photo_rules.get(used) else @gallery_rules.get(used) else @import_rules.get(used)
}

// Whether an address is live, gone, on hold, or one step from a live page.
spec fn Publication.answers_at(self, used: Address) -> Bool {
  match @rule_at(used) {
    none => @is_live(used)
    some(:moved(target)) => @is_live(target)
    some(:gone | :on_hold) => true
  }
}

spec fn Publication.answers_at_all(self, addresses: Set<Address>) -> Bool {
  opaque
  every used in addresses { @answers_at(used) }
}

// The photograph that a client sees by following a link.
spec fn Publication.photo_reached_from(self, used: Address) -> PhotoId? {
  @pages.get(if @rule_at(used) is some(:moved(target)) { target } else { used })?.photo
}

// Whether each imported address reaches no photograph but the one that it was imported for, or
// that its picture has turned out to be.
spec fn Publication.reaches_only_owners(self, earlier: Ledger, known: Catalog) -> Bool {
  opaque
  every used in earlier.imports.addresses {
    if @photo_reached_from(used) is some(photo) {
      earlier.owner_of(used)?.resolved(known) == :photo(photo)
    }
  }
}
