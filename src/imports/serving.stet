// What the site answers at the imported addresses that no publication has given.
part of ledger

fn Ledger.import_rules(
  self,
  pages: Map<Address, Page>,
  held: Set<PhotoId>,
  gallery_rules: Map<Address, Rule>,
  entries: [Entry],
) -> Map<Address, Rule> {
  proved require every live, _ in pages { @addresses.owners.has(live) }
  proved require every used, _ in @galleries { has_page(used, pages) != gallery_rules.has(used) }

  proved require every _, page in pages { @galleries.has(page.entry.gallery_address) }
  claim @are_import_rules(result, pages, held, gallery_rules, entries)

  if @imports.addresses.is_empty() { return Map() }
  listed = listed_galleries(entries)
  checksums = Set.of(entries.map(entry => entry.checksum))
  var photos = Map<Address, PhotoId>(), rules = Map<Address, Rule>()
  for used in @imports.addresses {
    invariant every other: Address {
      (photos.has(other) or rules.has(other))
        == (@imports.addresses.has(other) and not _rest.has(other) and not @has_address(other))
    }

    invariant every other, photo in photos { @owner_of(other) == :photo(photo) }
    invariant every other, rule in rules {
      @owner_of(other) is some(owner)
        and @suits_import(rule, owner, pages, held, gallery_rules, entries)
    }

    if @has_address(used) { continue }
    match @owner_of(used) else panic("an imported address has a target") {
      :photo(photo) => photos[used] = photo
      :gallery(gallery) if @galleries.has(gallery) =>
        rules[used] = gallery_rules.get(gallery) else :moved(gallery)
      :gallery(gallery) => rules[used] = if listed.has(gallery) { :on_hold } else { :gone }
      :picture(checksum) => rules[used] = if checksums.has(checksum) { :on_hold } else { :gone }
      :gone => rules[used] = :gone
    }
  }

  photo_rules = redirects.for_photos(photos, @addresses.last_shown, pages, held, gallery_rules)
  spec others = rules
  for used, rule in photo_rules {
    invariant every other: Address {
      rules.get(other)
        == if _rest.has(other) {
          others.get(other)
        } else {
          photo_rules.get(other) else others.get(other)
        }
    }

    rules[used] = rule
  }

  rules
}
