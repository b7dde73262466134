// Why a publication's rules do no harm to imported addresses.
part of ledger

// What's known of the pages and rules that don't come from an import.
spec fn Ledger.is_served_by(self, publication: Publication) -> Bool {
  (every live, page in publication.pages { @addresses.owners.get(live) == page.photo })
    and (every _, page in publication.pages { @galleries.has(page.entry.gallery_address) })
    and (every used, _ in @addresses.owners {
      publication.pages.has(used) or publication.photo_rules.has(used)
    })
    and (every used, _ in @galleries {
      has_page(used, publication.pages) or publication.gallery_rules.has(used)
    })
    and (every used, rule in publication.photo_rules {
      @addresses.owners.get(used) is some(photo)
        and redirects.suits_photo(rule, photo, publication.pages, publication.held)
    })
    and every _, rule in publication.gallery_rules {
      if rule is :moved(target) { has_page(target, publication.pages) }
    }
}

proof fn every_import_is_answered(now: Ledger, publication: Publication, entries: [Entry]) {
  require now.is_served_by(publication)
  require now.are_import_rules(
    publication.import_rules, publication.pages, publication.held, publication.gallery_rules,
    entries,
  )
  claim publication.answers_at_all(now.imports.addresses)
}

proof fn imports_keep_their_owners(now: Ledger, was: Ledger, entries: [Entry]) {
  require was.can_publish(entries), now.has_proper_addresses(), identical(now.imports, was.imports)
  require every checksum, photo in was.catalog.pictures {
    now.catalog.pictures.get(checksum) == photo
  }

  require every given, photo in was.addresses.owners { now.addresses.owners.get(given) == photo }
  require every given, photo in now.addresses.owners {
    was.addresses.owners.has(given)
      or if was.imports.targets.get(given) is some(target) {
        target.resolved(now.catalog) == :photo(photo)
      }
  }

  require every given, _ in was.galleries { now.galleries.has(given) }
  require every given, _ in now.galleries {
    was.galleries.has(given) or any entry in entries { entry.gallery_address == given }
  }

  claim now.keeps_import_owners(was)
}

proof fn imports_reach_their_owners(
  now: Ledger,
  was: Ledger,
  publication: Publication,
  entries: [Entry],
) {
  require now.has_proper_addresses(), now.is_served_by(publication), now.keeps_import_owners(was)
  require now.are_import_rules(
    publication.import_rules, publication.pages, publication.held, publication.gallery_rules,
    entries,
  )
  claim publication.reaches_only_owners(was, now.catalog)

  prove every used in was.imports.addresses {
    if publication.photo_reached_from(used) is some(photo) { now.owner_of(used) == :photo(photo) }
  }
}
