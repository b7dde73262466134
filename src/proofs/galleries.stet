// What the steps of updating the galleries rely on, and why their rules do no harm.
part of galleries

spec fn lead_to_live(rules: Map<Address, Rule>, live: Set<Address>) -> Bool {
  every address, rule in rules {
    not live.has(address) and if rule is :moved(target) { live.has(target) }
  }
}

spec fn are_members(members: [Member], address: Address, homes: Homes) -> Bool {
  has_each_once(members)
    and (every member in members { member.is_up_to_date(address, homes) })
    and every photo, addresses in homes {
      if addresses.has(address) { has_photo(members, photo) }
    }
}

proof fn next_record_remembers(now: Gallery, was: Gallery, address: Address, site: Whereabouts) {
  require now.is_next_record(was, address, site)
  claim now.remembers(was)
}

proof fn gone_leaves_no_picture(
  gallery: Gallery,
  rules: Map<Address, Rule>,
  pages: Map<Address, Page>,
  site: Whereabouts,
) {
  require gallery.has_rule(:gone, rules, site)
  require every _, page in pages { is_in(page.photo, page.entry.gallery_address, site.homes) }
  claim may_be_gone(gallery, pages, site.held)

  if gallery.answer is not some(:gone) {
    prove every _, addresses in site.homes {
      every address in addresses { gallery.whole_count(address, site.homes) == 0 }
    }

    prove every member in gallery.members { member.went_nowhere(site.homes) }
    prove every _, page in pages {
      gallery.whole_count(page.entry.gallery_address, site.homes) == 0
    }
  }
}
