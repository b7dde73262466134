// What choosing the successors relies on, and why their rules do no harm.
part of successors

spec fn lead_to_live(rules: Map<Address, Rule>, live: Set<Address>) -> Bool {
  every address, rule in rules {
    not live.has(address) and if rule is :moved(target) { live.has(target) }
  }
}

pub proof fn gone_leaves_no_picture(
  gallery: Gallery,
  rules: Map<Address, Rule>,
  pages: Map<Address, Page>,
  site: Whereabouts,
) {
  require has_rule(gallery, :gone, rules, site)
  require every _, page in pages { is_in(page.photo, page.entry.gallery_address, site.homes) }
  claim may_be_gone(gallery, pages, site.held)

  if gallery.answer is not some(:gone) {
    prove every _, addresses in site.homes {
      every address in addresses { whole_count(gallery, address, site.homes) == 0 }
    }

    prove every member in gallery.members { went_nowhere(member, site.homes) }
    prove every _, page in pages {
      whole_count(gallery, page.entry.gallery_address, site.homes) == 0
    }
  }
}
