// What a publication does to the galleries.
import ./address { Address }
import ./address_book { Page }
import ./gallery_record { Gallery, are_recorded, next_record_remembers, record_members }
import ./successors { Outcome, are_asked_about, are_decided, gone_leaves_no_picture, may_be_gone }
import ./whereabouts { Whereabouts, has_page }

// Records what the live galleries hold, and makes a rule for each of the others.
pub fn update(
  edit known: Map<Address, Gallery>,
  pages: Map<Address, Page>,
  site: Whereabouts,
) -> Outcome {
  proved require site.describes(pages), every _, page in pages { not site.held.has(page.photo) }
  claim are_decided(result.rules, known, old known, site)
  claim are_asked_about(result.questions, result.rules, old known, site)
  claim are_recorded(known, old known, pages, site)
  claim every address, was in old known { known.get(address) is some(now) and now.remembers(was) }
  claim every _, page in pages {
    known.get(page.entry.gallery_address) is some(gallery) and gallery.has_shown(page.photo)
  }

  claim every address, _ in known { (old known).has(address) or has_page(address, pages) }
  claim every address, _ in known { has_page(address, pages) or result.rules.has(address) }
  claim every address, rule in result.rules {
    not has_page(address, pages) and if rule is :moved(target) { has_page(target, pages) }
  }

  claim every address, rule in result.rules {
    if rule is :gone {
      (old known).get(address) is some(gallery) and may_be_gone(gallery, pages, site.held)
    }
  }

  outcome = successors.choose(edit known, site)
  prove every address, rule in outcome.rules {
    if rule is :gone { may_be_gone((old known)[address], pages, site.held) }
  } by {
    gone_leaves_no_picture((old known)[address], outcome.rules, pages, site)
  }

  spec chosen = known
  record_members(edit known, site)
  prove every address, was in chosen { known[address].remembers(was) } by {
    if site.live.has(address) { next_record_remembers(known[address], was, address, site) }
  }

  outcome
}
