// What the site answers at each address that's no longer live. The rules are worked out afresh from
// the live pages each time, and never from earlier rules, so no chain can form.
import ./address { Address }
import ./address_book { Page }
import ./catalog { PhotoId }
import ./listing { Checksum }

// A link is on hold while its rule depends on a question that the photographer has yet to settle.
pub type Rule = moved(Address) | gone | on_hold

pub spec fn shows(pages: Map<Address, Page>, live: Address, photo: PhotoId) -> Bool {
  pages.get(live) is some(page) and page.photo == photo
}

pub spec fn is_shown(photo: PhotoId, pages: Map<Address, Page>) -> Bool {
  any _, page in pages { page.photo == photo }
}

// What a rule for one of this photograph's addresses may say.
pub spec fn suits_photo(
  rule: Rule,
  photo: PhotoId,
  pages: Map<Address, Page>,
  held: Set<PhotoId>,
) -> Bool {
  match rule {
    :moved(target) => shows(pages, target, photo)
    :gone => not is_shown(photo, pages) and not held.has(photo)
    :on_hold => not is_shown(photo, pages) and held.has(photo)
  }
}

// Whether a rule leads to this export of a photograph, if that has any page.
pub spec fn follows_file(
  rule: Rule,
  photo: PhotoId,
  file: Checksum?,
  pages: Map<Address, Page>,
) -> Bool {
  if (any _, page in pages { page.photo == photo and page.entry.checksum == file }) {
    rule is :moved(target) and pages.get(target)?.entry.checksum == file
  }
}

pub fn for_photos(
  owners: Map<Address, PhotoId>,
  pages: Map<Address, Page>,
  held: Set<PhotoId>,
  gallery_rules: Map<Address, Rule>,
) -> Map<Address, Rule> {
  claim every used, _ in owners { pages.has(used) or result.has(used) }
  claim every used, rule in result {
    not pages.has(used)
      and owners.get(used) is some(photo)
      and suits_photo(rule, photo, pages, held)
  }

  var first_pages = Map<PhotoId, Address>(), gallery_pages = Map<(PhotoId, Address), Address>()
  for live, page in pages {
    invariant every photo, first in first_pages { shows(pages, first, photo) }
    invariant every key, first in gallery_pages { shows(pages, first, key.0) }
    invariant every seen, other in pages { _rest.has(seen) or first_pages.has(other.photo) }

    _ = first_pages.get_or_insert(page.photo, live)
    _ = gallery_pages.get_or_insert((page.photo, page.entry.gallery_address), live)
  }

  var rules = Map<Address, Rule>()
  for used, photo in owners {
    if pages.has(used) { continue }

    target =
      gallery_pages.get((photo, preferred_gallery(used, gallery_rules))) else first_pages.get(photo)
    rules[used] = if target is some(live) {
      :moved(live)
    } else if held.has(photo) {
      :on_hold
    } else {
      :gone
    }
  }

  rules
}

// Of a photograph's several pages, a link leads to the one in its own gallery, or in its successor.
fn preferred_gallery(used: Address, gallery_rules: Map<Address, Rule>) -> Address {
  gallery = address.gallery_of(used)
  if gallery_rules.get(gallery) is some(:moved(successor)) { successor } else { gallery }
}
