// What the site answers at each address that's no longer live. The rules are worked out afresh from
// the live pages each time, and never from earlier rules, so no chain can form.
import ./address { Address }
import ./address_book { Page }
import ./catalog { PhotoId }
import ./listing { Checksum }

// A link is on hold while its rule depends on a question that the photographer has yet to settle.
pub type Rule = moved(Address) | gone | on_hold

pub spec fn shows(pages: Map<Address, Page>, live: Address, photo: PhotoId) -> Bool {
  pages.get(live) is some(page) and page.photo == photo
}

pub spec fn is_shown(photo: PhotoId, pages: Map<Address, Page>) -> Bool {
  any _, page in pages { page.photo == photo }
}

// What a rule for one of this photograph's addresses may say.
pub spec fn suits_photo(
  rule: Rule,
  photo: PhotoId,
  pages: Map<Address, Page>,
  held: Set<PhotoId>,
) -> Bool {
  match rule {
    :moved(target) => shows(pages, target, photo)
    :gone => not is_shown(photo, pages) and not held.has(photo)
    :on_hold => not is_shown(photo, pages) and held.has(photo)
  }
}

// Whether a rule leads to this export of a photograph, if that has any page.
pub spec fn follows_file(
  rule: Rule,
  photo: PhotoId,
  file: Checksum?,
  pages: Map<Address, Page>,
) -> Bool {
  if (any _, page in pages { page.photo == photo and page.entry.checksum == file }) {
    rule is :moved(target) and pages.get(target)?.entry.checksum == file
  }
}

// The first page of each photograph and of each of its files, anywhere and in each gallery.
type FirstPages {
  of_photo: Map<PhotoId, Address> = Map(),
  of_photo_in: Map<(PhotoId, Address), Address> = Map(),
  of_file: Map<(PhotoId, Checksum), Address> = Map(),
  of_file_in: Map<(PhotoId, Checksum, Address), Address> = Map(),
}

fn FirstPages.new(pages: Map<Address, Page>) -> FirstPages {
  claim every photo, first in result.of_photo { shows(pages, first, photo) }
  claim every key, first in result.of_photo_in { shows(pages, first, key.0) }
  claim every key, first in result.of_file { shows_file(pages, first, key.0, key.1) }
  claim every key, first in result.of_file_in { shows_file(pages, first, key.0, key.1) }
  claim every _, page in pages {
    result.of_photo.has(page.photo) and result.of_file.has((page.photo, page.entry.checksum))
  }

  var firsts = FirstPages {}
  for live, page in pages {
    file = page.entry.checksum
    gallery = page.entry.gallery_address
    _ = firsts.of_photo.get_or_insert(page.photo, live)
    _ = firsts.of_photo_in.get_or_insert((page.photo, gallery), live)
    _ = firsts.of_file.get_or_insert((page.photo, file), live)
    _ = firsts.of_file_in.get_or_insert((page.photo, file, gallery), live)
  }

  firsts
}

spec fn shows_file(
  pages: Map<Address, Page>,
  live: Address,
  photo: PhotoId,
  file: Checksum,
) -> Bool {
  shows(pages, live, photo) and pages[live].entry.checksum == file
}

// Keeping to the file that a link last showed counts for more than keeping to its gallery.
fn FirstPages.best(self, photo: PhotoId, last_file: Checksum?, gallery: Address) -> Address? {
  if last_file is some(file)
      and (@of_file_in.get((photo, file, gallery)) else @of_file.get((photo, file))) is some(live) {
    return live
  }

  @of_photo_in.get((photo, gallery)) else @of_photo.get(photo)
}

pub fn for_photos(
  owners: Map<Address, PhotoId>,
  last_shown: Map<Address, Checksum>,
  pages: Map<Address, Page>,
  held: Set<PhotoId>,
  gallery_rules: Map<Address, Rule>,
) -> Map<Address, Rule> {
  claim every used, _ in owners { pages.has(used) or result.has(used) }
  claim every used, rule in result {
    not pages.has(used)
      and owners.get(used) is some(photo)
      and suits_photo(rule, photo, pages, held)
      and follows_file(rule, photo, last_shown.get(used), pages)
  }

  firsts = FirstPages.new(pages)
  var rules = Map<Address, Rule>()
  for used, photo in owners {
    if pages.has(used) { continue }

    target = firsts.best(photo, last_shown.get(used), preferred_gallery(used, gallery_rules))
    rules[used] = if target is some(live) {
      :moved(live)
    } else if held.has(photo) {
      :on_hold
    } else {
      :gone
    }
  }

  rules
}

// Of a photograph's several pages, a link leads to the one in its own gallery, or in its successor.
fn preferred_gallery(used: Address, gallery_rules: Map<Address, Rule>) -> Address {
  gallery = address.gallery_of(used)
  if gallery_rules.get(gallery) is some(:moved(successor)) { successor } else { gallery }
}
