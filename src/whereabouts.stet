// Where one publication leaves the photographs and the galleries.
import ./address { Address }
import ./address_book { Page }
import ./catalog { PhotoId }
import ./redirects

// The galleries that each live photograph is in.
pub type Homes = Map<PhotoId, List<Address>>

pub type Whereabouts {
  pub readonly homes: Homes,
  pub readonly live: Set<Address>,     // The galleries that have a page.
  pub readonly listed: Set<Address>,   // Those, and any that have only uncertain pictures.
  pub readonly held: Set<PhotoId>,     // The photographs that an answer could save from being gone.
  pub readonly doubted: Set<PhotoId>,  // Those, and any other that an uncertain picture may be.
}
  claim has_no_repeats(@homes), are_live(@homes, @live)
  claim every gallery in @live { is_home(gallery, @homes) }

pub fn Whereabouts.new(
  pages: Map<Address, Page>,
  take listed: Set<Address>,
  take held: Set<PhotoId>,
  take doubted: Set<PhotoId>,
) -> Whereabouts {
  claim result.describes(pages)
  claim identical(result.listed, old listed),
    identical(result.held, old held),
    identical(result.doubted, old doubted)

  Whereabouts { homes: homes_of(pages), live: live_galleries(pages), listed, held, doubted }
}

pub fn Whereabouts.shows(self, photo: PhotoId, gallery: Address) -> Bool {
  @homes.get(photo) is some(addresses) and addresses.has(gallery)
}

fn live_galleries(pages: Map<Address, Page>) -> Set<Address> {
  claim every address in result { has_page(address, pages) }
  claim every _, page in pages { result.has(page.entry.gallery_address) }

  Set.of(pages.map((_, page) => page.entry.gallery_address))
}

fn homes_of(pages: Map<Address, Page>) -> Homes {
  claim has_no_repeats(result)
  claim every photo, _ in result { redirects.is_shown(photo, pages) }
  claim every photo, addresses in result {
    every address in addresses {
      any _, page in pages {
        page.photo == photo and page.entry.gallery_address == address
      }
    }
  }

  claim every _, page in pages {
    result.get(page.photo) is some(addresses) and addresses.has(page.entry.gallery_address)
  }

  var homes = Homes()
  for _, page in pages {
    homes.get_or_insert(page.photo, []).push_unique(page.entry.gallery_address)
  }

  homes
}

// A gallery is live if it has a picture to show.
pub spec fn has_page(gallery: Address, pages: Map<Address, Page>) -> Bool {
  any _, page in pages { page.entry.gallery_address == gallery }
}

pub spec fn is_in(photo: PhotoId, gallery: Address, homes: Homes) -> Bool {
  homes.get(photo) is some(addresses) and addresses.has(gallery)
}

pub spec fn is_home(gallery: Address, homes: Homes) -> Bool {
  any _, addresses in homes { addresses.has(gallery) }
}

pub spec fn has_no_repeats(homes: Homes) -> Bool {
  every _, addresses in homes {
    every at, address in addresses { not addresses[..at].has(address) }
  }
}

spec fn are_live(homes: Homes, live: Set<Address>) -> Bool {
  every _, addresses in homes {
    every address in addresses { live.has(address) }
  }
}

// Whether it has just the photographs and galleries of these pages.
pub spec fn Whereabouts.describes(self, pages: Map<Address, Page>) -> Bool {
  (every gallery in @live { has_page(gallery, pages) })
    and (every photo, _ in @homes { redirects.is_shown(photo, pages) })
    and every _, page in pages {
      @live.has(page.entry.gallery_address)
        and is_in(page.photo, page.entry.gallery_address, @homes)
    }
}
