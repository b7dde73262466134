// What's remembered of a gallery: every photograph that it has shown, and where its link leads.
part gallery_record_rules, proofs/gallery_record

import json { Json }
import ./address { Address }
import ./address_book { Page }
import ./catalog { PhotoId }
import ./whereabouts { Homes, Whereabouts, has_no_repeats, has_page, is_in }

// `also_in` has the other galleries that showed the photograph when this one last did.
pub data Member { photo: PhotoId, also_in: List<Address> = [] }

// What the photographer has said about a vanished gallery.
pub type Answer = successor(Address) | gone

pub data Gallery {
  is_live: Bool,
  members: List<Member>,        // As of the last publication in which it was live.
  departed: List<Member> = [],  // Those that had left it by then.
  successor: Address? = none,
  answer: Answer? = none,
}

pub Gallery is Json

fn Gallery.empty() -> Gallery { Gallery { is_live: true, members: [] } }

// Brings each live gallery's record up to date.
pub fn record_members(edit known: Map<Address, Gallery>, site: Whereabouts) {
  proved require every photo, _ in site.homes { not site.held.has(photo) }
  claim every address: Address {
    if site.live.has(address) {
      known.get(address) is some(gallery)
        and gallery.is_next_record((old known).get(address) else Gallery.empty(), address, site)
    } else {
      known.get(address) == (old known).get(address)
    }
  }

  shown = members_by_gallery(site.homes)
  for address in site.live {
    edit gallery = known.get_or_insert(address, Gallery.empty())
    gallery.record(shown.get(address) else [], address, site)
  }
}

fn members_by_gallery(homes: Homes) -> Map<Address, List<Member>> {
  proved require has_no_repeats(homes)
  claim every address: Address { are_members(result.get(address) else [], address, homes) }

  var shown = Map<Address, List<Member>>()
  for photo, addresses in homes {
    invariant every address, members in shown {
      has_each_once(members) and every member in members {
        member.is_up_to_date(address, homes) and not _rest.has(member.photo)
      }
    }

    invariant every done, galleries in homes {
      _rest.has(done) or every address in galleries {
        shown.get(address) is some(members) and has_photo(members, done)
      }
    }

    spec before = shown
    for at, address in addresses {
      invariant every other: Address {
        if addresses[..at].has(other) {
          shown.get(other) is some(members)
            and members == (before.get(other) else []) + [Member.of(photo, other, addresses)]
        } else {
          shown.get(other) == before.get(other)
        }
      }

      shown.get_or_insert(address, []).push(Member.of(photo, address, addresses))
    }
  }

  shown
}

fn Member.of(photo: PhotoId, gallery: Address, addresses: [Address]) -> Member {
  Member { photo, also_in: addresses.filter(other => other != gallery) }
}

// Notes the photographs that a live gallery shows now, and keeps all of its others.
fn Gallery.record(edit self, shown: [Member], address: Address, site: Whereabouts) {
  proved require are_members(shown, address, site.homes),
    every photo, _ in site.homes { not site.held.has(photo) }
  claim @is_next_record(old self, address, site)

  // A photograph on hold may turn out never to have left.
  waiting = @members.filter(member => site.held.has(member.photo))
  leaving = @members.filter(member => not site.held.has(member.photo))
  departed = (@departed + leaving).filter(member => not site.shows(member.photo, address))
  self = Gallery { is_live: true, members: waiting + shown, departed }
}

pub fn Gallery.is_shown_in(self, other: Address, site: Whereabouts) -> Bool {
  @members.any(member => site.shows(member.photo, other))
    or @departed.any(member => site.shows(member.photo, other))
}

pub fn Gallery.has_any(self, photos: Set<PhotoId>) -> Bool {
  @members.any(member => photos.has(member.photo))
    or @departed.any(member => photos.has(member.photo))
}
