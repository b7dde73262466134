// What's promised of a gallery's record, in terms that don't depend on how it's kept.
part of gallery_record

spec fn has_photo(members: [Member], photo: PhotoId) -> Bool {
  any member in members { member.photo == photo }
}

pub spec fn Gallery.has_shown(self, photo: PhotoId) -> Bool {
  has_photo(@members, photo) or has_photo(@departed, photo)
}

pub spec fn Gallery.remembers(self, earlier: Gallery) -> Bool {
  every member in earlier.members + earlier.departed { @has_shown(member.photo) }
}

spec fn has_each_once(members: [Member]) -> Bool {
  every at, member in members {
    every other in 0..at { members[other].photo != member.photo }
  }
}

spec fn Gallery.counts_each_once(self) -> Bool {
  has_each_once(@members)
    and has_each_once(@departed)
    and every member in @members { not has_photo(@departed, member.photo) }
}

// Whether a gallery shows it now, beside just the others that it names.
spec fn Member.is_up_to_date(self, gallery: Address, homes: Homes) -> Bool {
  is_in(@photo, gallery, homes) and every other: Address {
    @also_in.has(other) == (other != gallery and is_in(@photo, other, homes))
  }
}

// Whether this is a live gallery's record, given what it was before this publication.
spec fn Gallery.is_next_record(self, was: Gallery, address: Address, site: Whereabouts) -> Bool {
  @is_live
    and @successor is none
    and @answer is none
    and (every photo, addresses in site.homes {
      if addresses.has(address) { has_photo(@members, photo) }
    })
    and (every member in was.members {
      if site.held.has(member.photo) { @members.has(member) }
    })
    and (every member in @members {
      member.is_up_to_date(address, site.homes)
        or (site.held.has(member.photo) and was.members.has(member))
    })
    and (every member: Member {
      @departed.has(member)
        == (not is_in(member.photo, address, site.homes)
          and (was.departed.has(member)
            or (was.members.has(member) and not site.held.has(member.photo))))
    })
    and if was.counts_each_once() { @counts_each_once() }
}

pub spec fn Gallery.has_record_of(self, was: Gallery) -> Bool {
  @members == was.members and @departed == was.departed and @answer == was.answer
}

// A live gallery's record follows what it shows, and a vanished one's stays as it was.
pub spec fn are_recorded(
  now: Map<Address, Gallery>,
  was: Map<Address, Gallery>,
  pages: Map<Address, Page>,
  site: Whereabouts,
) -> Bool {
  opaque
  every address, gallery in now {
    if has_page(address, pages) {
      gallery.is_next_record(was.get(address) else Gallery.empty(), address, site)
    } else {
      was.get(address) is some(earlier) and gallery.has_record_of(earlier) and not gallery.is_live
    }
  }
}
