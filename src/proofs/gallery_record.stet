// What the steps of keeping a gallery's record rely on, and why it forgets nothing.
part of gallery_record

spec fn are_members(members: [Member], address: Address, homes: Homes) -> Bool {
  has_each_once(members)
    and (every member in members { member.is_up_to_date(address, homes) })
    and every photo, addresses in homes {
      if addresses.has(address) { has_photo(members, photo) }
    }
}

pub proof fn next_record_remembers(
  now: Gallery,
  was: Gallery,
  address: Address,
  site: Whereabouts,
) {
  require now.is_next_record(was, address, site)
  claim now.remembers(was)
}
