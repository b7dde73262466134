// What's promised of a vanished gallery, in terms that don't depend on how it's worked out.
part of successors

// Whether a gallery may be marked gone: the photographer said so, or else none of its photographs
// is on hold or is shown anywhere.
pub spec fn may_be_gone(gallery: Gallery, pages: Map<Address, Page>, held: Set<PhotoId>) -> Bool {
  gallery.answer is some(:gone) or every member in gallery.members + gallery.departed {
    not held.has(member.photo) and not redirects.is_shown(member.photo, pages)
  }
}

spec fn went_nowhere(member: Member, homes: Homes) -> Bool {
  if homes.get(member.photo) is some(addresses) {
    every address in addresses { member.also_in.has(address) }
  }
}

spec fn moved_to(member: Member, gallery: Address, homes: Homes) -> Bool {
  is_in(member.photo, gallery, homes) and not member.also_in.has(gallery)
}

spec fn counts_as_last_for(member: Member, gallery: Address, homes: Homes) -> Bool {
  moved_to(member, gallery, homes)
    or (is_in(member.photo, gallery, homes) and went_nowhere(member, homes))
}

spec fn counts_for(member: Member, gallery: Address, counting: Counting, homes: Homes) -> Bool {
  match counting {
    :as_last => counts_as_last_for(member, gallery, homes)
    :as_earlier => moved_to(member, gallery, homes)
    :everywhere => is_in(member.photo, gallery, homes)
  }
}

spec fn last_count(gallery: Gallery, other: Address, homes: Homes) -> Int {
  gallery.members.count(member => counts_as_last_for(member, other, homes))
}

spec fn whole_count(gallery: Gallery, other: Address, homes: Homes) -> Int {
  last_count(gallery, other, homes)
    + gallery.departed.count(member => moved_to(member, other, homes))
}

spec fn count_among(members: [Member], photos: Set<PhotoId>) -> Int {
  members.count(member => photos.has(member.photo))
}

// The last pictures in doubt that only count because they haven't been seen to move.
spec fn shaky_count(members: [Member], site: Whereabouts) -> Int {
  members.count(
    member => site.doubted.has(member.photo)
      and site.homes.has(member.photo)
      and went_nowhere(member, site.homes)
  )
}

// Those of them that count for one gallery.
spec fn at_risk(members: [Member], target: Address, site: Whereabouts) -> Int {
  members.count(
    member => site.doubted.has(member.photo)
      and is_in(member.photo, target, site.homes)
      and went_nowhere(member, site.homes)
  )
}

spec fn are_shaky(photos: [PhotoId], members: [Member], site: Whereabouts) -> Bool {
  photos.size == shaky_count(members, site) and every other: Address {
    photos.count(photo => is_in(photo, other, site.homes)) == at_risk(members, other, site)
  }
}

spec fn Tally.votes_for(self, gallery: Address) -> Int { @votes.get(gallery) else 0 }

spec fn Tally.is_last_of(self, gallery: Gallery, site: Whereabouts) -> Bool {
  @undecided == count_among(gallery.members, site.doubted)
    and are_shaky(@shaky, gallery.members, site)
    and (every _, count in @votes { count > 0 })
    and every other: Address { @votes_for(other) == last_count(gallery, other, site.homes) }
}

spec fn Tally.is_whole_of(self, gallery: Gallery, site: Whereabouts) -> Bool {
  @undecided
      == count_among(gallery.members, site.doubted) + count_among(gallery.departed, site.doubted)
    and are_shaky(@shaky, gallery.members, site)
    and (every _, count in @votes { count > 0 })
    and every other: Address { @votes_for(other) == whole_count(gallery, other, site.homes) }
}

// Whether another gallery's count is above the number of last pictures with no page, even without
// those that it could lose to an answer.
spec fn is_carried_on_by(gallery: Gallery, target: Address, site: Whereabouts) -> Bool {
  gallery.members.count(member => not site.homes.has(member.photo))
    < whole_count(gallery, target, site.homes) - at_risk(gallery.members, target, site)
}

// Whether another gallery carries this one on and leads the whole count, and none has more of the
// last pictures, however the photographs in doubt turn out.
spec fn is_won_by(gallery: Gallery, target: Address, site: Whereabouts) -> Bool {
  last_sway = count_among(gallery.members, site.doubted) + shaky_count(gallery.members, site)
  whole_sway = last_sway + count_among(gallery.departed, site.doubted)
  is_carried_on_by(gallery, target, site)
    and whole_sway < whole_count(gallery, target, site.homes)
    and last_sway <= last_count(gallery, target, site.homes)
    and every other: Address {
      other == target
        or (whole_count(gallery, other, site.homes) + whole_sway
            < whole_count(gallery, target, site.homes)
          and last_count(gallery, other, site.homes) + last_sway
            <= last_count(gallery, target, site.homes))
    }
}

// Whether these are how many of the photographs that left it each gallery shows.
spec fn has_earlier_shown(gallery: Gallery, counts: Votes, homes: Homes) -> Bool {
  opaque
  (every _, count in counts { count > 0 }) and every other: Address {
    (counts.get(other) else 0)
      == gallery.departed.count(member => is_in(member.photo, other, homes))
  }
}

// Nothing is on hold, nothing counts, and no photograph that left it is shown.
spec fn has_nothing_left(gallery: Gallery, site: Whereabouts) -> Bool {
  count_among(gallery.members, site.held) + count_among(gallery.departed, site.held) == 0
    and (every member in gallery.departed { not site.homes.has(member.photo) })
    and every other: Address { whole_count(gallery, other, site.homes) == 0 }
}

// Whether this is the rule for a vanished gallery that has no answer.
spec fn has_counted_rule(gallery: Gallery, rule: Rule, site: Whereabouts) -> Bool {
  opaque
  if gallery.successor is some(kept) and any member in gallery.members + gallery.departed {
    is_in(member.photo, kept, site.homes)
  } {
    return rule == :moved(kept)
  }

  if gallery.successor is some(kept)
      and site.listed.has(kept)
      and count_among(gallery.members, site.doubted) + count_among(gallery.departed, site.doubted)
        > 0 {
    return rule is :on_hold
  }

  match rule {
    :moved(target) => is_won_by(gallery, target, site)
    :gone => has_nothing_left(gallery, site)
    :on_hold => not has_nothing_left(gallery, site)
      and every other: Address { not is_won_by(gallery, other, site) }
  }
}

// An answer comes before the count. If it names a gallery that has vanished too, it may share that
// one's redirect or hold.
spec fn has_rule(
  gallery: Gallery,
  rule: Rule,
  rules: Map<Address, Rule>,
  site: Whereabouts,
) -> Bool {
  match gallery.answer {
    some(:gone) => rule is :gone
    some(:successor(target)) if is_home(target, site.homes) => rule == :moved(target)
    some(:successor(target)) =>
      (rule is not :gone and rules.get(target) == rule) or has_counted_rule(gallery, rule, site)
    none => has_counted_rule(gallery, rule, site)
  }
}

// Whether each vanished gallery has its rule, and remembers it as its successor. One that's still
// listed has only uncertain pictures, and waits for them.
pub spec fn are_decided(
  rules: Map<Address, Rule>,
  now: Map<Address, Gallery>,
  was: Map<Address, Gallery>,
  site: Whereabouts,
) -> Bool {
  every address, rule in rules {
    was.get(address) is some(gallery)
      and now.get(address) is some(decided)
      and decided.successor == successor_after(rule, gallery.successor)
      and if site.listed.has(address) {
        rule is :on_hold
      } else {
        has_rule(gallery, rule, rules, site)
      }
  }
}

spec fn successor_after(rule: Rule, earlier: Address?) -> Address? {
  match rule {
    :moved(target) => target
    :gone => none
    :on_hold => earlier
  }
}

// Whether there's a question, with the whole count, for just the galleries that wait for an answer.
// The others on hold wait for their pictures, or for the successor that an answer gave them.
pub spec fn are_asked_about(
  questions: [Question],
  rules: Map<Address, Rule>,
  was: Map<Address, Gallery>,
  site: Whereabouts,
) -> Bool {
  (every address, rule in rules {
    if rule is :on_hold {
      site.listed.has(address)
        or (any question in questions { question.gallery == address })
        or (was.get(address)?.answer is some(:successor(target))
          and rules.get(target) == :on_hold
          and has_something_to_settle(questions, rules, site.listed))
    }
  })
    and every question in questions {
      rules.get(question.gallery) == :on_hold
        and not site.listed.has(question.gallery)
        and was.get(question.gallery) is some(gallery)
        and question.tally.is_whole_of(gallery, site)
        and if question.tally.votes.is_empty() {
          has_earlier_shown(gallery, question.earlier_shown, site.homes)
        } else {
          question.earlier_shown.is_empty()
        }
    }
}

// This rules out galleries that only wait for each other.
spec fn has_something_to_settle(
  questions: [Question],
  rules: Map<Address, Rule>,
  listed: Set<Address>,
) -> Bool {
  not questions.is_empty() or any address, _ in rules { listed.has(address) }
}
