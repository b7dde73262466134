// What's promised of galleries, in terms that don't depend on how it's worked out.
part of galleries

// Whether a gallery may be marked gone: the photographer said so, or else none of its photographs
// is on hold or is shown anywhere.
pub spec fn may_be_gone(gallery: Gallery, pages: Map<Address, Page>, held: Set<PhotoId>) -> Bool {
  gallery.answer is some(:gone) or every member in gallery.members + gallery.departed {
    not held.has(member.photo) and not redirects.is_shown(member.photo, pages)
  }
}

spec fn has_photo(members: [Member], photo: PhotoId) -> Bool {
  any member in members { member.photo == photo }
}

pub spec fn Gallery.has_shown(self, photo: PhotoId) -> Bool {
  has_photo(@members, photo) or has_photo(@departed, photo)
}

pub spec fn Gallery.remembers(self, earlier: Gallery) -> Bool {
  every member in earlier.members + earlier.departed { @has_shown(member.photo) }
}

spec fn has_each_once(members: [Member]) -> Bool {
  every at, member in members {
    every other in 0..at { members[other].photo != member.photo }
  }
}

spec fn Gallery.counts_each_once(self) -> Bool {
  has_each_once(@members)
    and has_each_once(@departed)
    and every member in @members { not has_photo(@departed, member.photo) }
}

// Whether a gallery shows it now, beside just the others that it names.
spec fn Member.is_up_to_date(self, gallery: Address, homes: Homes) -> Bool {
  is_in(@photo, gallery, homes) and every other: Address {
    @also_in.has(other) == (other != gallery and is_in(@photo, other, homes))
  }
}

// Whether this is a live gallery's record, given what it was before this publication.
spec fn Gallery.is_next_record(self, was: Gallery, address: Address, site: Whereabouts) -> Bool {
  @is_live
    and @successor is none
    and @answer is none
    and (every photo, addresses in site.homes {
      if addresses.has(address) { has_photo(@members, photo) }
    })
    and (every member in was.members {
      if site.held.has(member.photo) { @members.has(member) }
    })
    and (every member in @members {
      member.is_up_to_date(address, site.homes)
        or (site.held.has(member.photo) and was.members.has(member))
    })
    and (every member: Member {
      @departed.has(member)
        == (not is_in(member.photo, address, site.homes)
          and (was.departed.has(member)
            or (was.members.has(member) and not site.held.has(member.photo))))
    })
    and if was.counts_each_once() { @counts_each_once() }
}

spec fn Gallery.has_record_of(self, was: Gallery) -> Bool {
  @members == was.members and @departed == was.departed and @answer == was.answer
}

// A live gallery's record follows what it shows, and a vanished one's stays as it was.
pub spec fn are_recorded(
  now: Map<Address, Gallery>,
  was: Map<Address, Gallery>,
  pages: Map<Address, Page>,
  site: Whereabouts,
) -> Bool {
  opaque
  every address, gallery in now {
    if has_page(address, pages) {
      gallery.is_next_record(was.get(address) else Gallery.empty(), address, site)
    } else {
      was.get(address) is some(earlier) and gallery.has_record_of(earlier) and not gallery.is_live
    }
  }
}

spec fn Member.went_nowhere(self, homes: Homes) -> Bool {
  if homes.get(@photo) is some(addresses) {
    every address in addresses { @also_in.has(address) }
  }
}

spec fn Member.moved_to(self, gallery: Address, homes: Homes) -> Bool {
  is_in(@photo, gallery, homes) and not @also_in.has(gallery)
}

spec fn Member.counts_as_last_for(self, gallery: Address, homes: Homes) -> Bool {
  @moved_to(gallery, homes) or (is_in(@photo, gallery, homes) and @went_nowhere(homes))
}

spec fn Member.counts_for(self, gallery: Address, counting: Counting, homes: Homes) -> Bool {
  match counting {
    :as_last => @counts_as_last_for(gallery, homes)
    :as_earlier => @moved_to(gallery, homes)
    :everywhere => is_in(@photo, gallery, homes)
  }
}

spec fn Gallery.last_count(self, other: Address, homes: Homes) -> Int {
  @members.count(member => member.counts_as_last_for(other, homes))
}

spec fn Gallery.whole_count(self, other: Address, homes: Homes) -> Int {
  @last_count(other, homes) + @departed.count(member => member.moved_to(other, homes))
}

spec fn count_among(members: [Member], photos: Set<PhotoId>) -> Int {
  members.count(member => photos.has(member.photo))
}

// The last pictures in doubt that only count because they haven't been seen to move.
spec fn Gallery.shaky_count(self, site: Whereabouts) -> Int {
  @members.count(
    member => site.doubted.has(member.photo)
      and site.homes.has(member.photo)
      and member.went_nowhere(site.homes)
  )
}

// Those of them that count for one gallery.
spec fn Gallery.at_risk(self, target: Address, site: Whereabouts) -> Int {
  @members.count(
    member => site.doubted.has(member.photo)
      and is_in(member.photo, target, site.homes)
      and member.went_nowhere(site.homes)
  )
}

spec fn Tally.has_shaky_of(self, gallery: Gallery, site: Whereabouts) -> Bool {
  @shaky.size == gallery.shaky_count(site) and every other: Address {
    @shaky.count(photo => is_in(photo, other, site.homes)) == gallery.at_risk(other, site)
  }
}

spec fn Tally.votes_for(self, gallery: Address) -> Int { @votes.get(gallery) else 0 }

spec fn Tally.is_last_of(self, gallery: Gallery, site: Whereabouts) -> Bool {
  @undecided == count_among(gallery.members, site.doubted)
    and @has_shaky_of(gallery, site)
    and (every _, count in @votes { count > 0 })
    and every other: Address { @votes_for(other) == gallery.last_count(other, site.homes) }
}

spec fn Tally.is_whole_of(self, gallery: Gallery, site: Whereabouts) -> Bool {
  @undecided
      == count_among(gallery.members, site.doubted) + count_among(gallery.departed, site.doubted)
    and @has_shaky_of(gallery, site)
    and (every _, count in @votes { count > 0 })
    and every other: Address { @votes_for(other) == gallery.whole_count(other, site.homes) }
}

// Whether another gallery's count is above the number of last pictures with no page, even without
// those that it could lose to an answer.
spec fn Gallery.is_carried_on_by(self, target: Address, site: Whereabouts) -> Bool {
  @members.count(member => not site.homes.has(member.photo))
    < @whole_count(target, site.homes) - @at_risk(target, site)
}

// Whether another gallery carries this one on and leads the whole count, and none has more of the
// last pictures, however the photographs in doubt turn out.
spec fn Gallery.is_won_by(self, target: Address, site: Whereabouts) -> Bool {
  last_sway = count_among(@members, site.doubted) + @shaky_count(site)
  whole_sway = last_sway + count_among(@departed, site.doubted)
  @is_carried_on_by(target, site)
    and whole_sway < @whole_count(target, site.homes)
    and last_sway <= @last_count(target, site.homes)
    and every other: Address {
      other == target
        or (@whole_count(other, site.homes) + whole_sway < @whole_count(target, site.homes)
          and @last_count(other, site.homes) + last_sway <= @last_count(target, site.homes))
    }
}

// Whether these are how many of the photographs that left it each gallery shows.
spec fn Gallery.has_earlier_shown(self, counts: Votes, homes: Homes) -> Bool {
  opaque
  (every _, count in counts { count > 0 }) and every other: Address {
    (counts.get(other) else 0) == @departed.count(member => is_in(member.photo, other, homes))
  }
}

// Nothing is on hold, nothing counts, and no photograph that left it is shown.
spec fn Gallery.has_nothing_left(self, site: Whereabouts) -> Bool {
  count_among(@members, site.held) + count_among(@departed, site.held) == 0
    and (every member in @departed { not site.homes.has(member.photo) })
    and every other: Address { @whole_count(other, site.homes) == 0 }
}

// Whether this is the rule for a vanished gallery that has no answer.
spec fn Gallery.has_counted_rule(self, rule: Rule, site: Whereabouts) -> Bool {
  opaque
  if @successor is some(kept)
      and any member in @members + @departed { is_in(member.photo, kept, site.homes) } {
    return rule == :moved(kept)
  }

  if @successor is some(kept)
      and site.listed.has(kept)
      and count_among(@members, site.doubted) + count_among(@departed, site.doubted) > 0 {
    return rule is :on_hold
  }

  match rule {
    :moved(target) => @is_won_by(target, site)
    :gone => @has_nothing_left(site)
    :on_hold => not @has_nothing_left(site) and every other: Address { not @is_won_by(other, site) }
  }
}

// An answer comes before the count. If it names a gallery that has vanished too, it may share that
// one's redirect or hold.
spec fn Gallery.has_rule(self, rule: Rule, rules: Map<Address, Rule>, site: Whereabouts) -> Bool {
  match @answer {
    some(:gone) => rule is :gone
    some(:successor(target)) if is_home(target, site.homes) => rule == :moved(target)
    some(:successor(target)) =>
      (rule is not :gone and rules.get(target) == rule) or @has_counted_rule(rule, site)
    none => @has_counted_rule(rule, site)
  }
}

// Whether each vanished gallery has its rule, and remembers it as its successor. One that's still
// listed has only uncertain pictures, and waits for them.
pub spec fn are_decided(
  rules: Map<Address, Rule>,
  now: Map<Address, Gallery>,
  was: Map<Address, Gallery>,
  site: Whereabouts,
) -> Bool {
  every address, rule in rules {
    was.get(address) is some(gallery)
      and now.get(address) is some(decided)
      and decided.successor == successor_after(rule, gallery.successor)
      and if site.listed.has(address) {
        rule is :on_hold
      } else {
        gallery.has_rule(rule, rules, site)
      }
  }
}

spec fn successor_after(rule: Rule, earlier: Address?) -> Address? {
  match rule {
    :moved(target) => target
    :gone => none
    :on_hold => earlier
  }
}

// Whether there's a question, with the whole count, for just the galleries that wait for an answer.
// The others on hold wait for their pictures, or for the successor that an answer gave them.
pub spec fn are_asked_about(
  questions: [Question],
  rules: Map<Address, Rule>,
  was: Map<Address, Gallery>,
  site: Whereabouts,
) -> Bool {
  (every address, rule in rules {
    if rule is :on_hold {
      site.listed.has(address)
        or (any question in questions { question.gallery == address })
        or (was.get(address)?.answer is some(:successor(target))
          and rules.get(target) == :on_hold
          and has_something_to_settle(questions, rules, site.listed))
    }
  })
    and every question in questions {
      rules.get(question.gallery) == :on_hold
        and not site.listed.has(question.gallery)
        and was.get(question.gallery) is some(gallery)
        and question.tally.is_whole_of(gallery, site)
        and if question.tally.votes.is_empty() {
          gallery.has_earlier_shown(question.earlier_shown, site.homes)
        } else {
          question.earlier_shown.is_empty()
        }
    }
}

// This rules out galleries that only wait for each other.
spec fn has_something_to_settle(
  questions: [Question],
  rules: Map<Address, Rule>,
  listed: Set<Address>,
) -> Bool {
  not questions.is_empty() or any address, _ in rules { listed.has(address) }
}
