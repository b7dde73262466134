// Chooses where each vanished gallery's link leads, by an answer or by where its pictures went.
part successors_rules, proofs/successors

import ./address { Address }
import ./address_book { Page }
import ./catalog { PhotoId }
import ./gallery_record { Gallery, Member }
import ./redirects { Rule }
import ./whereabouts { Homes, Whereabouts, has_no_repeats, is_home, is_in }

// How many of a vanished gallery's photographs went to each live gallery.
pub type Votes = Map<Address, Int>

pub data Tally {
  votes: Votes,
  undecided: Int,        // The photographs in doubt, each of which may yet count for any gallery.
  shaky: List<PhotoId>,  // Those of them whose votes are lost if they turn out to have moved.
}

// Which of the galleries that show a photograph it's counted for.
type Counting =
  // Those that it moved to. It only counts for those that it was in already if it moved nowhere, or
  // an "All work" gallery would tie with every renamed one.
  | as_last
  | as_earlier  // Only those that it moved to.
  | everywhere

// A vanished gallery with no clear successor.
pub data Question {
  gallery: Address,
  tally: Tally,
  // If nothing counts, how many of its earlier photographs each gallery shows.
  earlier_shown: Votes,
}

pub data Outcome { rules: Map<Address, Rule>, questions: List<Question> }

pub fn choose(edit known: Map<Address, Gallery>, site: Whereabouts) -> Outcome {
  claim every address: Address { known.has(address) == (old known).has(address) }
  claim every address, _ in known { site.live.has(address) or result.rules.has(address) }
  claim every address, was in old known {
    known[address].has_record_of(was) and (site.live.has(address) or not known[address].is_live)
  }

  claim are_decided(result.rules, known, old known, site)
  claim are_asked_about(result.questions, result.rules, old known, site)
  claim lead_to_live(result.rules, site.live)

  var rules = Map<Address, Rule>(), questions = List<Question>()

  // A gallery whose chosen successor has vanished too comes after that one, as it follows its rule.
  addresses = known.keys().sorted_by(address => answers_to_follow(address, known, site.live))
  for at, address in addresses {
    invariant every other: Address { known.has(other) == (old known).has(other) }
    invariant every done in addresses[..at] { site.live.has(done) or rules.has(done) }
    invariant lead_to_live(rules, site.live)
    invariant every other, _ in rules { addresses[..at].has(other) }
    invariant every other, was in old known { rules.has(other) or known[other] == was }
    invariant are_decided(rules, known, old known, site)
    invariant are_asked_about(questions, rules, old known, site)
    invariant every other, was in old known { known[other].has_record_of(was) }
    invariant every done in addresses[..at] { site.live.has(done) or not known[done].is_live }

    if site.live.has(address) { continue }
    prove not rules.has(address)
    edit gallery = known[address]
    gallery.is_live = false

    // All its pictures are uncertain, and it will be back when they're settled.
    if site.listed.has(address) {
      rules[address] = :on_hold
      continue
    }

    last = last_tally(gallery, site)
    whole = whole_tally(gallery, last, site)
    answered = answered_rule(gallery, site.live, rules)
    rule = answered else counted_rule(gallery, last, whole, site)
    prove if rule is :moved(target) { site.live.has(target) }
    match rule {
      :moved(target) => gallery.successor = target
      :gone => gallery.successor = none
      // One that waits for its chosen successor has nothing of its own to ask.
      :on_hold => if answered is none {
        earlier_shown = if whole.votes.is_empty() {
          count_earlier_shown(gallery, site.homes)
        } else {
          Votes()
        }

        questions.push(Question { gallery: address, tally: whole, earlier_shown })
      }
    }

    rules[address] = rule
  }

  Outcome { rules, questions }
}

// Counts the answers that lead on from a gallery, each to another that has vanished.
fn answers_to_follow(start: Address, known: Map<Address, Gallery>, live: Set<Address>) -> Int {
  var address = copy start, count = 0
  while known.get(address)?.answer is some(:successor(target)) and not live.has(target) {
    if count == known.size { break }  // Only a ledger that was edited by hand can have a circle.
    address = target
    count += 1
  }

  count
}

// Adds the members' votes to those that there are.
fn with_votes(take votes: Votes, members: [Member], counting: Counting, homes: Homes) -> Votes {
  proved require has_no_repeats(homes), every _, count in votes { count > 0 }
  claim every _, count in result { count > 0 }
  claim every other: Address {
    (result.get(other) else 0)
      == ((old votes).get(other) else 0)
        + members.count(member => counts_for(member, other, counting, homes))
  }

  claim every other, _ in result { (old votes).has(other) or is_home(other, homes) }

  for at, member in members {
    invariant every _, count in votes { count > 0 }
    invariant every other: Address {
      (votes.get(other) else 0)
        == ((old votes).get(other) else 0)
          + members[..at].count(done => counts_for(done, other, counting, homes))
    }

    addresses = homes.get(member.photo) else continue
    copies_count = match counting {
      :as_last => has_stayed(member, homes)
      :as_earlier => false
      :everywhere => true
    }

    spec before = votes
    for seen, address in addresses {
      invariant every _, count in votes { count > 0 }
      invariant every other: Address {
        (votes.get(other) else 0)
          == (before.get(other) else 0)
            + Int(addresses[..seen].has(other) and counts_for(member, other, counting, homes))
      }

      if copies_count or not member.also_in.has(address) { votes.get_or_insert(address, 0) += 1 }
    }
  }

  votes
}

// Whether it's still shown, but only in galleries that it was in already.
fn has_stayed(member: Member, homes: Homes) -> Bool {
  homes.get(member.photo) is some(addresses)
    and addresses.all(address => member.also_in.has(address))
}

fn last_tally(gallery: Gallery, site: Whereabouts) -> Tally {
  claim result.is_last_of(gallery, site)
  claim every address, _ in result.votes { is_home(address, site.homes) }

  Tally {
    votes: with_votes(Votes(), gallery.members, :as_last, site.homes),
    undecided: gallery.members.count(member => site.doubted.has(member.photo)),
    shaky: shaky_photos(gallery, site),
  }
}

fn shaky_photos(gallery: Gallery, site: Whereabouts) -> List<PhotoId> {
  claim are_shaky(result, gallery.members, site)

  var shaky = List<PhotoId>()
  for at, member in gallery.members {
    invariant are_shaky(shaky, gallery.members[..at], site)

    if site.doubted.has(member.photo) and has_stayed(member, site.homes) {
      shaky.push(member.photo)
    }
  }

  shaky
}

// Adds the photographs that left earlier.
fn whole_tally(gallery: Gallery, last: Tally, site: Whereabouts) -> Tally {
  proved require last.is_last_of(gallery, site)
  claim result.is_whole_of(gallery, site)
  claim every address, _ in result.votes { last.votes.has(address) or is_home(address, site.homes) }

  Tally {
    votes: with_votes(last.votes, gallery.departed, :as_earlier, site.homes),
    undecided: last.undecided + gallery.departed.count(member => site.doubted.has(member.photo)),
    shaky: last.shaky,
  }
}

fn count_earlier_shown(gallery: Gallery, homes: Homes) -> Votes {
  proved require has_no_repeats(homes)
  claim has_earlier_shown(gallery, result, homes)

  with_votes(Votes(), gallery.departed, :everywhere, homes)
}

// An answer that names a vanished gallery shares its rule, and lapses while that one is gone.
fn answered_rule(gallery: Gallery, live: Set<Address>, rules: Map<Address, Rule>) -> Rule? {
  match try gallery.answer {
    :gone => :gone
    :successor(target) if live.has(target) => :moved(target)
    :successor(target) => if rules.get(target) is some(rule) and rule is not :gone {
      rule
    } else {
      none
    }
  }
}

fn counted_rule(gallery: Gallery, last: Tally, whole: Tally, site: Whereabouts) -> Rule {
  proved require last.is_last_of(gallery, site), whole.is_whole_of(gallery, site)
  claim has_counted_rule(gallery, result, site)
  claim if result is :moved(target) { is_home(target, site.homes) or whole.votes.has(target) }

  // Browsers remember a redirect, so one that still leads to some of the pictures is kept.
  if gallery.successor is some(chosen) {
    if gallery.is_shown_in(chosen, site) { return :moved(chosen) }
    if site.listed.has(chosen) and whole.undecided > 0 { return :on_hold }
  }

  // A photograph that was copied before it left doesn't count, but may show where the gallery went.
  if whole.votes.is_empty() and not gallery.has_any(site.held) {
    return if gallery.departed.any(member => site.homes.has(member.photo)) {
      :on_hold
    } else {
      :gone
    }
  }

  leader = clear_leader(whole.votes, whole.sway()) else return :on_hold

  // What a retired gallery shares with another may be no more than a title card.
  pageless = gallery.members.count(member => not site.homes.has(member.photo))
  if whole.firm_votes_for(leader, site) <= pageless { return :on_hold }

  // A gallery that took more of the last pictures may be this one under a new name.
  if last.could_outdo(leader) { :on_hold } else { :moved(leader) }
}

// The most that answers could take off one gallery's lead over another.
fn Tally.sway(self) -> Int { @undecided + @shaky.size }

// The votes for a gallery that no answer could take away.
fn Tally.firm_votes_for(self, gallery: Address, site: Whereabouts) -> Int {
  claim result == @votes_for(gallery) - @shaky.count(photo => is_in(photo, gallery, site.homes))

  @votes[gallery] - @shaky.count(photo => site.shows(photo, gallery))
}

// Whether another gallery has more votes, or could have if the undecided photographs went to it.
fn Tally.could_outdo(self, leader: Address) -> Bool {
  margin = (@votes.get(leader) else 0) - @sway()
  margin < 0 or @votes.any((address, count) => address != leader and count > margin)
}

// Returns the gallery that has the most votes however the undecided photographs turn out.
fn clear_leader(votes: Votes, sway: Int) -> Address? {
  claim if result is some(chosen) { wins_anyway(chosen, votes, sway) }
  claim if result is none and sway >= 0 {
    every address, _ in votes { not wins_anyway(address, votes, sway) }
  }

  leader = try votes.entry_list().max_by(vote => vote.value)
  margin = leader.value - sway
  is_clear = margin > 0 and votes.all((address, count) => address == leader.key or count < margin)
  if is_clear { leader.key } else { none }
}

spec fn wins_anyway(chosen: Address, votes: Votes, sway: Int) -> Bool {
  votes.get(chosen) is some(won)
    and won > sway
    and every other, count in votes { other == chosen or count + sway < won }
}
