// Every gallery that was ever published, and the choice of a successor for one that has vanished.
import json { Json }
import ./address { Address }
import ./address_book { Page }
import ./catalog { PhotoId }
import ./redirects { Rule }

// `also_in` has the other galleries that showed the photograph at the same time.
pub data Member { photo: PhotoId, also_in: List<Address> = [] }

// What the photographer has said about a vanished gallery.
pub type Answer = successor(Address) | gone

pub data Gallery {
  is_live: Bool,
  members: List<Member>,  // As of the last publication in which it was live.
  successor: Address? = none,
  answer: Answer? = none,
}

pub Gallery is Json

// How many of a vanished gallery's photographs went to each live gallery.
pub type Votes = Map<Address, Int>

// A vanished gallery with no clear successor. `undecided` counts its photographs that are on hold.
pub data Question { gallery: Address, votes: Votes, undecided: Int }

pub data Outcome { rules: Map<Address, Rule>, questions: List<Question> }

// The galleries that each live photograph is in.
type Homes = Map<PhotoId, List<Address>>

// Records what the live galleries hold, and makes a rule for each of the others. A gallery that's
// listed isn't live if all its pictures are uncertain, since it has nothing to show yet.
pub fn update(
  edit known: Map<Address, Gallery>,
  pages: Map<Address, Page>,
  listed: Set<Address>,
  held: Set<PhotoId>,
) -> Outcome {
  homes = homes_of(pages)
  live = live_galleries(homes)
  var rules = Map<Address, Rule>(), questions = List<Question>()
  for address in known.keys() {
    if live.has(address) { continue }
    edit gallery = known[address]
    gallery.is_live = false
    if listed.has(address) {
      rules[address] = :on_hold
      continue
    }

    votes = gallery.votes(homes)
    undecided = gallery.members.count(member => held.has(member.photo))
    rule = gallery.answered_rule(live) else gallery.rule(votes, undecided, homes)
    match rule {
      :moved(target) => gallery.successor = target
      :gone => gallery.successor = none
      :on_hold => questions.push(Question { gallery: address, votes, undecided })
    }

    rules[address] = rule
  }

  for address, members in live {
    // A photograph on hold may turn out never to have left.
    waiting = known.get(address)?.members.filter(member => held.has(member.photo)) else []
    known[address] = Gallery { is_live: true, members: members + waiting }
  }

  Outcome { rules, questions }
}

fn homes_of(pages: Map<Address, Page>) -> Homes {
  var homes = Homes()
  for _, page in pages {
    homes.get_or_insert(page.photo, []).push_unique(page.entry.gallery_address)
  }

  homes
}

fn live_galleries(homes: Homes) -> Map<Address, List<Member>> {
  var live = Map<Address, List<Member>>()
  for photo, addresses in homes {
    for address in addresses {
      also_in = addresses.filter(other => other != address)
      live.get_or_insert(address, []).push(Member { photo, also_in })
    }
  }

  live
}

// A photograph counts for the galleries that it moved to. It only counts for those that it was in
// already if it moved nowhere, or an "All work" gallery would tie with every renamed one.
fn Gallery.votes(self, homes: Homes) -> Votes {
  var votes = Votes()
  for member in @members {
    addresses = homes.get(member.photo) else continue
    has_moved = addresses.any(address => not member.also_in.has(address))
    for address in addresses {
      if not (has_moved and member.also_in.has(address)) { votes.increment(address) }
    }
  }

  votes
}

// An answer lapses if the successor that it names vanishes too.
fn Gallery.answered_rule(self, live: Map<Address, List<Member>>) -> Rule? {
  match try @answer {
    :gone => :gone
    :successor(target) => if live.has(target) { :moved(target) } else { none }
  }
}

fn Gallery.rule(self, votes: Votes, undecided: Int, homes: Homes) -> Rule {
  // Browsers remember a redirect, so one that still leads to some of the pictures is kept.
  if @successor is some(chosen) and @is_shown_in(chosen, homes) { return :moved(chosen) }
  if votes.is_empty() and undecided == 0 { return :gone }
  if clear_leader(votes, undecided) is some(leader) { :moved(leader) } else { :on_hold }
}

fn Gallery.is_shown_in(self, other: Address, homes: Homes) -> Bool {
  @members.any(member => homes.get(member.photo) is some(addresses) and addresses.has(other))
}

// Returns the gallery that has the most votes however the undecided photographs turn out.
fn clear_leader(votes: Votes, undecided: Int) -> Address? {
  claim if result is some(chosen) { wins_anyway(chosen, votes, undecided) }
  claim if result is none and undecided >= 0 {
    every address, _ in votes { not wins_anyway(address, votes, undecided) }
  }

  leader = try votes.entry_list().max_by(vote => vote.value)
  margin = leader.value - undecided
  is_clear = margin > 0 and votes.all((address, count) => address == leader.key or count < margin)
  if is_clear { leader.key } else { none }
}

spec fn wins_anyway(chosen: Address, votes: Votes, undecided: Int) -> Bool {
  votes.get(chosen) is some(won)
    and won > undecided
    and every other, count in votes { other == chosen or count + undecided < won }
}
