// Random histories of galleries, against a model of README.md's rule for a vanished one. The model
// keeps every publication, and reads them all again for each answer.
import ./ledger { Ledger, Publication }
import ./ledger_helpers { reloaded }
import ./listing { Entry }
import ./recognition { Answer }
import ./samples

type Room = sea | sky | best | home
type Print = a | b | c | d | e

// One publication. A held print is replaced by an uncertain match.
data Site { shown: List<(Room, Print)>, held: List<Print> = [] }

type Edit =
  | show(Print, Room)
  | hide(Print, Room)
  | move(Print, Room)
  | move_all(Room, Room)
  | withdraw(Print)
  | withdraw_all(Room)
  | hold(Print)

fn Site.shows(self, room: Room, print: Print) -> Bool { @shown.has((room, print)) }
fn Site.is_live(self, room: Room) -> Bool { @shown.any(place => place.0 == room) }

fn Site.after(self, edits: [Edit]) -> Site {
  var shown = copy @shown, held = copy @held
  for change in edits {
    if change is :move(print, _) | :withdraw(print) | :hold(print) {
      shown.retain(place => place.1 != print)
      held.retain(other => other != print)
    }

    match change {
      :show(print, room) | :move(print, room) => shown.push_unique((room, print))
      :hide(print, room) => shown.retain(place => place != (room, print))
      :move_all(from, to) => for edit place in shown {
        if place.0 == from { place.0 = to }
      }
      :withdraw(_) => {}
      :withdraw_all(room) => shown.retain(place => place.0 != room)
      // One that was already gone stays gone while it's asked about.
      :hold(print) => if @held.has(print) or @shown.any(place => place.1 == print) {
        held.push(print)
      }
    }
  }

  held.retain(print => not shown.any(place => place.1 == print))
  Site { shown, held }
}

fn Site.entries(self) -> List<Entry> {
  rows = @shown.map(((room, print)) => "{room},{print},{print}")
    + @held.map(print => "Inbox,{print},f{print}")
  samples.entries(rows)
}

// What's known of one of a vanished gallery's photographs.
data Trace { print: Print, is_last: Bool, is_shown: Bool, counts_for: List<Room> }

fn trace_of(print: Print, vanished: Room, history: [Site]) -> Trace? {
  at = try history.find_last_where(site => site.shows(vanished, print))
  is_last = history[at + 1..].all(site => not site.is_live(vanished) or site.held.has(print))
  homes = Room.all.filter(room => history[history.size - 1].shows(room, print))
  new_homes = homes.filter(room => not history[at].shows(room, print))
  Trace {
    print,
    is_last,
    is_shown: not homes.is_empty(),
    counts_for: if is_last and new_homes.is_empty() { homes } else { new_homes },
  }
}

fn score(room: Room, traces: [Trace]) -> Int { traces.count(each => each.counts_for.has(room)) }

fn rule_by_count(traces: [Trace]) -> Rule {
  last = traces.filter(each => each.is_last)
  if traces.all(each => each.counts_for.is_empty()) {
    return if traces.any(each => not each.is_last and each.is_shown) { :on_hold } else { :gone }
  }

  winner = Room.all.first_where(
    room => Room.all.all(
      other => other == room
        or (score(other, traces) < score(room, traces) and score(other, last) <= score(room, last))
    )
  )
  pageless = last.count(each => not each.is_shown)
  if winner is some(room) and score(room, traces) > pageless {
    :moved("/{room}/")
  } else {
    :on_hold
  }
}

fn modelled_rule(traces: [Trace], now: Site, successor: Room?) -> Rule {
  if successor is some(room) and traces.any(each => now.shows(room, each.print)) {
    return :moved("/{room}/")
  }

  // A photograph on hold may turn out to be in the successor, which would then be kept.
  if successor is some(room)
      and now.is_live(room)
      and traces.any(each => now.held.has(each.print)) {
    return :on_hold
  }

  // The photographs on hold may be withdrawn, or may count for any gallery. The vanished gallery's
  // own room has no votes, so it stands for a new one.
  rule = rule_by_count(traces)
  is_sure = Room.all.all(
    room => rule == rule_by_count(traces.map(each => if now.held.has(each.print) {
      Trace { ..each, is_shown: true, counts_for: [room] }
    } else {
      each
    }))
  )
  if is_sure { rule } else { :on_hold }
}

// Returns the gallery's successor, which the next publication may keep.
fn check_room(room: Room, history: [Site], successor: Room?, publication: Publication) -> Room? {
  now = history[history.size - 1]
  traces = Print.all.filter_map(print => trace_of(print, room, history))
  rule = publication.gallery_rules.get("/{room}/")
  if now.is_live(room) or traces.is_empty() {
    expect rule is none
    return none
  }

  expect rule == modelled_rule(traces, now, successor)
  question = publication.gallery_questions.first_where(asked => asked.gallery == "/{room}/")
  expect (question is not none) == (rule == :on_hold)
  asked = question else return Room.all.first_where(other => rule == :moved("/{other}/"))
  expect asked.tally.undecided == traces.count(each => now.held.has(each.print))
  candidates = Room.all.filter(other => score(other, traces) > 0)
  expect asked.tally.votes == Map.of(candidates, other => ("/{other}/", score(other, traces)))
  for other in Room.all {
    shown = traces.count(each => not each.is_last and now.shows(other, each.print))
    expect asked.earlier_shown.get("/{other}/")
      == if candidates.is_empty() and shown > 0 { shown } else { none }
  }

  successor
}

fn history_of(visits: [List<Edit>]) -> List<Site> {
  var history: List<Site> = [Site { shown: Print.all.map(print => (Room.sea, print)) }]
  for edits in visits { history.push(history[history.size - 1].after(edits)) }
  history
}

test "successors match the model through any history" (visits: List<List<Edit>>) {
  history = history_of(visits)
  var state = Ledger.empty(), successors: List<Room?> = Room.all.map(_ => none)
  for at, site in history {
    publication = state.publish(site.entries())
    state = reloaded(state)
    for room in Room.all {
      successors[Int(room)] =
        check_room(room, history[..at + 1], successors[Int(room)], publication)
    }
  }
}

// A new file with a print's former name, which is asked about. She knows whether it's that print.
data Lookalike { room: Room, print: Print, is_same: Bool }

type Lookalikes = List<Lookalike> where it.size <= 3

// This uses no model. The truth is what the program does when it has the answers beforehand.
test "no successor depends on an open question" (visits: List<List<Edit>>, lookalikes: Lookalikes) {
  rows = List.filled_by(lookalikes.size, at => {
    "{lookalikes[at].room},export,1{at},,{lookalikes[at].print}"
  })

  var state = Ledger.empty()
  for at, site in history_of(visits) {
    if at > 0 {
      entries = Site { shown: site.shown }.entries() + samples.entries(rows)
      check_late_answers(state, entries, lookalikes)
    }

    _ = state.publish(site.entries())
  }
}

fn check_late_answers(take state: Ledger, entries: [Entry], lookalikes: [Lookalike]) {
  answers = Map.of(List.filled_by(lookalikes.size, at => at), at => {
    photo = state.catalog.pictures[samples.checksum("{lookalikes[at].print}")]
    answer: Answer = if lookalikes[at].is_same { :same_as(photo) } else { :new }
    (samples.checksum("1{at}"), answer)
  })

  var informed = Ledger { ..state, answers }
  truth = informed.publish(entries).gallery_rules
  for vanished, rule in state.publish(entries).gallery_rules {
    if rule is :moved(_) { expect truth.get(vanished) == rule }
  }

  state.answers = answers
  expect state.publish(entries).gallery_rules == truth
}
