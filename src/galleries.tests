import ./ledger { Ledger }
import ./ledger_helpers { ledger_after }
import ./listing { Entry }
import ./redirects { Rule }
import ./samples
import ./settle

// Publishes each layout in turn, and returns the last one's rule for /sea/.
fn sea_after(layouts: [Text]) -> Rule? {
  var state = ledger_after(layouts[..layouts.size - 1])
  state.publish(samples.layout(layouts[layouts.size - 1])).gallery_rules.get("/sea/")
}

test "a renamed gallery leads to its new name, however often that changes" {
  expect sea_after(["Sea:ab", "Coast:ab"]) == :moved("/coast/")
  expect sea_after(["Sea:ab", "Coast:ab", "Shore:ab"]) == :moved("/shore/")
  expect sea_after(["Sea:ab", "Coast:ab", "Sea:ab"]) is none
}

test "a divided gallery leads to where most of its pictures went" {
  expect sea_after(["Sea:abcd", "North:a West:bc South:d"]) == :moved("/west/")
  expect sea_after(["Sea:abc", "North:a123 West:bc"]) == :moved("/west/")
}

test "an even split is on hold, and a second run doesn't break the tie" {
  expect sea_after(["Sea:abcd", "North:ab West:cd"]) == :on_hold
  expect sea_after(["Sea:abcd", "North:ab West:cd", "West:cd North:ab"]) == :on_hold
}

test "a gallery is gone when all its pictures are" {
  expect sea_after(["Sea:ab Sky:c", "Sky:c"]) == :gone
  expect sea_after(["Sea:ab", "Coast:ab", "Coast:c"]) == :gone
  expect sea_after(["Sea:ab", "", "Coast:a"]) == :on_hold
  expect sea_after(["Sea:abc", "", "Coast:ab"]) == :moved("/coast/")
}

test "a gallery that already had the pictures only counts for those that didn't move" {
  expect sea_after(["Sea:abc All:abc", "All:abc Coast:abc"]) == :moved("/coast/")
  expect sea_after(["Sea:abc All:abc", "All:abc North:a West:bc"]) == :moved("/west/")
  expect sea_after(["Sea:abc All:abc", "All:abc Coast:a"]) == :moved("/all/")
}

// Every client's gallery has the title card f.
test "a retired gallery doesn't lead to another client's for sharing its card" {
  expect sea_after(["Sea:af Brown:bf Green:cf", "Brown:bf Green:cf Jones:df"]) == :on_hold
  expect sea_after(["Sea:af Brown:bf Green:cf", "Brown:bf Green:cf", "Brown:bf Green:cf Jones:df"])
    == :on_hold
  expect sea_after(["Sea:af Brown:bf", "Brown:bf"]) == :on_hold
  expect sea_after(["Sea:af Brown:bf", "Brown:bf Coast:af"]) == :moved("/coast/")
}

test "a successor is kept while it shows any of the pictures" {
  expect sea_after(["Sea:abc", "Coast:abc", "Coast:a Best:abc"]) == :moved("/coast/")
  expect sea_after(["Sea:abc", "Coast:abc", "Coast:d Best:abc"]) == :moved("/best/")
}

test "a merged gallery follows its own pictures when the merger is divided" {
  expect sea_after(["Sea:a Sky:bcd", "Sky:abcd", "Day:bcd Night:a"]) == :moved("/night/")
}

test "pictures that left earlier count when the last ones are withdrawn" {
  expect sea_after(["Sea:abcd", "Coast:abc Sea:d", "Coast:abc"]) == :moved("/coast/")
}

test "the whole count's leader is asked about if another took more of the last pictures" {
  expect sea_after(["Sea:abcd", "Coast:abc Sea:d", "Coast:abc Misc:d"]) == :on_hold
  expect sea_after(["Sea:abcd", "Coast:ab Sea:cd", "Coast:abc Misc:d"]) == :moved("/coast/")
  expect sea_after(["Sea:abc", "Coast:a Sea:bc", "Coast:a Misc:bc"]) == :moved("/misc/")
}

test "an earlier photograph doesn't count for a gallery that it was already in" {
  expect sea_after(["Sea:ab All:a", "Sea:b All:a Coast:a", "All:a Coast:a"]) == :on_hold
  expect sea_after(["Sea:abc All:ac", "Sea:b All:ac Coast:ac", "All:ac Coast:ac"])
    == :moved("/coast/")
  expect sea_after(["Sea:ab All:a", "Sea:b All:a", "All:a"]) == :on_hold
}

test "a gallery that was moved by copying is on hold while any of the copies is shown" {
  copied: List<Text> = ["Sea:abc", "Sea:abc Coast:ab", "Sea:c Coast:ab"]
  expect sea_after(copied + ["Coast:ab"]) == :on_hold
  expect sea_after(copied + ["Coast:ab", "Coast:d"]) == :gone
  expect sea_after(copied + ["", "Coast:b"]) == :on_hold
  expect sea_after(copied + ["Coast:ab Misc:c"]) == :moved("/misc/")
}

test "a photograph that left and came back counts once, from when it was last shown" {
  expect sea_after(["Sea:ab", "Sea:b North:a", "Sea:ab", "North:a West:b"]) == :on_hold
  expect sea_after([
    "Sea:abc",
    "Sea:bc North:a",
    "Sea:abc",
    "Sea:c North:a West:b",
    "North:a West:b",
  ]) == :on_hold
  expect sea_after(["Sea:ab", "Sea:b Best:a", "Sea:ab Best:a", "Sea:b Best:a", "Best:a"])
    == :on_hold
}

test "a photograph counts after a withdrawal, and after its gallery's name is used again" {
  expect sea_after(["Sea:ab", "Sea:b", "", "Coast:a"]) == :on_hold
  expect sea_after(["Sea:abc", "Sea:b", "", "Coast:ac"]) == :moved("/coast/")
  expect sea_after(["Sea:ab", "Coast:ab", "Coast:ab Sea:c", "Coast:ab"]) == :moved("/coast/")
}

test "a successor is kept while it shows an earlier photograph" {
  expect sea_after(["Sea:abcd", "Coast:abc Sea:d", "Coast:abcd", "Coast:a Best:bcd"])
    == :moved("/coast/")
  expect sea_after(["Sea:ab All:ab", "Sea:b All:ab", "All:ab", "All:a"]) == :moved("/all/")
}

test "a photograph's link prefers its gallery's successor" {
  var state = ledger_after(["Best:a Sea:ab"])
  expect state.publish(samples.layout("Best:a Coast:ab")).photo_rules["/sea/a/"]
    == :moved("/coast/a/")
}

// Like `sea_after`, from "Sea:abcd" and then `before`, with more rows in the last listing. The row
// Sea,a,f is an uncertain match for the photograph a.
fn sea_with_doubts(layout: Str, doubtful: [Text], before: Str = "Sea:abcd") -> Rule? {
  var state = ledger_after(["Sea:abcd", before])
  state.publish(samples.layout(layout) + samples.entries(doubtful)).gallery_rules.get("/sea/")
}

test "a successor is only chosen if no uncertain picture could change it" {
  expect sea_with_doubts("North:bcd", ["West,a,f"]) == :moved("/north/")
  expect sea_with_doubts("North:bc West:d", ["West,a,f"]) == :on_hold
  expect sea_with_doubts("North:b", ["West,a,f"]) == :on_hold
  expect sea_with_doubts("", ["West,a,f"]) == :on_hold
}

test "an earlier photograph on hold could change the whole count" {
  expect sea_with_doubts("", ["West,a,f"], before: "North:abc Sea:d") == :on_hold
  expect sea_with_doubts("North:b", ["West,a,f"], before: "North:abc Sea:d") == :on_hold
  expect sea_with_doubts("North:bc", ["West,a,f"], before: "North:abc Sea:d") == :moved("/north/")
}

test "a last picture on hold could give another gallery more of the last pictures" {
  expect sea_with_doubts("North:bcd", ["West,a,f"], before: "North:bcd Sea:a") == :on_hold
  expect sea_with_doubts("North:bcd", ["West,a,f"], before: "North:cd Sea:ab") == :moved("/north/")
}

test "a listed gallery is on hold while it has only uncertain pictures" {
  expect sea_with_doubts("North:bcd", ["Sea,a,f"]) == :on_hold
}

test "a photograph on hold still counts as part of its gallery" {
  var state = ledger_after(["Sea:abc"])
  _ = state.publish(samples.entries(["Sea,a,f", "Sea,b,b", "Sea,c,c"]))
  expect state.publish(samples.layout("Coast:ac")).gallery_rules["/sea/"] == :moved("/coast/")
}

// Publishes the layouts, the last with some uncertain rows, and again once they're settled. Returns
// the rules for /sea/ before and after that.
fn sea_around_answers(layouts: [Text], doubtful: [Text], answers: [Text]) -> (Rule, Rule) {
  var state = ledger_after(layouts[..layouts.size - 1])
  entries = samples.layout(layouts[layouts.size - 1]) + samples.entries(doubtful)
  before = state.publish(entries).gallery_rules["/sea/"]
  settle.answer(edit state, answers)
  (before, state.publish(entries).gallery_rules["/sea/"])
}

test "a successor waits for a second export of a photograph that's still listed" {
  expect sea_around_answers(
    ["Sea:ab All:ab", "All:ab"],
    ["Coast,a,e,,a", "Coast,b,f,,b"],
    ["e=/sea/a/", "f=/sea/b/"],
  ) == (:on_hold, :moved("/coast/"))
}

test "a successor waits for withdrawn photographs that may have returned" {
  expect sea_around_answers(
    ["Sea:abc", "", "North:c"],
    ["West,a,e", "West,b,f"],
    ["e=/sea/a/", "f=/sea/b/"],
  ) == (:on_hold, :moved("/west/"))
}

test "a successor isn't given up while it may still show one of the pictures" {
  layouts: List<Text> = ["Sea:abcd", "Coast:abcd1", "Coast:1 Best:bcd"]
  expect sea_around_answers(layouts, ["Coast,a,f"], ["f=/sea/a/"]) == (:on_hold, :moved("/coast/"))
  expect sea_around_answers(layouts, ["Coast,a,f"], ["f=new"]) == (:on_hold, :moved("/best/"))
}

test "a second export can take a vote from one gallery as it gives one to another" {
  second: List<Text> = ["Coast,a,f,,a"]
  expect sea_around_answers(["Sea:ab All:ab", "All:ab"], second, ["f=/sea/a/"])
    == (:on_hold, :on_hold)
  expect sea_around_answers(["Sea:abc All:abc", "All:abc"], second, ["f=/sea/a/"])
    == (:moved("/all/"), :moved("/all/"))
  expect sea_around_answers(["Sea:ab", "North:ab"], second, ["f=/sea/a/"])
    == (:moved("/north/"), :moved("/north/"))
}

test "a count that's only just above the withdrawn pictures waits if an answer could lower it" {
  expect sea_around_answers(["Sea:abc12 All:abc", "All:abc"], ["Coast,a,f,,a"], ["f=/sea/a/"])
    == (:on_hold, :on_hold)
  expect sea_around_answers(["Sea:abc12 All:abc", "All:abc"], ["Coast,a,f,,a"], ["f=new"])
    == (:on_hold, :moved("/all/"))
  expect sea_around_answers(
    ["Sea:abcde123 Best:a", "Coast:bcde Best:a"],
    ["West,a,f,,a"],
    ["f=/sea/a/"],
  ) == (:moved("/coast/"), :moved("/coast/"))
}

test "a gallery stays gone while its photograph's return is only a question" {
  expect sea_around_answers(["Sea:a", "", ""], ["Coast,a,f"], ["f=/sea/a/"])
    == (:gone, :moved("/coast/"))
}

test "a successor that has vanished isn't waited for" {
  expect sea_around_answers(["Sea:abc", "Coast:abc", "Shore:bc"], ["Shore,a,f"], ["f=/sea/a/"])
    == (:moved("/shore/"), :moved("/shore/"))
}

type Room = sea | sky | best | home
type Print = a | b | c | d
type Layout = List<(Room, Print)>

// The rule as README.md words it, for a gallery that has just vanished.
fn modelled_rule(vanished: Room, before: Layout, now: Layout) -> Rule {
  prints = Print.all.filter(print => before.has((vanished, print)))
  scores = Room.all.map(room => prints.count(print => {
    went_anywhere =
      Room.all.any(other => now.has((other, print)) and not before.has((other, print)))
    now.has((room, print)) and not (went_anywhere and before.has((room, print)))
  }))

  withdrawn = prints.count(print => not now.any(place => place.1 == print))
  match Room.all.filter(room => scores[Int(room)] == scores.max()) {
    _ if scores.sum() == 0 => :gone
    [winner] if scores[Int(winner)] > withdrawn => :moved("/{winner}/")
    else => :on_hold
  }
}

fn entries_for(layout: Layout) -> List<Entry> {
  samples.layout(layout.map(((room, print)) => "{room}:{print}").join(" "))
}

test "the successor matches a simple model" (before: Layout, after: Layout, vanished: Room) {
  now = after.filter(place => place.0 != vanished)
  var state = Ledger.empty()
  _ = state.publish(entries_for(before))
  rule = state.publish(entries_for(now)).gallery_rules.get("/{vanished}/")
  if before.any(place => place.0 == vanished) {
    expect rule == modelled_rule(vanished, before, now)
  } else {
    expect rule is none
  }
}
