import ./imports/import_file
import ./ledger { Publication }
import ./ledger_helpers { ledger_after }
import ./redirects { Rule }
import ./samples
import ./tables

// The pictures f1 and f2 have the names of the photographs a and b, and nothing else to go by.
fn publish_edits(edit state: Ledger) -> Publication {
  state.publish(samples.entries(["Sea,a,f1", "Sea,b,f2"]))
}

fn table_of(publication: Publication) -> FirstCandidates? {
  tables.first_candidates_in(tables.uncertain(publication))
}

fn refusal(take state: Ledger, written: Str, table: FirstCandidates? = none) -> Text {
  answer(edit state, [written], table) catch e { return e.reason }
  "accepted"
}

test "the same photograph keeps its address, and a new one doesn't inherit it" {
  var state = ledger_after(["Sea:ab"])
  _ = publish_edits(edit state)
  answer(edit state, ["F1=/sea/a"])
  answer(edit state, ["f200000000000000=new"])
  for _ in 0..2 {
    publication = publish_edits(edit state)
    expect publication.pages.keys() == ["/sea/a/", "/sea/b-2/"]
    expect publication.photo_rules == Map.of_pairs([("/sea/b/", Rule.gone)])
    expect publication.question_count() == 0
  }
}

test "an answer can be changed, and waits for its picture, but is final once published" {
  var state = ledger_after(["Sea:ab"])
  _ = publish_edits(edit state)
  answer(edit state, ["f1=new"])
  answer(edit state, ["f1=/sea/b/"])
  _ = state.publish(samples.layout("Sea:c"))
  expect publish_edits(edit state).photo_rules["/sea/b/"] == :moved("/sea/a-2/")
  expect refusal(state, "f1=new") == `no uncertain picture's checksum starts with "f1"`
}

test "a question whose picture has left the listing isn't answered by mistake" {
  var state = ledger_after(["Sea:ab"])
  _ = publish_edits(edit state)
  _ = state.publish(samples.entries(["Sea,b,f2"]))
  expect refusal(state, "f1=new") == `no uncertain picture's checksum starts with "f1"`
  expect refusal(state, "f=new") == "accepted"
  _ = publish_edits(edit state)
  expect refusal(state, "f1=new") == "accepted"
}

test "an answer about a picture has to name one question and a known address" {
  var state = ledger_after(["Sea:ab"])
  _ = publish_edits(edit state)
  expect refusal(state, "f1") == `"f1" isn't in the form QUESTION=ANSWER`
  expect refusal(state, "=new") == `no uncertain picture's checksum starts with ""`
  expect refusal(state, "f=new") == `several uncertain pictures' checksums start with "f"`
  expect refusal(state, "e=/moon/") == `no uncertain picture's checksum starts with "e"`
  expect refusal(state, "f1=/sea/") == `no photograph has had the address "/sea/"`
}

test "an address may be typed with its marks apart from their letters" {
  var state = ledger_after(["Sea:a Край:b", "Край:b"])
  answer(edit state, ["/sea/=/краи\u{306}/"])
  expect state.publish(samples.layout("Край:b")).gallery_rules["/sea/"] == :moved("/край/")
}

test "a photograph can be named by an address that was imported for it" {
  (imported, typed) = each(
    ("/Photos/42.html", "/Photos/42.html"),
    ("/?p=7", "/?p=7"),
    ("/old/", "/old"),
    ("/e\u{301}", "/e\u{301}"),
    ("/é", "/e\u{301}"),
    ("/é", "https://example.com/%C3%A9"),
  )

  var state = Ledger.empty()
  _ = import_file.record(edit state, samples.import_rows("{imported},b"))
  _ = state.publish(samples.layout("Sea:ab"))
  _ = publish_edits(edit state)
  answer(edit state, ["f1={typed}"])
  expect publish_edits(edit state).photo_rules["/sea/b/"] == :moved("/sea/a-2/")
}

test "an imported address that no photograph has is no answer" {
  var state = ledger_after(["Sea:ab"])
  target = each("f1", "/sea/", "gone")
  _ = import_file.record(edit state, samples.import_rows("/old,{target}"))
  _ = publish_edits(edit state)
  expect refusal(state, "f1=/old") == `no photograph has had the address "/old"`
}

test "a checksum that starts another can still be answered" {
  var state = ledger_after(["Sea:ab"])
  short = samples.checksum("f")
  entries = samples.entries(["Sea,a,{short}", "Sea,b,{short}1"])
  _ = state.publish(entries)
  answer(edit state, ["{short}=/sea/a/"])
  expect state.publish(entries).pages.keys() == ["/sea/a/"]
}

test "all of a gallery's pictures are answered, however its address is typed" {
  var state = ledger_after(["Sea:ab"])
  entries = samples.entries(["Край,a,f1", "Край,b,f2", "Край,a,f1"])
  table = table_of(state.publish(entries))
  expect answer(edit state, ["{each("/край/", "/край", "/краи\u{306}/")}=likeliest"], table)
    == [Answered { gallery: "/край/", count: 2 }]
  expect state.publish(entries).photo_rules
    == Map.of_pairs([("/sea/a/", Rule.moved("/край/a/")), ("/sea/b/", Rule.moved("/край/b/"))])
}

test "a gallery's pictures are those in the last listing, and other answers go on waiting" {
  var state = ledger_after(["Sea:abc"])
  _ = state.publish(samples.entries(["Sea,a,f1", "Sea,b,f2", "Sea,c,f3"]))
  answer(edit state, ["f1=/sea/a/"])
  table = table_of(state.publish(samples.entries(["Sky,c,f3", "Sea,b,f4"])))
  expect answer(edit state, ["/sea/=new"], table) == [Answered { gallery: "/sea/", count: 1 }]
  expect ["f1", "f2", "f3", "f4"].map(word => state.answers[samples.checksum(word)])
    == [:same_as(0), :lapsed, :awaited, :new]

  emptied = table_of(state.publish([]))
  expect refusal(state, "/sea/=new", emptied) == "the last publish asked about no picture in /sea/"
}

// Publishes the listings, settles, and publishes the last one again.
fn settled(listings: [List<Text>], answers: [Text]) -> Publication {
  var state = Ledger.empty(), table: FirstCandidates? = none
  for rows in listings { table = table_of(state.publish(samples.entries(rows))) }
  answer(edit state, answers, table)
  state.publish(samples.entries(listings[listings.size - 1]))
}

test "scans that were renumbered keep their addresses when they're exported again" {
  publication = settled(
    [
      ["Scans,1 as Anna,a", "Scans,2 as Ben,b", "Scans,3 as Cleo,c"],
      ["Scans,1 as Ben,b", "Scans,2 as Cleo,c"],
      ["Scans,1 as Ben,d", "Scans,2 as Cleo,e"],
    ],
    ["/scans/=likeliest"],
  )
  expect publication.pages.keys() == ["/scans/ben/", "/scans/cleo/"]
  expect publication.photo_rules == Map.of_pairs([("/scans/anna/", Rule.gone)])
}

test "a photograph on hold is likelier than any number that are still listed" {
  rolls = List.filled_by(5, n => "Scans,roll{n}/01 as Roll {n},a{n}")
  publication = settled(
    [rolls + ["Scans,last/01 as Last,b"], rolls + ["Scans,last/01 as Last,f"]],
    ["/scans/=likeliest"],
  )
  expect publication.pages.has("/scans/last/") and publication.photo_rules.is_empty()
}

test "a former name doesn't hide which gallery a photograph was in" {
  publication = settled(
    [
      ["Paris,001 as Louvre,a", "Rome,001 as Forum,b"],
      ["Paris,paris-001 as Louvre,c,,001", "Rome,rome-001 as Forum,d,,001"],
    ],
    ["/paris/=likeliest", "/rome/=likeliest"],
  )
  expect publication.pages.keys() == ["/paris/louvre/", "/rome/forum/"]
}

test "a corrected clock doesn't lose to an undated namesake" {
  publication = settled(
    [
      ["Scans,001 as Old,a", "Jones,001 as Vows,b,07:00:00"],
      ["Jones,001 as Vows,b,07:00:00"],
      ["Jones,001 as Vows,c,06:00:00"],
    ],
    ["/jones/=likeliest"],
  )
  expect publication.pages.keys() == ["/jones/vows/"]
  expect publication.photo_rules == Map.of_pairs([("/scans/old/", Rule.gone)])
}

test "likeliest doesn't guess between the frames of a burst" {
  publication = settled(
    [
      ["Sea,x as One,a,08:00:00", "Sea,y as Two,b,08:00:00"],
      ["Sea,p as One,c,08:00:00", "Sea,q as Two,d,08:00:00"],
    ],
    ["/sea/=likeliest"],
  )
  expect publication.picture_questions.size == 2 and publication.held.size == 2
}

test "likeliest doesn't take a picture for a photograph that's still listed" {
  publication =
    settled([["Sea,h as House,a"], ["Sea,h as House,a", "Sea,b/h as Hut,b"]], ["/sea/=likeliest"])
  expect publication.pages.keys() == ["/sea/house/"]
}

test "likeliest doesn't give one photograph to two pictures, in any galleries" {
  publication = settled(
    [["Sea,1 as Rock,a"], ["Sea,1 as Rock,b", each("Sea,1 as Gull,c", "Sky,1 as Gull,c")]],
    ["/sea/=likeliest"],
  )
  expect publication.pages.is_empty()
}

test "a photograph that ties for another picture is skipped, even if it isn't shown there" {
  days = List.filled_by(7, n => "Day {n},01,a{n}")
  publication = settled([days, ["Day 6,01,e", "Other,01,f"]], ["f=new", "/day-6/=likeliest"])
  expect publication.pages.keys() == ["/other/01/"]
}

test "a skipped picture keeps the answer that it has" {
  publication = settled(
    [["Sea,1 as Rock,a"], ["Sea,1 as Gull,b", "Sea,1 as Rock,c"]],
    ["b=new", "c=/sea/rock/", "/sea/=likeliest"],
  )
  expect publication.pages.keys() == ["/sea/gull/", "/sea/rock/"]
  expect publication.pages.map((_, page) => page.photo) == [1, 0]
}

test "only a gallery with an uncertain picture can have its pictures answered" {
  var state = ledger_after(["Sea:ab Sky:c"])
  table = table_of(state.publish(samples.entries(["Coast,a,f1", "Sky,c,c"])))
  gallery = each("/sea/", "/sky/", "/moon/", "/Coast/", "/coast/a/", "/")
  expect refusal(state, "{gallery}={each("new", "likeliest")}", table)
    == "the last publish asked about no picture in {gallery}"
  expect refusal(state, "f1=likeliest") == `no photograph has had the address "likeliest"`
}

test "the table reads back whatever the names, or as a spreadsheet saves it" (file: Text) {
  var state = ledger_after(["Sea:a"])
  checksum = samples.checksum(each("f", "1", "0", "1e"))
  var entries = samples.entries(["Coast,x,{checksum},,a"])
  entries[0].file = file
  written = tables.uncertain(state.publish(entries))
  text = each(written, "\u{feff}{written.replace("\n", "\r\n").replace(",", ";")}")
  expect tables.first_candidates_in(text) == Map.of_pairs([(checksum, Address("/sea/a/"))])
}

test "a gallery that's called New can still be a successor" {
  var state = ledger_after(["Sea:ab", "New:a West:b"])
  expect answer(edit state, ["/sea/=/new"]).is_empty()
  expect state.publish(samples.layout("New:a West:b")).gallery_rules["/sea/"] == :moved("/new/")
}

test "a gallery's answer holds while its successor is live" {
  var state = ledger_after(["Sea:ab", "North:a West:b Other:c"])
  answer(edit state, ["/sea=/other"])
  expect state.publish(samples.layout("North:ab Other:c")).gallery_rules["/sea/"]
    == :moved("/other/")
  expect state.publish(samples.layout("North:abc")).gallery_rules["/sea/"] == :moved("/north/")
}

test "a gallery's answer follows its successor's renaming, and lapses if that one is gone" {
  var state = ledger_after(["Sea:abc", "North:ac West:b"])
  answer(edit state, ["/sea/=/west/"])
  for name in ["one", "two"] {
    expect state.publish(samples.layout("North:ac {name}:b")).gallery_rules["/sea/"]
      == :moved("/{name}/")
  }

  expect state.publish(samples.layout("North:ac")).gallery_rules["/sea/"] == :moved("/north/")
}

test "a gallery's answer waits while its successor is on hold" {
  var state = ledger_after([each("Sea:a West:bc", "Sea:1 West:bc"), "North:1 West:bc"])
  answer(edit state, ["/sea/=/west/"])
  doubtful = each(samples.entries(["West,b,f"]), samples.layout("Up:b Down:c"))
  publication = state.publish(samples.layout("North:1") + doubtful)
  expect publication.gallery_rules["/west/"] == :on_hold
  expect publication.gallery_rules["/sea/"] == :on_hold
  expect publication.question_count() == 1
}

test "a gallery's answer follows its successor's own answer" {
  var state = ledger_after(["Sea:a Sky:b Home:c", "Sky:b Home:c"])
  answer(edit state, ["/sea/=/sky/"])
  _ = state.publish(samples.layout("Home:c"))
  answer(edit state, ["/sky/=/home/"])
  expect state.publish(samples.layout("House:c")).gallery_rules["/sea/"] == :moved("/house/")
}

test "answers that were edited by hand into a circle lapse" {
  var state = ledger_after(["Sea:a Sky:b", "Coast:a"])
  state.galleries["/sea/"].answer = :successor("/sky/")
  state.galleries["/sky/"].answer = :successor("/sea/")
  expect state.publish(samples.layout("Coast:a")).gallery_rules["/sea/"] == :moved("/coast/")
}

test "an answer overrides the photographs that left earlier" {
  var state = ledger_after(["Sea:abc", "Coast:ab Sea:c", "Coast:ab Misc:c"])
  answer(edit state, ["/sea/=/misc/"])
  expect state.publish(samples.layout("Coast:ab Misc:c")).gallery_rules["/sea/"] == :moved("/misc/")
  answer(edit state, ["/sea/=gone"])
  expect state.publish(samples.layout("Coast:ab")).gallery_rules["/sea/"] == :gone
}

test "a gallery can be declared gone, until it returns" {
  var state = ledger_after(["Sea:ab", "Coast:ab"])
  answer(edit state, ["/sea/=gone"])
  expect state.publish(samples.layout("Coast:ab")).gallery_rules["/sea/"] == :gone
  _ = state.publish(samples.layout("Sea:ab"))
  expect state.publish(samples.layout("Coast:ab")).gallery_rules["/sea/"] == :moved("/coast/")
}

test "only a vanished gallery can be answered for, and only with a live one" {
  state = ledger_after(["Sea:ab Sky:c", "Coast:ab"])
  expect refusal(state, "/coast/=gone") == "/coast/ isn't a gallery that has vanished"
  expect refusal(state, "/moon/=gone") == "/moon/ isn't a gallery that has vanished"
  expect refusal(state, "/sea/=/sky/") == `"/sky/" is neither gone nor a live gallery's address`
}

type Room = sea | sky | best | home | away

// She publishes one gallery, and may then name it as the successor of any that have vanished.
data Visit { room: Room, answers_for: List<Room> }

// Only a successor that's gone lets anything else decide.
fn check_answers(chosen: Map<Text, Text>, rules: Map<Address, Rule>) {
  for vanished, successor in chosen {
    followed = rules.get(successor) else :moved(successor)
    if followed is not :gone { expect rules[vanished] == followed }
  }
}

test "an answered gallery leads wherever its successor does" (visits: List<Visit>) {
  var state = Ledger.empty(), chosen = Map<Text, Text>()
  for at, visit in visits {
    live = "/{visit.room}/"
    _ = chosen.swap_remove(live)

    // It shares a picture with the gallery before it, and so inherits just that one's link unasked.
    rules = state.publish(samples.layout("{visit.room}:{at % 10}{(at + 1) % 10}")).gallery_rules
    check_answers(chosen, rules)
    for room in visit.answers_for {
      if not rules.has("/{room}/") { continue }
      answer(edit state, ["/{room}/={live}"])
      chosen["/{room}/"] = live
    }

    // Suppose that it's next divided evenly, or has only an uncertain picture.
    divided = samples.layout("up:{at % 10} down:{(at + 1) % 10}")
    for entries in [divided, samples.entries(["{visit.room},{at % 10},f"])] {
      var supposed = copy state
      check_answers(chosen, supposed.publish(entries).gallery_rules)
    }
  }
}
