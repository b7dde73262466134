// A simulated photographer edits her portfolio at random, and knows which photograph each file
// really is. After every publication, the written tables are checked against what she knows.
import csv
import json
import ./ledger { Ledger, Publication }
import ./reports
import ./samples
import ./settle

// Two frames of a burst, two unrelated shots, and a scan with no capture details.
table Shot     | taken: Str {
  first_frame  | "06:00:00"
  second_frame | "06:00:00"
  noon         | "12:00:00"
  dusk         | "21:00:00"
  scan         | ""
}

type Room = sea | sky | best

table File | text: Str {
  x        | "x"
  y        | "y"
  x2       | "x 2"
}

type Edit =
  | show(Shot, Room)
  | hide(Shot, Room)
  | move_all(Room, Room)
  | rename(Shot, File)
  | export(Shot)
  | export_all

// After her edits she publishes, and may then answer the questions about pictures.
data Visit { edits: List<Edit>, answers: Bool }

type World {
  state: Ledger = Ledger.empty(),
  shown: List<(Shot, Room)> = Shot.all.map(shot => (shot, Room.sea)),
  files: List<File> = Shot.all.map(_ => File.x),
  exports: List<Int> = Shot.all.map(_ => 0),
  used_for: Map<Text, Shot> = Map(),
  galleries_used: Set<Text> = Set(),
  ever_shown: Set<(Text, Shot)> = Set(),
}

fn World.apply(edit self, change: Edit) {
  match change {
    :show(shot, room) => @shown.push((shot, room))
    :hide(shot, room) => @shown.retain(place => place != (shot, room))
    :move_all(from, to) => for edit place in @shown {
      if place.1 == from { place.1 = to }
    }
    :rename(shot, file) => @files[Int(shot)] = file
    :export(shot) => @exports[Int(shot)] += 1
    :export_all => for edit count in @exports { count += 1 }
  }
}

// The checksum's first digit says which shot it is. The scan always has its former name, since with
// no clue at all it would rightly be taken for a new photograph.
fn World.row(self, shot: Shot, room: Room) -> Text {
  checksum = "{Int(shot)}{@exports[Int(shot)]}f"
  former_name = if shot is :scan { "negative" } else { "" }
  "{room},{@files[Int(shot)].text},{checksum},{shot.taken},{former_name}"
}

fn shot_of(checksum: Str) -> Shot { Shot.all[Int(checksum[0] - '0')] }

fn body(table: Str) -> List<List<Text>> { copy csv.rows(table, ',')[1..] }

fn World.publish(edit self) -> Publication {
  rows = @shown.map(((shot, room)) => @row(shot, room))
  entries = samples.entries(rows.map(row => row[..]))
  publication = @state.publish(entries)
  @check(publication)
  @check_gone_galleries(publication)

  // The ledger reads back, and running the command again changes nothing that the site serves.
  @state = json.decode_saved<Ledger>(json.encode(@state))
  expect @state.is_consistent()
  var rerun = copy @state
  again = rerun.publish(entries)
  expect reports.addresses(again) == reports.addresses(publication)
  expect reports.redirects(again) == reports.redirects(publication)
  expect again.question_count() == publication.question_count()
  publication
}

fn World.check(edit self, publication: Publication) {
  var live = Map<Text, Shot>(), live_galleries = Set<Text>()
  for row in body(reports.addresses(publication)) {
    shot = shot_of(row[5])
    expect live.put(row[0], shot) is none
    expect @used_for.get_or_insert(row[0], shot) == shot
    live_galleries.add(row[1])
  }

  @galleries_used.add_all(live_galleries)
  asked = publication.picture_questions.map(question => shot_of(question.picture.checksum))
  expect live.size == @shown.count(((shot, _)) => not asked.has(shot))

  rules = body(reports.redirects(publication))
  expect (rules.map(rule => rule[0]) + live.keys() + live_galleries.keys()).sorted()
    == (@used_for.keys() + @galleries_used.keys()).sorted()
  for rule in rules {
    if rule[1] == "503" { expect publication.question_count() > 0 }
    if @used_for.get(rule[0]) is some(shot) {
      if rule[1] == "301" { expect live.get(rule[2]) == shot }
      expect (rule[1] == "301") == live.values().has(shot)
    } else if rule[1] == "301" {
      expect live_galleries.has(rule[2])
    }
  }

  for photo in publication.newly_withdrawn {
    shot = @used_for[publication.photo_addresses[photo]]
    expect not @shown.any(place => place.0 == shot)
  }
}

// No gallery is marked gone while a picture that it has shown is shown anywhere.
fn World.check_gone_galleries(edit self, publication: Publication) {
  places = body(reports.addresses(publication)).map(row => (row[1], shot_of(row[5])))
  @ever_shown.extend(places)
  for rule in body(reports.redirects(publication)) {
    if rule[1] != "410" { continue }
    for (_, shot) in places { expect not @ever_shown.has((rule[0], shot)) }
  }
}

fn World.answer_truthfully(edit self, publication: Publication) {
  for question in publication.picture_questions {
    checksum = question.picture.checksum
    address = @used_for.keys().first_where(used => @used_for[used] == shot_of(checksum))
    settle.answer(edit @state, ["{checksum}={address else "new"}"])
  }
}

test "the links stay true through any history" (visits: List<Visit>) {
  var world = World {}

  // The frames start out with one name, so she has to say that they're two photographs.
  world.answer_truthfully(world.publish())
  expect world.publish().pages.size == Shot.all.size
  for visit in visits {
    for change in visit.edits { world.apply(change) }
    publication = world.publish()
    if visit.answers {
      world.answer_truthfully(publication)
      settled = world.publish()
      expect settled.picture_questions.is_empty()
      expect not settled.photo_rules.any((_, rule) => rule is :on_hold)
    }
  }
}
