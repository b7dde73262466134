// A simulated photographer edits her portfolio at random, and knows which photograph each file
// really is. After every publication, the written tables are checked against what she knows.
import csv
import ./imports/import_file
import ./ledger { Ledger, Publication }
import ./ledger_helpers { check_rerun, reloaded }
import ./listing
import ./samples
import ./settle
import ./sheet
import ./tables

// Two frames of a burst, two unrelated shots, and a scan with no capture details.
table Shot     | taken: Str {
  first_frame  | "06:00:00"
  second_frame | "06:00:00"
  noon         | "12:00:00"
  dusk         | "21:00:00"
  scan         | ""
}

type Room = sea | sky | best

table File | text: Str {
  x        | "x"
  y        | "y"
  x2       | "x 2"
}

type Edit =
  | show(Shot, Room)
  | hide(Shot, Room)
  | move_all(Room, Room)
  | rename(Shot, File)
  | export(Shot)
  | export_all

// After her edits she publishes, and may then answer the questions about pictures.
data Visit { edits: List<Edit>, answers: Bool }

type World {
  state: Ledger = Ledger.empty(),
  shown: List<(Shot, Room)> = Shot.all.map(shot => (shot, Room.sea)),
  files: List<File> = Shot.all.map(_ => File.x),
  exports: List<Int> = Shot.all.map(_ => 0),
  used_for: Map<Text, Shot> = Map(),
  galleries_used: Set<Text> = Set(),
  ever_shown: Set<(Text, Shot)> = Set(),
  published: Set<Text> = Set(),  // Checksums.
  imported: Map<Text, Owner> = Map(),
}

fn World.apply(edit self, change: Edit) {
  match change {
    :show(shot, room) => @shown.push((shot, room))
    :hide(shot, room) => @shown.retain(place => place != (shot, room))
    :move_all(from, to) => for edit place in @shown {
      if place.1 == from { place.1 = to }
    }
    :rename(shot, file) => @files[Int(shot)] = file
    :export(shot) => @exports[Int(shot)] += 1
    :export_all => for edit count in @exports { count += 1 }
  }
}

// The checksum's first digit says which shot it is. The scan always has its former name, since with
// no clue at all it would rightly be taken for a new photograph.
fn World.row(self, shot: Shot, room: Room) -> Text {
  checksum = "{Int(shot)}{@exports[Int(shot)]}f"
  former_name = if shot is :scan { "negative" } else { "" }
  "{room},{@files[Int(shot)].text},{checksum},{shot.taken},{former_name}"
}

fn shot_of(checksum: Str) -> Shot { Shot.all[Int(checksum[0] - '0')] }

fn body(table: Str) -> List<List<Text>> { copy csv.rows(table, ',')[1..] }

fn World.entries(self) -> List<listing.Entry> {
  rows = @shown.map(((shot, room)) => @row(shot, room))
  samples.entries(rows)
}

fn World.publish(edit self) -> Publication {
  entries = @entries()
  publication = @state.publish(entries)
  @check(publication)
  @check_gone_galleries(publication)
  @check_imported(publication)

  @state = reloaded(@state)
  check_rerun(@state, entries, publication)
  publication
}

fn World.check(edit self, publication: Publication) {
  var live = Map<Text, Shot>(), live_galleries = Set<Text>()
  for row in body(tables.addresses(publication)) {
    shot = shot_of(row[5])
    expect live.put(row[0], shot) is none
    expect @used_for.get_or_insert(row[0], shot) == shot
    live_galleries.add(row[1])
    @published.add(row[5])
  }

  @galleries_used.add_all(live_galleries)
  asked = publication.picture_questions.map(question => shot_of(question.picture.checksum))
  expect live.size == @shown.count(((shot, _)) => not asked.has(shot))

  rules = body(tables.redirects(publication)).filter(rule => not @is_only_imported(rule[0]))
  expect (rules.map(rule => rule[0]) + live.keys() + live_galleries.keys()).sorted()
    == (@used_for.keys() + @galleries_used.keys()).sorted()
  for rule in rules {
    if rule[1] == "503" { expect publication.question_count() > 0 }
    if @used_for.get(rule[0]) is some(shot) {
      if rule[1] == "301" { expect live.get(rule[2]) == shot }
      expect (rule[1] == "301") == live.values().has(shot)
    } else if rule[1] == "301" {
      expect live_galleries.has(rule[2])
    }
  }

  for photo in publication.newly_withdrawn {
    shot = @used_for[publication.photo_addresses[photo]]
    expect not @shown.any(place => place.0 == shot)
  }
}

// No gallery is marked gone while a picture that it has shown is shown anywhere.
fn World.check_gone_galleries(edit self, publication: Publication) {
  places = body(tables.addresses(publication)).map(row => (row[1], shot_of(row[5])))
  @ever_shown.extend(places)
  for rule in body(tables.redirects(publication)) {
    if rule[1] != "410" { continue }
    for (_, shot) in places { expect not @ever_shown.has((rule[0], shot)) }
  }
}

fn World.answer_truthfully(edit self, publication: Publication) {
  for question in publication.picture_questions {
    checksum = question.picture.checksum
    address = @used_for.keys().first_where(used => @used_for[used] == shot_of(checksum))
    settle.answer(edit @state, ["{checksum}={address else "new"}"])
  }
}

test "the links stay true through any history" (visits: List<Visit>) {
  var world = World {}

  // The frames start out with one name, so she has to say that they're two photographs.
  world.answer_truthfully(world.publish())
  expect world.publish().pages.size == Shot.all.size
  for visit in visits {
    for change in visit.edits { world.apply(change) }
    publication = world.publish()
    if visit.answers {
      world.answer_truthfully(publication)
      settled = world.publish()
      expect settled.picture_questions.is_empty()
      expect not settled.photo_rules.any((_, rule) => rule is :on_hold)
    }
  }
}

// The rest is a model of importing. A file is its checksum, until that's been published.
type Owner = shot(Shot) | file(Text) | gallery(Text) | nobody

// Most of these are addresses that a picture or a gallery will want.
table Link  | text: Str {
  x         | "/sea/x"
  x_slash   | "/sea/x/"
  x_2       | "/sea/x-2/"
  x_9       | "/sea/x-9"
  y         | "/sky/y/"
  sky       | "/sky"
  sky_slash | "/sky/"
  page      | "/old.html"
}

type Aim = latest_export(Shot) | next_export(Shot) | room(Room) | gone
type ImportFile = List<(Link, Aim)> where it.size <= 3

fn slashed(address: Str) -> Text { "{address.trim_suffix("/")}/" }

fn World.is_given(self, address: Str) -> Bool {
  @used_for.has(address) or @galleries_used.has(address)
}

fn World.is_only_imported(self, address: Str) -> Bool {
  @imported.has(address) and not @is_given(address)
}

fn World.as_of_now(self, owner: Owner) -> Owner {
  if owner is :file(checksum) and @published.has(checksum) {
    :shot(shot_of(checksum))
  } else {
    owner
  }
}

fn World.is_waiting(self, owner: Owner) -> Bool {
  owner is :file(_) or (owner is :gallery(gallery) and not @galleries_used.has(gallery))
}

fn World.owner_of(self, address: Str) -> Owner? {
  if @galleries_used.has(slashed(address)) { return :gallery(slashed(address)) }
  for other, owner in @imported {
    if slashed(other) == slashed(address) { return @as_of_now(owner) }
  }

  :shot(try @used_for.get(slashed(address)))
}

// Returns what she writes for a target, and what that means.
fn World.target(self, aim: Aim) -> (Text, Owner) {
  match aim {
    :latest_export(shot) | :next_export(shot) => {
      checksum = samples.checksum("{Int(shot)}{@exports[Int(shot)] + Int(aim is :next_export(_))}f")
      (checksum, @as_of_now(:file(checksum)))
    }
    :room(room) => ("/{room}/", :gallery("/{room}/"))
    :gone => ("gone", :nobody)
  }
}

fn World.bring_in(edit self, file: ImportFile) {
  rows = samples.import_rows(file.map(((link, aim)) => "{link.text},{@target(aim).0}").join(" "))
  var wanted = Map<Text, Owner>()
  for at, (link, aim) in file {
    owner = @target(aim).1
    is_taken = @owner_of(link.text) is some(had)
      and had != owner
      and had is not :nobody
      and not @is_waiting(had)
    if is_taken
        or wanted.any((other, its) => slashed(other) == slashed(link.text) and its != owner) {
      expect import_file.record(edit @state, rows) fails sheet.Invalid { line, .. }
        and line == at + 2
      return
    }

    wanted[link.text] = owner
  }

  unchanged = wanted.count((address, owner) => {
    (@imported.has(address) or @is_given(address)) and @owner_of(address) == owner
  })

  expect import_file.record(edit @state, rows) == import_file.Outcome {
    waiting: wanted.filter((_, owner) => @is_waiting(owner)).keys(),
    imported: wanted.size - unchanged,
    unchanged,
  }

  for address, owner in wanted {
    @imported[address] = owner
    for other, edit its in @imported {
      if slashed(other) == slashed(address) { its = copy owner }
    }
  }
}

fn World.check_imported(self, publication: Publication) {
  pages = body(tables.addresses(publication))
  rules = body(tables.redirects(publication))
  for address, _ in @imported {
    owner = @owner_of(address) else panic("it was imported")
    if @used_for.get(slashed(address)) is some(shot) { expect owner == :shot(shot) }
    if @is_given(address) { continue }
    expect rules.filter(rule => rule[0] == address).map(rule => rule[1..].join(","))
      == [@expected_rule(address, owner, pages, rules)]
  }
}

fn World.expected_rule(
  self,
  address: Str,
  owner: Owner,
  pages: [List<Text>],
  rules: [List<Text>],
) -> Text {
  match owner {
    :nobody => "410,"
    :file(checksum) => waiting_rule(@entries().any(entry => entry.checksum == checksum))
    :gallery(gallery) if @is_waiting(owner) =>
      waiting_rule(@entries().any(entry => entry.gallery_address == gallery))
    :gallery(gallery) => rule_at(gallery, rules) else "301,{gallery}"
    :shot(shot) => {
      own = pages.filter(page => shot_of(page[5]) == shot)
      folder = address.first_bytes("/sea/".size)
      moved = rules.first_where(rule => rule[0] == folder and rule[1] == "301")
      home = if @galleries_used.has(folder) { moved?.last() else folder } else { "" }
      if (own.first_where(page => page[1] == home) else own.first()) is some(page) {
        return "301,{page[0]}"
      }

      given = @used_for.keys().first_where(used => @used_for[used] == shot)
      rule_at(given else panic("it was published"), rules) else panic("it has no page")
    }
  }
}

fn waiting_rule(is_listed: Bool) -> Text {
  if is_listed { "503," } else { "410," }
}

fn rule_at(address: Str, rules: [List<Text>]) -> Text? {
  (try rules.first_where(rule => rule[0] == address))[1..].join(",")
}

type ImportVisits = List<(ImportFile, Visit)> where it.size <= 8

test "imported links stay true through any history" (first: ImportFile, visits: ImportVisits) {
  var world = World {}
  world.bring_in(first)
  world.answer_truthfully(world.publish())
  expect world.publish().pages.size == Shot.all.size
  for (file, visit) in visits {
    world.bring_in(file)
    for change in visit.edits { world.apply(change) }
    entries = world.entries()
    if entries.any(entry => world.owner_of(entry.gallery_address) is some(:shot(_) | :file(_))) {
      expect world.state.check_has_room_for(entries) fails sheet.Invalid { .. }
      continue
    }

    world.state.check_has_room_for(entries)
    publication = world.publish()
    if visit.answers {
      world.answer_truthfully(publication)
      _ = world.publish()
    }
  }
}
