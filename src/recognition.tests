import ./ledger { Ledger }
import ./samples
import ./tables

// Publishes each listing in turn, and says what became of the last one's picture f.
fn verdict(listings: [List<Text>]) -> Text {
  var state = Ledger.empty(), questions = List<Question>()
  for rows in listings {
    questions = state.publish(samples.entries(rows)).picture_questions
  }

  if questions.first_where(open => open.picture.checksum == samples.checksum("f")) is some(asked) {
    return "may be {asked.likeliest.map(candidate => word_for(state, candidate.photo)).join(" or ")}"
  }

  "is {word_for(state, state.catalog.pictures[samples.checksum("f")])}"
}

fn word_for(state: Ledger, id: PhotoId) -> Text {
  ["a", "b"].first_where(word => state.catalog.pictures.get(samples.checksum(word)) == id)
    else "new"
}

test "a new export is recognized by its capture details and its name" {
  expect verdict([["Sea,dawn.tif,a,06:00:00"], ["Sky,out/DAWN.jpg,f,06:00:00"]]) == "is a"
  expect verdict([["Sea,dawn,a,06:00:00"], [], ["Sea,dawn,f,06:00:00"]]) == "is a"
}

test "a former name counts, whether the listing gives it or the ledger remembers it" {
  expect verdict([["Sea,dawn,a,06:00:00"], ["Sea,sunrise,f,06:00:00,dawn.jpg"]]) == "is a"
  expect verdict([["Sea,dawn,a,06:00:00"], ["Sea,other,a"], ["Sea,dawn,f,06:00:00"]]) == "is a"
  expect verdict([["Sea,dawn,a,06:00:00,IMG_1"], ["Sea,sunrise,f,06:00:00,IMG_1"]]) == "is a"
}

test "the frames of a burst are told apart by fractions of a second" {
  expect verdict([
    ["Sea,wave,a,06:00:00.1", "Sky,wave,b,06:00:00.4"],
    ["Sea,wave,f,06:00:00.40", "Sky,wave,e,06:00:00.10"],
  ]) == "is b"
}

test "one clue is only enough for a question" {
  expect verdict([["Sea,dawn,a,06:00:00"], ["Sea,sunrise,f,06:00:00"]]) == "may be a"
  expect verdict([["Sea,dawn,a"], ["Sea,dawn,f"]]) == "may be a"
  expect verdict([["Sea,dawn,a"], ["Sea,sunrise,f,,dawn"]]) == "may be a"
  expect verdict([["Sea,dawn,a,06:00:00"], ["Sea,dawn,f,07:00:00"]]) == "may be a"
}

test "a photograph with no page is a candidate for any picture from its second" {
  first: List<Text> = ["Sea,dawn,a,06:00:00.123"]
  export: List<Text> = [each("Sky,sunrise,f,06:00:00.12", "Sky,dawn,f,06:00:00.12")]
  expect verdict([first, export]) == "may be a"
  expect verdict([first, [], export]) == "may be a"
  expect verdict([first, ["Sea,dawn,a"] + export]) == "is new"
}

test "the same second ranks below the same capture details, and above any name" {
  expect verdict([["Sea,1,a,06:00:00.1", "Sea,2,b,06:00:00.4"], ["Sea,1,f,06:00:00.4,1"]])
    == "may be b or a"
  expect verdict([["Sea,1,a", "Sea,2,b,06:00:00.4"], ["Sea,3,f,06:00:00.1,1"]]) == "may be b or a"
}

test "a time from before a clock was corrected makes a question, and never a match" {
  corrected: List<List<Text>> = [
    ["Sea,dawn,a,06:00:00"],
    ["Sea,dawn,a,07:00:00"],
    ["Sea,dawn,a,08:00:00"],
  ]
  export: List<Text> = [each("Sea,sunrise,f,06:00:00", "Sea,dawn,f,06:00:00", "Sky,x,f,07:00:00.5")]
  expect verdict(corrected + [export]) == "may be a"
  expect verdict(corrected + [[], export]) == "may be a"
  expect verdict(corrected + [["Sea,dawn,a"] + export]) == "is new"
  expect verdict(corrected + [["Sea,dawn,f,08:00:00"]]) == "is a"
}

test "a frame's earlier details keep a picture from being taken for another frame" {
  burst: List<Text> = ["Sea,1,a,06:00:00", "Sea,2,b,06:00:00"]
  export: List<Text> = [each("Sea,2,f,06:00:00", "Sea,2,f,06:00:00,2")]
  expect verdict([burst, ["Sea,1,a,07:00:00", "Sea,2,b"], export]) == "may be b or a"
  expect verdict([burst, ["Sea,1,a,07:00:00"] + export]) == "may be b"
}

test "fractions still tell frames apart, if they were corrected or only added later" {
  burst: List<Text> = ["Sea,1,a,06:00:00.1", "Sea,2,b,06:00:00.4"]
  expect verdict([burst, ["Sea,1,a,07:00:00.1", "Sea,2,f,06:00:00.4"]]) == "is b"
  expect verdict([
    ["Sea,1,a,06:00:00", "Sea,2,b,06:00:00"],
    burst,
    ["Sea,1,e,06:00:00.1", "Sea,2,f,06:00:00.4"],
  ]) == "is b"
}

test "a fraction that's added to another frame tells it apart in that same listing" {
  burst: List<Text> = ["Sea,1,a,06:00:00", "Sea,2,b,06:00:00"]
  export: List<Text> = ["Sea,3,f,06:00:00.1,1"]
  expect verdict([burst, export + ["Sea,2,b,06:00:00"]]) == "may be a"
  expect verdict([burst, export + ["Sea,2,b,06:00:00"], export + ["Sea,2,b,06:00:00.4"]]) == "is a"
}

test "a photograph's own earlier details don't count against it" {
  expect verdict([
    ["Sea,dawn,a,06:00:00"],
    ["Sea,dawn,a,07:00:00"],
    ["Sea,dawn,a,06:00:00"],
    ["Sea,dawn,f,06:00:00"],
  ]) == "is a"
}

test "a name doesn't decide between the frames of a burst" {
  burst: List<Text> = ["Sea,1,a,06:00:00", "Sea,2,b,06:00:00"]
  expect verdict([burst, ["Sea,2,f,06:00:00"]]) == "may be b or a"
  expect verdict([burst, ["Sea,2,f,06:00:00", "Sea,1,a"]]) == "may be b"
}

test "two pictures that could be one photograph are both asked about" {
  expect verdict([["Sea,dawn,a,06:00:00"], ["Sea,dawn,f,06:00:00", "Sea,mono,e,06:00:00"]])
    == "may be a"
}

test "a new frame of the burst is a rival, just as it would be if it were published first" {
  first: List<Text> = ["Sea,1,a,06:00:00.1"]
  expect verdict([first, ["Sea,1,f,06:00:00", "Sea,2,b,06:00:00.4"]]) == "may be a"
  expect verdict([first, first + ["Sea,2,b,06:00:00.4"], ["Sea,1,f,06:00:00", "Sea,2,b"]])
    == "may be a"
  expect verdict([first, ["Sea,1,f,06:00:00.1", "Sea,2,b,06:00:00.4"]]) == "is a"
}

// In each of these, the picture f is asked about, and then the reason for the doubt is dropped.
fn asked_about() -> List<List<Text>> {
  rock: List<Text> = ["Sea,rock,a,06:00:00"]
  doubtful: List<Text> = [each("Sea,wave,e,06:00:00", "Sea,rock,a"), "Sea,rock,f,06:00:00"]
  if each(false, true) { [rock, doubtful, []] } else { [rock, doubtful] }
}

test "a question stays open when its rival is dropped, even after a listing without it" {
  expect verdict(asked_about() + [["Sea,rock,f,06:00:00"]]) == "may be a"
}

test "a former name answers a question, if it would have made the match unasked" {
  expect verdict(asked_about() + [["Sea,rock,f,06:00:00,rock"]]) == "is a"
  expect verdict(asked_about() + [["Sea,rock,f,06:00:00,other"]]) == "may be a"
  expect verdict(asked_about() + [["Sea,rock,f,,rock"]]) == "may be a"
}

test "a picture that was asked about is new once it has no candidate" {
  expect verdict(asked_about() + [["Sea,rock,a", "Sea,gull,f,06:00:00"]]) == "is new"
}

test "a former name that points elsewhere casts doubt on a match" {
  expect verdict([["Sea,dawn,a,06:00:00", "Sea,dusk,b"], ["Sea,dawn,f,06:00:00,dusk"]])
    == "may be a or b"
}

test "a second export beside the first is asked about, and a neighbouring frame isn't" {
  first: List<Text> = ["Sea,dawn,a,06:00:00"]
  expect verdict([first, ["Sea,dawn,a", "Best,dawn,f,06:00:00"]]) == "may be a"
  expect verdict([first, ["Sea,dawn,a", "Sea,wave,f,06:00:00"]]) == "is new"
}

test "two exports that arrive together are asked about too" {
  expect verdict([["Sea,dawn,a,06:00:00", "Best,dawn,f,06:00:00"]]) == "may be a"
  expect verdict([["Sea,dawn,a,06:00:00", "Sea,wave,f,06:00:00"]]) == "is new"
  expect verdict([["Sea,dawn,a,06:00:00", "Best,dawn,f,07:00:00"]]) == "is new"
}

test "two exports that arrive together are asked about, even after an uncertain third" {
  exports: List<Text> = ["Sea,dawn,e,06:00:00,raw", "Sky,dawn,b,06:00:00", "Best,dawn,f,06:00:00"]
  expect verdict([["Sea,raw,a"], exports]) == "may be b"
}

test "a common name isn't a clue to a photograph that's accounted for" {
  expect verdict([["Sea,01,a"], ["Sea,01,a", "Sky,01,f"]]) == "is new"
  expect verdict([["Sea,01,a,06:00:00"], [], ["Sea,01,f,07:00:00"]]) == "is new"
}

test "two exports that arrive together may share just a former name" {
  expect verdict([["Sea,dawn,a,06:00:00", "Sea,sunrise,f,06:00:00,dawn"]]) == "may be a"
  expect verdict([["Sea,dawn,a,06:00:00,raw", "Sea,raw,f,06:00:00"]]) == "may be a"
}

test "a name asks about a listed photograph only if it's close, and no details say otherwise" {
  first: List<Text> = ["Sea,dawn,a,06:00:00"]
  expect verdict([first, ["Sea,dawn,a", "Sea,dawn,f"]]) == "may be a"
  expect verdict([first, ["Sea,dawn,a", "Sky,sunrise,f,,dawn"]]) == "may be a"
  expect verdict([first, ["Sky,dawn,a", "Sea,dawn,f"]]) == "may be a"
  expect verdict([first, ["Sea,dawn,a", "Sea,dawn,f,07:00:00,dawn"]]) == "is new"
}

test "a name asks about a withdrawn photograph, unless it's a file name with other details" {
  first: List<Text> = ["Sea,dawn,a,06:00:00"]
  expect verdict([first, [], ["{each("Sea", "Sky")},dawn,f"]]) == "may be a"
  expect verdict([first, [], ["Sea,sunrise,f,07:00:00,dawn"]]) == "may be a"
  expect verdict([first, [], ["Sky,dawn,f,07:00:00"]]) == "is new"
}

test "a picture has the clues of all its rows" {
  first: List<Text> = ["Sea,dawn,a,06:00:00"]
  expect verdict([first, ["Sea,dawn,f,06:00:00", "Sky,other,f"]]) == "is a"
  expect verdict([first, ["Sea,one,f,,dawn", "Sky,two,f,06:00:00,three"]]) == "is a"
  expect verdict([first, ["Sea,dawn,a", "Sea,dawn,f", "Sky,dawn,f"]]) == "may be a"
  expect verdict([["Sea,dawn,a,06:00:00.1"], ["Sea,dawn,f,06:00:00.4", "Sky,dawn,f,06:00:00"]])
    == "may be a"
}

test "an uncertain picture has no page, and the links that it might inherit are on hold" {
  var state = Ledger.empty()
  _ = state.publish(samples.entries(["Sea,dawn,a", "Sea,dusk,b", "Sea,noon,c"]))
  for _ in 0..2 {
    doubtful = state.publish(samples.entries(["Sea,dawn,f", "Sea,noon,c"]))
    expect doubtful.pages.keys() == ["/sea/noon/"]
    expect doubtful.photo_rules["/sea/dawn/"] == :on_hold
    expect doubtful.photo_rules["/sea/dusk/"] == :gone
  }

  expect state.publish(samples.entries(["Sea,noon,c"])).photo_rules["/sea/dawn/"] == :gone
}

test "every candidate is held, though only the likeliest are shown" {
  var state = Ledger.empty()
  before = List.filled_by(8, n => "Day {n},01,a{n}")
  _ = state.publish(samples.entries(before))
  doubtful = state.publish(samples.entries(["Day 6,01,f"]))
  expect doubtful.picture_questions[0].likeliest.map(candidate => candidate.photo)
    == [6, 0, 1, 2, 3]
  expect doubtful.picture_questions[0].candidate_count == 8
  expect doubtful.photo_rules.count((_, rule) => rule is :on_hold) == 8
  expect tables.uncertain(doubtful).lines()[6]
    == "f000000000000000,01 in Day 6 (line 2),,3 more with no better evidence"
}
