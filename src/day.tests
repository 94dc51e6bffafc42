fn with_parcel(fields: Str) -> Text {
  `{"date": "2027-01-07", "compartments": [], "households": [], "parcels": [{`
    + `"household": "1A", "arrived": "2027-01-06", `
    + fields
    + "}]}"
}

fn refusal(fields: Str) -> Text {
  _ = Day.from_json(with_parcel(fields)) catch e { return "{e}" }
  "accepted"
}

test "a day is read, with defaults for what's left out" {
  day = Day.from_json(with_parcel(`"id": "P1", "size": "40x30x20", "chilled": true`))
  expect day.max_moves == 10 and day.back_room_after_days == 7
  expect day.remind_after_days == 3 and day.moves_made is none
  [parcel] = day.parcels else panic("there's one parcel")
  expect parcel.size == Dimensions { width: 40, depth: 30, height: 20 }
  expect parcel.is_chilled and not parcel.is_upright
  expect parcel.value == 0 and parcel.location is none and parcel.told is none
}

test "dimensions read back" (size: Dimensions) { expect Dimensions.read("{size}") == size }

test "a size has to be three whole lengths" {
  size =
    each("", "40x30", "40x30x20x1", "40x0x20", "40x-3x20", "4.5x3x2", "9223372036854775808x1x1")
  expect refusal(`"id": "P1", "size": ` + json.quote(size)).contains("WIDTHxDEPTHxHEIGHT")
}

test "a name can't be blank or forge a line" {
  id = each("", "  ", "P1\nCOLLECT NOW")
  expect refusal(`"size": "1x1x1", "id": ` + json.quote(id)).contains("can't be blank")
}

test "a misspelled field and a negative value are refused" {
  expect refusal(`"id": "P1", "size": "1x1x1", "chiled": true`).contains("chiled")
  expect refusal(`"id": "P1", "size": "1x1x1", "value": -0.01`).contains("can't be negative")
}

test "no name has a blank at either end, where a printed list would hide it" {
  for code in 0..0x10000 {
    char = Char.of(u32(code)) else continue
    if not "{char}".is_blank() { continue }
    expect Name.of("{char}L1") is none and Name.of("L1{char}") is none
    expect (Name.of("L{char}1") is none) == char.is_unsafe_to_print()
  }
}

test "reminders are at least a day apart" {
  source = `{"date": "2027-01-07", "compartments": [], "households": [], "parcels": [], `
  expect Day.from_json(source + `"remind_after_days": 1}`).remind_after_days == 1
  expect Day.from_json(source + `"remind_after_days": 0}`) fails json.Error {
    path: "remind_after_days",
    ..,
  }
}

test "any day reads back as it was written" (day: Day) {
  expect Day.from_json(day.to_json()) == day
}

fn with_compartment(more_fields: Str) -> Text {
  `{"date": "2027-01-07", "households": [], "parcels": [], "compartments": [{`
    + `"id": "L1", "kind": "locker", "size": "9x9x9", "door_height": 90`
    + more_fields
    + "}]}"
}

test "a compartment is in order unless it says otherwise" {
  marks = ["", `, "out_of_order": false`, `, "out_of_order": true`]
  expect marks.map(mark => Day.from_json(with_compartment(mark)).compartments[0].is_out_of_order)
    == [false, false, true]
}

test "out_of_order has to be true or false" {
  mark = `, "out_of_order": ` + each(`"yes"`, `"true"`, "1", "0", "null", "[]")
  expect Day.from_json(with_compartment(mark)) fails json.Error {
    path: "compartments[0].out_of_order",
    ..,
  }
}

// This is all that --save wrote, but for the line breaks.
const saved_before_out_of_order = """
  \{
    "date": "2027-01-07",
    "compartments": [\{"id": "L1", "kind": "locker", "size": "40x40x40", "door_height": 160}],
    "households": [\{"id": "1A"}],
    "parcels": [
      \{"id": "P1", "household": "1A", "size": "30x20x10", "arrived": "2027-01-07", "value": 0.00,
       "chilled": false, "upright": false, "location": "L1", "told": "2027-01-07"}
    ],
    "max_moves": 10, "back_room_after_days": 7, "remind_after_days": 3,
    "moves_made": \{"on": "2027-01-07", "count": 0}
  }
  """

test "a room that was saved before there was an out_of_order still opens" {
  day = Day.from_json(saved_before_out_of_order)
  expect not day.compartments[0].is_out_of_order and day.parcels[0].location == "L1"
}
