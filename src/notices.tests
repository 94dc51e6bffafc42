import ./day { Parcel }
import ./plan { make_plan }
import ./samples { broken, compartment, day_of, days_ago, parcel }

fn notices_for(parcels: List<Parcel>) -> Text {
  room = [compartment("L1", :locker, "9x9x18"), compartment("S1", :shelf, "9x9x9", door: 100)]
  pickup_notices(make_plan(day_of(copy room, parcels))).map(notice => "{notice}").join("")
}

test "a household gets one notice for all its parcels, and none if nothing has changed" {
  stored = parcel("P0", "A", "9x9x9", at: "L1", age: 1)
  expect notices_for([stored]) == ""
  expect notices_for([stored, parcel("P1", "A", "9x9x9")])
    == "To A: You have 2 parcels.\n  P0: in L1.\n  P1: in L1.\n"
}

test "chilled goods that aren't cold are urgent, even if they haven't moved" {
  expect notices_for([parcel("P0", "B", "9x9x9", at: "L1", chilled: true)])
    == "To B: COLLECT NOW, chilled goods aren't cold. You have 1 parcel.\n"
      + "  P0: in L1. It's chilled and not in a fridge.\n"
}

test "an urgent notice comes before one for a parcel that ranks higher" {
  plan = make_plan(
    day_of(
      [compartment("F1", :fridge, "9x9x9")],
      [
        parcel("P0", "A", "9x9x9", value: 9, chilled: true),
        parcel("P1", "B", "9x9x9", chilled: true),
      ],
    )
  )
  expect pickup_notices(plan).map(notice => "{notice.household}") == ["B", "A"]
}

test "a notice says where a parcel was moved from, and when to ask at the desk" {
  expect notices_for([parcel("P0", "W", "9x9x9", at: "L1")])
    == "To W: You have 1 parcel.\n  P0: now in S1. It was in L1.\n"
  expect notices_for([parcel("P0", "X", "9x9x9", at: "L1")])
    == "To X: You have 1 parcel.\n  P0: in L1. That's too high for you, so ask at the desk.\n"
  expect notices_for([parcel("P0", "A", "9x9x9", at: "back room", age: 9)])
    == "To A: You have 1 parcel.\n  P0: in the back room. It has waited 9 days. Ask at the desk.\n"
}

fn told(days: Int, record: Parcel) -> Parcel { Parcel { ..record, told: days_ago(days) } }

test "a parcel that's still at the desk or uncollected is mentioned again after three days" {
  waiting = each(parcel("P", "A", "99x9x9"), parcel("P", "A", "9x9x9", at: "back room", age: 9))
  expect notices_for([told(0, waiting)]) == "" and notices_for([told(2, waiting)]) == ""
  expect notices_for([told(3, waiting)]).starts_with("To A: You have 1 parcel.")
}

test "a parcel that's in a good place gets no reminder" {
  expect notices_for([told(5, parcel("P", "A", "9x9x9", at: "L1", age: 5))]) == ""
}

test "a parcel that changes place, is warm or is out of reach is always news" {
  record = each(
    parcel("put away", "A", "9x9x9"),
    parcel("moved", "W", "9x9x9", at: "L1"),
    parcel("sent back", "A", "9x9x9", at: "L1", age: 7),
    parcel("sent back from the desk", "A", "99x9x9", age: 7),
    parcel("warm at the desk", "A", "9x9x9", chilled: true),
    parcel("warm in a locker", "A", "9x9x9", at: "L1", chilled: true),
    parcel("too high", "X", "9x9x9", at: "L1"),
  )
  expect notices_for([told(0, record)]).contains("  {record.id}: ")
}

test "a notice also lists the parcels that wouldn't have caused one" {
  expect notices_for([told(0, parcel("P0", "A", "99x9x9")), parcel("P1", "A", "9x9x9")])
    == "To A: You have 2 parcels.\n  P0: at the desk.\n  P1: in L1.\n"
}

test "an arrival is news even if it stays where it is, whatever its record says" {
  record = told(0, parcel("P", "A", "9x9x9", at: each("L1", "back room")))
  sample =
    day_of([compartment("L1", :locker, "9x9x9")], [record, told(0, parcel("Q", "B", "99x9x9"))])
  expect pickup_notices(make_plan(sample)).is_empty()
  expect pickup_notices(make_plan(sample, Set.of(["P"]))).map(each => "{each.household}") == ["A"]
  expect pickup_notices(make_plan(sample, Set.of(["Q"]))).map(each => "{each.household}") == ["B"]
}

test "chilled goods that are left in a broken fridge are urgent, but not those that are moved" {
  sample = day_of(
    [
      broken(compartment("F1", :fridge, "27x9x9", door: 100)),
      compartment("F2", :fridge, "9x9x9"),
      compartment("L1", :locker, "9x9x9", door: 130),
    ],
    [
      told(0, parcel("P0", "A", "9x9x9", at: "F1", value: 1, chilled: true)),
      told(0, parcel("P1", "B", "9x9x9", at: "F1", chilled: true)),
      told(0, parcel("dry, and with no door in reach", "W", "9x9x9", at: "F1")),
    ],
  )
  expect pickup_notices(make_plan(sample)).map(notice => "{notice}") == [
    "To B: COLLECT NOW, chilled goods aren't cold. You have 1 parcel.\n"
      + "  P1: in F1. It's chilled and not in a fridge that works."
      + " F1 is out of order, so ask at the desk.\n",
    "To A: You have 1 parcel.\n  P0: now in F2. It was in F1.\n",
    "To W: You have 1 parcel.\n"
      + "  dry, and with no door in reach: in F1. F1 is out of order, so ask at the desk.\n",
  ]
}
