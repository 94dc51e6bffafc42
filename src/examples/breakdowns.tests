// A compartment that's out of order is given nothing, and is emptied for the repair.
import ../day { Parcel }
import ../samples { broken, compartment, parcel }
import ./rooms { box, fridge, large, low, places, shelf, small }

test "nothing is put in a compartment that's out of order, even if a parcel has to wait" {
  parcels = [parcel("P0", "A", box), parcel("P1", "B", box), parcel("P2", "C", box, chilled: true)]
  expect places([broken(small()), large(), broken(shelf()), broken(fridge())], copy parcels)
    == "large desk desk"
}

test "a parcel can't make way by going to a compartment that's out of order" {
  parcels = [parcel("P0", "A", box, at: "low"), parcel("P1", "W", box)]
  expect places([broken(small()), low()], copy parcels) == "low desk"
}

test "a compartment that's out of order is emptied, by rank and the usual preferences" {
  parcels = [
    parcel("P0", "A", box, at: "large", value: 1),
    parcel("P1", "A", box, at: "large", value: 2),
    parcel("P2", "A", box, at: "large", age: 7),
  ]
  expect places([broken(large()), shelf(), small()], copy parcels) == "shelf small back"
  expect places([broken(shelf()), small()], [parcel("P0", "A", box, at: "shelf")]) == "small"
  expect places([broken(fridge()), shelf()], [parcel("P0", "A", box, at: "fridge")]) == "shelf"
}

test "a parcel stays in a compartment that's out of order if it has no place or no move" {
  parcels = [parcel("P0", "A", box, at: "large"), parcel("P1", "A", box, at: "large", value: 1)]
  room = [broken(large()), small(), shelf()]
  expect places(copy room, copy parcels, max_moves: 1) == "large small"
  expect places(copy room, copy parcels, max_moves: 0) == "large large"
  expect places([broken(large()), small()], copy parcels) == "large small"
  expect places(copy room, [parcel("P0", "W", box, at: "large")]) == "large"
}

test "the last place goes by rank to an arrival or to a parcel that has to leave" {
  leaving = parcel("P0", "A", box, at: "large", value: 5)
  room = [broken(large()), small()]
  expect places(copy room, [leaving, parcel("P1", "B", box, value: 1)]) == "small desk"
  expect places(copy room, [leaving, parcel("P1", "B", box, value: 9)]) == "large small"
}

test "a household's stack isn't added to while it's in a locker that's out of order" {
  parcels = [parcel("P0", "A", box, at: "large"), parcel("P1", "A", box)]
  expect places([broken(large())], copy parcels) == "large desk"
}

test "a stale box gets a move no sooner for being in a compartment that's out of order" {
  stale = parcel("P0", "A", box, at: "large", age: 7)
  room = [broken(large()), small(), shelf()]
  expect places(copy room, [stale, parcel("P1", "A", box, at: "large")], max_moves: 1)
    == "large small"
  expect places(copy room, [stale, parcel("P1", "B", box, at: "small", age: 8)], max_moves: 1)
    == "large back"
}

test "a parcel that has to leave gets a locker that opens up before a lesser arrival does" {
  room = [
    compartment("shelf", :shelf, "4x3x6"),
    broken(compartment("broken", :shelf, "4x3x6")),
    compartment("low", :locker, "6x3x3", door: 90),
    compartment("high", :locker, "6x6x4"),
    compartment("narrow", :locker, "3x6x3", door: 90),
  ]
  parcels = [
    parcel("P0", "B", "3x3x4", at: "narrow", value: 9),
    parcel("P1", "A", "1x3x4", at: "broken", value: 18),
    Parcel { ..parcel("P2", "B", "1x4x3", value: 11), is_upright: true },
    parcel("P3", "X", "3x3x3", value: 10),
    parcel("P4", "W", "3x4x1", value: 9),
  ]
  expect places(copy room, copy parcels) == "shelf high desk low narrow"
}
