// A household's parcels share a locker where they fit.
import ../day { Compartment }
import ../samples { broken, compartment, parcel }
import ./rooms { box, large, places, shelf, small }

test "a parcel joins its household's stack before it takes an empty locker" {
  parcels = [parcel("P0", "A", box, at: "large"), parcel("P1", "A", box)]
  expect places([small(), large()], copy parcels) == "large large"
}

test "a household's arrivals share a large locker, and leave the small one for a neighbor" {
  parcels = [
    parcel("P0", "A", box, value: 2),
    parcel("P1", "A", box, value: 1),
    parcel("P2", "B", box),
  ]
  expect places([small(), large()], copy parcels) == "large large small"
}

test "a stack doesn't take the large locker from a parcel that outranks part of it" {
  parcels = [
    parcel("P0", "A", box, value: 2),
    parcel("P1", "A", box),
    parcel("P2", "B", "30x30x60", value: 1),
  ]
  expect places([small(), large()], copy parcels) == "small desk large"
}

test "neither a move nor a low door is spent just to combine a stack" {
  stored = parcel("P0", "A", box, at: "small")
  expect places([small(), large()], [stored, parcel("P1", "A", box)]) == "small large"

  room = [
    small(),
    Compartment { ..small(), id: "other" },
    Compartment { ..large(), door_height: 100 },
  ]
  expect places(copy room, [parcel("P0", "A", box), parcel("P1", "A", box)]) == "small other"
}

test "a household's two lockers are merged when a neighbor needs one" {
  stored = [parcel("P0", "A", box, at: "small"), parcel("P1", "A", box, at: "large")]
  expect places([small(), large()], copy stored) == "small large"
  expect places([small(), large()], stored + [parcel("P2", "B", box)]) == "large large small"
}

test "stacks that were placed apart are merged, and the locker goes to the parcel that made way" {
  parcels = [
    parcel("books", "A", box, at: "large"),
    parcel("laptop", "B", box, value: 900),
    parcel("printer", "B", "30x30x40", value: 100),
  ]
  expect places([small(), large(), shelf()], copy parcels) == "small large large"
}

test "parcels that have to move are stacked, with arrivals too, as far as the moves allow" {
  room = [
    broken(Compartment { ..large(), id: "old" }),
    small(),
    Compartment { ..small(), id: "other" },
    large(),
  ]
  stack = [parcel("P0", "A", box, at: "old"), parcel("P1", "A", box, at: "old")]
  expect places(copy room, copy stack, max_moves: 2) == "large large"
  expect places(copy room, copy stack, max_moves: 1) == "small old"
  expect places(copy room, [stack[0], parcel("P1", "A", box)], max_moves: 1) == "large large"
}

test "a stack that makes way for a resident stays together" {
  room = [
    compartment("low", :locker, "30x30x40", door: 100),
    small(),
    Compartment { ..small(), id: "other" },
    large(),
  ]
  parcels = [
    parcel("P0", "A", box, at: "low"),
    parcel("P1", "A", box, at: "low"),
    parcel("P2", "W", box),
    parcel("P3", "B", box),
    parcel("P4", "C", box),
  ]
  expect places(copy room, copy parcels) == "large large low small other"
}
