import ./day { Compartment, Parcel }
import ./samples { broken, compartment, day_of, parcel }
import ./inventory { Inventory }

// Returns where each parcel ends up, in the order given.
fn places(compartments: List<Compartment>, parcels: List<Parcel>, max_moves: Int = 10) -> Text {
  inventory = Inventory(day_of(compartments, parcels, max_moves))
  var layout = Layout(inventory)
  arrange(edit layout, Ranking(inventory))
  layout.contents.spots
    .map(spot => match spot.place {
      :desk => "desk"
      :back_room => "back"
      :inside(at) => "{compartments[at].id}"
    })
    .join(" ")
}

fn small() -> Compartment { compartment("small", :locker, "30x30x20") }
fn large() -> Compartment { compartment("large", :locker, "30x30x60") }
fn low() -> Compartment { compartment("low", :locker, "30x30x20", door: 100) }
fn shelf() -> Compartment { compartment("shelf", :shelf, "20x30x30") }
fn fridge() -> Compartment { compartment("fridge", :fridge, "20x30x30") }

// One of these fills any of the compartments above, but for the large locker, which takes three.
const box = "30x30x20"

test "the most valuable parcel gets the locker, the next the shelf, and the last nothing" {
  parcels = [
    parcel("P0", "A", box, value: 5),
    parcel("P1", "B", box, value: 900),
    parcel("P2", "C", box, value: 50),
  ]
  expect places([shelf(), small()], copy parcels) == "desk small shelf"
}

test "a parcel joins its household's stack before it takes an empty locker" {
  parcels = [parcel("P0", "A", box, at: "large"), parcel("P1", "A", box)]
  expect places([small(), large()], copy parcels) == "large large"
}

test "chilled goods go in the fridge or stay at the desk, and nothing else goes in it" {
  milk = parcel("P0", "A", box, chilled: true)
  expect places([small(), fridge()], [milk, parcel("P1", "B", box, chilled: true)]) == "fridge desk"
  expect places([fridge()], [parcel("P0", "A", box)]) == "desk"
}

test "the low door goes to the resident who needs it, whatever the other parcel is worth" {
  laptop = parcel("P0", "A", box, value: 900)
  expect places([low()], [laptop, parcel("P1", "W", box)]) == "desk low"
  expect places([low(), large()], [laptop]) == "large"
  expect places([low()], [laptop]) == "low"
  expect places([large(), shelf()], [parcel("P0", "W", box)]) == "desk"
}

test "a stored parcel that's warm or out of reach is moved, if the limit allows" {
  parcels = [
    parcel("P0", "W", box, at: "small"),
    parcel("P1", "A", box, at: "shelf", chilled: true),
  ]
  room = [small(), low(), shelf(), fridge()]
  expect places(copy room, copy parcels) == "low fridge"
  expect places(copy room, copy parcels, max_moves: 1) == "small fridge"
  expect places(copy room, copy parcels, max_moves: 0) == "small shelf"
  expect places([fridge()], [parcel("P0", "A", box, at: "back room", chilled: true)]) == "fridge"
}

test "stale boxes go to the back room, oldest first, while moves last" {
  parcels = [
    parcel("P0", "A", box, at: "large", age: 6),
    parcel("P1", "A", box, at: "large", age: 7),
    parcel("P2", "B", box, at: "small", age: 30),
    parcel("P3", "B", box, at: "fridge", age: 90, chilled: true),
  ]
  room = [small(), large(), fridge()]
  expect places(copy room, copy parcels) == "large back back fridge"
  expect places(copy room, copy parcels, max_moves: 1) == "large large back fridge"
}

test "a stale box at the desk goes straight to the back room, which isn't a move" {
  expect places([small()], [parcel("P0", "A", box, age: 7)], max_moves: 0) == "back"
}

test "a locker that a stale box has left is given out" {
  parcels = [parcel("P0", "A", box, at: "small", age: 7), parcel("P1", "B", box)]
  expect places([small()], copy parcels) == "back small"
  expect places([small()], copy parcels, max_moves: 0) == "small desk"
}

test "the one move goes to the stale box that's in the way, and not to the oldest" {
  parcels = [
    parcel("P0", "A", box, at: "small", age: 30),
    parcel("P1", "B", box, at: "low", age: 7),
    parcel("P2", "W", box),
  ]
  expect places([small(), low()], copy parcels, max_moves: 1) == "small back low"
}

test "the locker that takes the fewest moves is cleared" {
  parcels = [
    parcel("P0", "A", "9x9x9", at: "small", age: 30),
    parcel("P1", "A", "9x9x9", at: "small", age: 30),
    parcel("P2", "B", box, at: "large", age: 7),
    parcel("P3", "C", box),
  ]
  expect places([small(), large()], copy parcels, max_moves: 2) == "back small back large"
}

test "a cleared locker goes to the valuable parcel, and the shelf to the cheap one" {
  parcels = [
    parcel("P0", "A", box, at: "small", age: 7),
    parcel("P1", "B", box, value: 5),
    parcel("P2", "C", box, value: 900),
  ]
  expect places([small(), shelf()], copy parcels) == "back shelf small"
}

test "no move is spent on a box whose leaving doesn't help" {
  wide = compartment("wide", :shelf, "26x30x30")
  parcels = [
    parcel("thin", "A", "1x30x30", at: "wide", age: 7),
    parcel("thick", "A", box, at: "wide", value: 1, age: 7),
    parcel("P2", "B", box, at: "small", age: 7),
    parcel("P3", "W", box, value: 2),
    parcel("P4", "C", box, value: 1),
  ]
  room = [small(), Compartment { ..wide, door_height: 100 }]
  expect places(copy room, copy parcels, max_moves: 2) == "wide back back wide small"
}

test "a household's arrivals share a large locker, and leave the small one for a neighbor" {
  parcels = [
    parcel("P0", "A", box, value: 2),
    parcel("P1", "A", box, value: 1),
    parcel("P2", "B", box),
  ]
  expect places([small(), large()], copy parcels) == "large large small"
}

test "a stack doesn't take the large locker from a parcel that outranks part of it" {
  parcels = [
    parcel("P0", "A", box, value: 2),
    parcel("P1", "A", box),
    parcel("P2", "B", "30x30x60", value: 1),
  ]
  expect places([small(), large()], copy parcels) == "small desk large"
}

test "neither a move nor a low door is spent just to combine a stack" {
  stored = parcel("P0", "A", box, at: "small")
  expect places([small(), large()], [stored, parcel("P1", "A", box)]) == "small large"

  room = [
    small(),
    Compartment { ..small(), id: "other" },
    Compartment { ..large(), door_height: 100 },
  ]
  expect places(copy room, [parcel("P0", "A", box), parcel("P1", "A", box)]) == "small other"
}

test "a neighbor's parcel is moved out of the low locker for a resident who needs it" {
  parcels = [parcel("P0", "A", box, at: "low", value: 900), parcel("P1", "W", box)]
  expect places([small(), low()], copy parcels) == "small low"
  expect places([shelf(), low()], copy parcels) == "shelf low"
  expect places([small(), low()], copy parcels, max_moves: 0) == "low desk"
  expect places([low()], copy parcels) == "low desk"
}

test "a stale box makes way for the parcel that has to leave the low locker" {
  parcels = [
    parcel("P0", "A", box, at: "low"),
    parcel("P1", "B", box, at: "small", age: 7),
    parcel("P2", "W", box),
    parcel("P3", "C", box, value: 900),
  ]
  expect places([small(), low()], copy parcels, max_moves: 2) == "small back low desk"
  expect places([small(), low()], copy parcels, max_moves: 1) == "low back desk small"
}

test "a household's two lockers are merged when a neighbor needs one" {
  stored = [parcel("P0", "A", box, at: "small"), parcel("P1", "A", box, at: "large")]
  expect places([small(), large()], copy stored) == "small large"
  expect places([small(), large()], stored + [parcel("P2", "B", box)]) == "large large small"
}

test "a parcel isn't put on an open shelf to give its locker to a lesser one" {
  tall = parcel("P1", "B", "30x30x60", value: 50)
  expect places([large(), shelf()], [parcel("P0", "A", box, value: 900), tall]) == "large desk"
  expect places([large(), shelf()], [parcel("P0", "A", box, value: 5), tall]) == "shelf large"
}

test "dry goods leave the fridge when chilled goods need it" {
  parcels = [parcel("P0", "A", box, at: "fridge"), parcel("P1", "B", box, chilled: true)]
  expect places([fridge(), shelf()], copy parcels) == "shelf fridge"
}

test "a move is called off when another one has made enough room" {
  room = [compartment("fridge", :fridge, "40x30x30"), small(), low()]
  parcels = [
    parcel("P0", "A", box, at: "fridge"),
    parcel("P1", "W", box, at: "fridge"),
    parcel("P2", "B", box, chilled: true),
  ]
  expect places(copy room, copy parcels) == "fridge low fridge"
}

test "stacks that were placed apart are merged, and the locker goes to the parcel that made way" {
  parcels = [
    parcel("books", "A", box, at: "large"),
    parcel("laptop", "B", box, value: 900),
    parcel("printer", "B", "30x30x40", value: 100),
  ]
  expect places([small(), large(), shelf()], copy parcels) == "small large large"
}

test "the one move goes to the stale box that's large enough to let an arrival in" {
  parcels = [
    parcel("small", "A", "10x10x10", at: "shelf", age: 18),
    parcel("large", "B", "40x40x40", at: "shelf", value: 50, age: 13),
    parcel("new", "C", "40x40x40", value: 500),
  ]
  expect places([compartment("shelf", :shelf, "60x40x40")], copy parcels, max_moves: 1)
    == "shelf back shelf"
}

test "of two stale boxes that make as much room, the older one goes" {
  parcels = [
    parcel("P0", "A", box, at: "shelf", age: 7),
    parcel("P1", "B", box, at: "shelf", value: 50, age: 8),
    parcel("P2", "C", box),
  ]
  expect places([compartment("shelf", :shelf, "40x30x30")], copy parcels, max_moves: 1)
    == "shelf back shelf"
}

test "a warm parcel gets into a fridge that holds two stale boxes, and keeps a move to do so" {
  room = [compartment("fridge", :fridge, "60x40x40"), compartment("locker", :locker, "40x40x40")]
  parcels = [
    parcel("small", "A", "10x10x10", at: "fridge", age: 18),
    parcel("large", "B", "40x40x40", at: "fridge", value: 50, age: 13),
    parcel("warm", "C", "40x40x40", at: "locker", chilled: true),
  ]
  expect places(copy room, copy parcels, max_moves: 2) == "fridge back fridge"
}

test "a small stale box doesn't use up the move that a large parcel needs to make way" {
  room = [compartment("fridge", :fridge, "30x30x30"), small()]
  parcels = [
    parcel("stale", "A", "5x5x5", at: "fridge", age: 7),
    parcel("dry", "B", box, at: "fridge"),
    parcel("milk", "C", box, chilled: true),
  ]
  expect places(copy room, copy parcels, max_moves: 1) == "fridge small fridge"
}

test "a small parcel doesn't take the locker that a large one needs to make way" {
  room = [compartment("fridge", :fridge, "30x30x30"), small()]
  parcels = [
    parcel("little", "A", "5x5x5", at: "fridge"),
    parcel("dry", "B", box, at: "fridge", value: 1),
    parcel("milk", "C", box, chilled: true),
  ]
  expect places(copy room, copy parcels) == "fridge small fridge"
}

test "a move that has become needless is called off for a parcel that's waiting" {
  room = [
    compartment("low", :locker, "6x6x3", door: 90),
    compartment("shelf", :shelf, "4x3x4"),
    compartment("high", :locker, "6x3x3"),
  ]
  parcels = [
    parcel("P0", "A", "3x3x3", at: "high", age: 30),
    parcel("P1", "X", "3x3x4", at: "shelf"),
    parcel("P2", "C", "3x1x3", at: "shelf", age: 30),
    parcel("P3", "A", "1x3x4", at: "low"),
    parcel("P4", "B", "2x3x3"),
  ]
  expect places(copy room, copy parcels, max_moves: 3) == "back low shelf shelf high"
}

test "a parcel that's out of reach gets its move, though room opens up after a lesser one's turn" {
  room = [
    compartment("shelf", :shelf, "4x4x4", door: 120),
    compartment("high", :locker, "4x3x3"),
    compartment("low", :locker, "6x3x3", door: 90),
  ]
  parcels = [
    parcel("P0", "A", "2x1x2", at: "shelf", value: 13),
    parcel("P1", "X", "2x3x2", at: "high", value: 19),
    parcel("P2", "A", "1x4x1", at: "low", value: 18),
    parcel("P3", "B", "4x2x4", at: "shelf", age: 30),
    parcel("P4", "X", "1x3x4", at: "shelf", value: 14),
    parcel("P5", "W", "2x1x3", value: 11),
  ]
  expect places(copy room, copy parcels, max_moves: 3) == "shelf low high shelf low shelf"
}

test "the move of a box that turns out not to be in the way goes to an older one" {
  room = [
    compartment("low", :locker, "6x6x3", door: 90),
    compartment("shelf", :shelf, "4x3x4"),
    compartment("high", :locker, "6x3x3"),
  ]
  parcels = [
    parcel("P0", "A", "3x3x3", at: "high", age: 30),
    parcel("P1", "X", "3x3x4", at: "shelf"),
    parcel("P2", "C", "3x1x3", at: "shelf", age: 7),
    parcel("P3", "A", "1x3x4", at: "low"),
  ]
  expect places(copy room, copy parcels, max_moves: 3) == "back low shelf high"
}

test "a chain of moves doesn't give a parcel's locker to a lesser one" {
  room = [
    compartment("locker", :locker, "6x6x3", door: 120),
    compartment("shelf", :shelf, "3x6x3", door: 90),
  ]
  parcels = [
    parcel("P0", "A", "1x3x2", at: "locker", value: 60),
    parcel("P1", "C", "2x3x2", at: "shelf", value: 35),
    parcel("P2", "X", "3x3x2"),
    parcel("P3", "A", "3x4x4", value: 100),
  ]
  expect places(copy room, copy parcels) == "shelf shelf desk locker"
}

test "a parcel that's out of reach trades lockers with a neighbor's" {
  parcels = [parcel("P0", "W", box, at: "small"), parcel("P1", "A", box, at: "low")]
  expect places([small(), low()], copy parcels, max_moves: 2) == "low small"
  expect places([small(), low()], copy parcels, max_moves: 1) == "small low"
}

test "chilled goods on a shelf trade places with dry goods in the fridge" {
  parcels = [
    parcel("P0", "A", box, at: "shelf", chilled: true),
    parcel("P1", "B", box, at: "fridge"),
  ]
  expect places([shelf(), fridge()], copy parcels) == "fridge shelf"
}

test "a whole stack that's out of reach trades lockers, and its stale box goes to the back room" {
  parcels = [
    parcel("P0", "W", "30x30x10", at: "large"),
    parcel("P1", "W", "30x30x10", at: "large"),
    parcel("P2", "W", box, at: "large", age: 7),
    parcel("P3", "A", box, at: "low"),
  ]
  expect places([large(), low()], copy parcels, max_moves: 4) == "low low back large"
}

test "a stack trades lockers with a neighbor's parcel, to have room for one more" {
  arrivals = [
    parcel("P0", "A", box, value: 3),
    parcel("P1", "B", box, value: 2),
    parcel("P2", "A", box, value: 1),
  ]
  expect places([small(), large()], copy arrivals, max_moves: 0) == "large small large"

  parcels = [
    parcel("P0", "A", box, at: "small"),
    parcel("P1", "B", box, at: "large"),
    parcel("P2", "A", box),
  ]
  expect places([small(), large()], copy parcels, max_moves: 2) == "large small large"
  expect places([small(), large()], copy parcels, max_moves: 1) == "small large desk"
}

test "chilled goods get the last move, though a chain that freed the fridge can't be called off" {
  room = [
    compartment("small", :locker, "9x9x9"),
    Compartment { ..low(), door_height: 90 },
    fridge(),
    compartment("shelf", :shelf, "60x30x30", door: 120),
  ]
  half = "30x30x10"
  parcels = [
    parcel("milk", "A", box, at: "shelf", chilled: true),
    parcel("P1", "X", half, at: "shelf", value: 3),
    parcel("P2", "W", box, at: "low", value: 2),
    parcel("P3", "X", half, at: "fridge", value: 1),
    parcel("stale", "B", "9x9x9", at: "small", age: 7),
    parcel("new", "C", "9x9x9"),
  ]
  expect places(copy room, copy parcels, max_moves: 4) == "fridge low shelf low small shelf"
}

test "a low door isn't given to a neighbor when a stale box leaves a high one" {
  parcels = [parcel("P0", "A", box, at: "small", age: 7), parcel("P1", "B", box)]
  expect places([small(), low()], copy parcels) == "back small"
  expect places([small(), low()], copy parcels, max_moves: 0) == "small low"

  levels = [fridge(), Compartment { ..fridge(), id: "bottom", door_height: 40 }]
  goods = [parcel("P0", "A", box, at: "fridge", age: 7), parcel("P1", "B", box, chilled: true)]
  expect places(copy levels, copy goods) == "back fridge"
}

test "an arrival gets the fridge that lesser goods were moved into after its turn" {
  room = [
    compartment("fridge", :fridge, "3x3x6", door: 90),
    compartment("locker", :locker, "6x6x6"),
    compartment("shelf", :shelf, "4x4x4", door: 120),
  ]
  parcels = [
    parcel("P0", "X", "3x3x3", value: 2, chilled: true),
    parcel("P1", "X", "1x3x3", at: "shelf", value: 1, chilled: true),
    parcel("P2", "B", "3x3x2", at: "shelf", chilled: true),
    parcel("P3", "B", "4x3x3", at: "fridge", value: 2),
    parcel("P4", "B", "2x3x3", value: 1),
    parcel("P5", "A", "3x1x3", at: "locker"),
  ]
  expect places(copy room, copy parcels) == "fridge shelf shelf locker locker shelf"
}

test "nothing is put in a compartment that's out of order, even if a parcel has to wait" {
  parcels = [parcel("P0", "A", box), parcel("P1", "B", box), parcel("P2", "C", box, chilled: true)]
  expect places([broken(small()), large(), broken(shelf()), broken(fridge())], copy parcels)
    == "large desk desk"
}

test "a parcel can't make way by going to a compartment that's out of order" {
  parcels = [parcel("P0", "A", box, at: "low"), parcel("P1", "W", box)]
  expect places([broken(small()), low()], copy parcels) == "low desk"
}

test "a compartment that's out of order is emptied, by rank and the usual preferences" {
  parcels = [
    parcel("P0", "A", box, at: "large", value: 1),
    parcel("P1", "A", box, at: "large", value: 2),
    parcel("P2", "A", box, at: "large", age: 7),
  ]
  expect places([broken(large()), shelf(), small()], copy parcels) == "shelf small back"
  expect places([broken(shelf()), small()], [parcel("P0", "A", box, at: "shelf")]) == "small"
  expect places([broken(fridge()), shelf()], [parcel("P0", "A", box, at: "fridge")]) == "shelf"
}

test "a parcel stays in a compartment that's out of order if it has no place or no move" {
  parcels = [parcel("P0", "A", box, at: "large"), parcel("P1", "A", box, at: "large", value: 1)]
  room = [broken(large()), small(), shelf()]
  expect places(copy room, copy parcels, max_moves: 1) == "large small"
  expect places(copy room, copy parcels, max_moves: 0) == "large large"
  expect places([broken(large()), small()], copy parcels) == "large small"
  expect places(copy room, [parcel("P0", "W", box, at: "large")]) == "large"
}

test "the last place goes by rank to an arrival or to a parcel that has to leave" {
  leaving = parcel("P0", "A", box, at: "large", value: 5)
  room = [broken(large()), small()]
  expect places(copy room, [leaving, parcel("P1", "B", box, value: 1)]) == "small desk"
  expect places(copy room, [leaving, parcel("P1", "B", box, value: 9)]) == "large small"
}

test "a household's stack isn't added to while it's in a locker that's out of order" {
  parcels = [parcel("P0", "A", box, at: "large"), parcel("P1", "A", box)]
  expect places([broken(large())], copy parcels) == "large desk"
}

test "a stale box gets a move no sooner for being in a compartment that's out of order" {
  stale = parcel("P0", "A", box, at: "large", age: 7)
  room = [broken(large()), small(), shelf()]
  expect places(copy room, [stale, parcel("P1", "A", box, at: "large")], max_moves: 1)
    == "large small"
  expect places(copy room, [stale, parcel("P1", "B", box, at: "small", age: 8)], max_moves: 1)
    == "large back"
}

test "a parcel that has to leave gets a locker that opens up before a lesser arrival does" {
  room = [
    compartment("shelf", :shelf, "4x3x6"),
    broken(compartment("broken", :shelf, "4x3x6")),
    compartment("low", :locker, "6x3x3", door: 90),
    compartment("high", :locker, "6x6x4"),
    compartment("narrow", :locker, "3x6x3", door: 90),
  ]
  parcels = [
    parcel("P0", "B", "3x3x4", at: "narrow", value: 9),
    parcel("P1", "A", "1x3x4", at: "broken", value: 18),
    Parcel { ..parcel("P2", "B", "1x4x3", value: 11), is_upright: true },
    parcel("P3", "X", "3x3x3", value: 10),
    parcel("P4", "W", "3x4x1", value: 9),
  ]
  expect places(copy room, copy parcels) == "shelf high desk low narrow"
}

test "a locker that opens up goes by rank, whatever the two parcels have to leave" {
  high = Compartment { ..large(), id: "high" }
  room = [
    compartment("low", :locker, "30x30x40", door: 90),
    compartment("shelf", :shelf, "60x30x30", door: 90),
    broken(Compartment { ..large(), id: "first" }),
    broken(Compartment { ..large(), id: "second" }),
    high,
    Compartment { ..high, id: "higher" },
  ]
  towels = parcel("towels", "W", "30x30x40", at: each(none, "first", "high"), value: 20)
  computer = parcel("computer", "X", "30x30x40", at: each(none, "second", "higher"), value: 1200)

  // The computer settles for the shelf, and then the socks make way for the towels.
  socks = parcel("socks", "W", box, at: "low", value: 5)
  expect places(copy room, [socks, towels, computer]) == "shelf shelf low"
}

test "parcels that have to move are stacked, with arrivals too, as far as the moves allow" {
  room = [
    broken(Compartment { ..large(), id: "old" }),
    small(),
    Compartment { ..small(), id: "other" },
    large(),
  ]
  stack = [parcel("P0", "A", box, at: "old"), parcel("P1", "A", box, at: "old")]
  expect places(copy room, copy stack, max_moves: 2) == "large large"
  expect places(copy room, copy stack, max_moves: 1) == "small old"
  expect places(copy room, [stack[0], parcel("P1", "A", box)], max_moves: 1) == "large large"
}

test "a stack that makes way for a resident stays together" {
  room = [
    compartment("low", :locker, "30x30x40", door: 100),
    small(),
    Compartment { ..small(), id: "other" },
    large(),
  ]
  parcels = [
    parcel("P0", "A", box, at: "low"),
    parcel("P1", "A", box, at: "low"),
    parcel("P2", "W", box),
    parcel("P3", "B", box),
    parcel("P4", "C", box),
  ]
  expect places(copy room, copy parcels) == "large large low small other"
}

test "a parcel from a broken locker is sent back in time for a lesser one's move to be called off" {
  room = [
    compartment("full", :locker, "30x30x40", door: 90),
    broken(small()),
    compartment("shelf", :shelf, "40x30x30"),
    Compartment { ..low(), door_height: 90 },
  ]
  parcels = [
    parcel("P0", "W", box, value: 9),
    parcel("P1", "W", box, at: "shelf", value: 1),
    parcel("P2", "A", box, at: "low", value: 2),
    parcel("P3", "A", box, at: "small", value: 1),
    parcel("P4", "X", box, at: "shelf", value: 2),
    parcel("P5", "X", "30x30x10", at: "full", value: 5),
  ]
  expect places(copy room, copy parcels) == "low shelf shelf small full full"
}

fn low_shelf() -> Compartment { Compartment { ..shelf(), door_height: 90 } }
fn wide_fridge() -> Compartment { compartment("fridge", :fridge, "40x30x30") }

test "a parcel that's out of reach makes the room, wherever the chilled goods start" {
  parcels = [
    parcel("books", "W", box, at: "fridge", value: 90),
    parcel("socks", "B", box, at: "fridge", value: 5),
    parcel("milk", "B", box, at: each(none, "shelf", "back room"), chilled: true),
  ]
  expect places([wide_fridge(), low_shelf()], copy parcels, max_moves: each(2, 10))
    == "shelf fridge fridge"
}

test "the one move goes to a parcel that's out of reach, if it makes as much room as another" {
  parcels = [
    parcel("books", "W", box, at: "fridge", value: 90),
    parcel("socks", "B", box, at: "fridge", value: 5, age: each(1, 7)),
    parcel("milk", "B", box, chilled: true),
  ]
  expect places([wide_fridge(), low_shelf(), small()], copy parcels, max_moves: 1)
    == "shelf fridge fridge"
}

test "chilled goods get the fridge that a parcel which is out of reach has to leave" {
  parcels = [
    parcel("books", "W", box, at: "second", value: 90),
    parcel("socks", "B", box, at: "fridge", value: 5),
    parcel("milk", "B", box, chilled: true),
  ]
  room = [fridge(), Compartment { ..fridge(), id: "second" }, low_shelf()]
  expect places(copy room, copy parcels) == "shelf fridge second"
}

test "a parcel that moves in another's stead isn't only offered the room that the other needs" {
  room = [
    compartment("fridge", :fridge, "20x30x30", door: 90),
    small(),
    Compartment { ..low(), door_height: 90 },
    Compartment { ..large(), door_height: 90 },
  ]
  parcels = [
    parcel("milk", "X", box, at: "large", chilled: true),
    parcel("books", "X", box, at: "small"),
    parcel("stale", "B", box, at: "low", age: 7),
    parcel("socks", "B", box, at: "fridge"),
  ]
  expect places(copy room, copy parcels, max_moves: 3) == "fridge large low small"
}

test "a parcel that goes back leaves room in the compartment that's out of reach, too" {
  room = [
    compartment("low", :shelf, "6x6x3", door: 90),
    compartment("fridge", :fridge, "3x4x6"),
    compartment("high", :shelf, "3x4x6"),
  ]
  parcels = [
    parcel("milk", "B", "3x3x3", chilled: true),
    parcel("P1", "X", "3x4x3", value: 9),
    parcel("P2", "X", "3x3x1", at: "high", value: 8),
    parcel("P3", "A", "2x4x3", at: "low", value: 2),
    parcel("P4", "B", "4x3x3", at: "fridge", value: 1),
  ]
  expect places(copy room, copy parcels) == "fridge low low low high"
}
