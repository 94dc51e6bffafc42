import ./day { Compartment, Household, MovesMade, Parcel }
import ./samples { compartment, day_of, days_ago, parcel }

fn locker(id: Str, door: Int = 150) -> Compartment { compartment(id, :locker, "9x9x9", door) }

fn with_parcels(parcels: List<Parcel>) -> Inventory {
  Inventory(day_of([locker("L1", door: 121), locker("L2", door: 120)], parcels))
}

test "names are looked up" {
  inventory = with_parcels([
    parcel("P1", "B", "1x1x1"),
    parcel("P2", "A", "1x1x1", at: "L2"),
    parcel("P3", "B", "1x1x1", at: "back room"),
  ])
  expect inventory.owners == [1, 0, 1]
  expect inventory.origins == [:desk, :inside(1), :back_room]
}

test "a day that contradicts itself is refused" {
  good = parcel("P", "A", "1x1x1")
  expect with_parcels([good, good]) fails :repeated_id("P")
  expect with_parcels([parcel("P", "a", "1x1x1")]) fails :unknown_household("P", "a")
  expect with_parcels([parcel("P", "A", "1x1x1", at: "L3")]) fails :unknown_location("P", "L3")
  expect with_parcels([parcel("P", "A", "1x1x1", age: -1)]) fails :arrives_later("P")
  expect with_parcels([Parcel { ..good, told: days_ago(-1) }]) fails :told_later("P")
  expect Inventory(day_of([locker("L"), locker("L")], [])) fails :repeated_id("L")
  expect Inventory(day_of([locker("back room")], [])) fails :reserved_id

  twice: List<Household> = [Household { id: "A" }, Household { id: "A", reach: 100 }]
  expect Inventory(Day { ..day_of([], []), households: twice }) fails :repeated_id("A")
}

test "a door at exactly a resident's reach is within it" {
  inventory = with_parcels([parcel("P1", "W", "1x1x1"), parcel("P2", "A", "1x1x1")])
  expect not inventory.can_reach(0, 0) and inventory.can_reach(0, 1)
  expect inventory.can_reach(1, 0)
}

test "a box is stale from its seventh day, unless it's chilled" {
  inventory = with_parcels([
    parcel("P1", "A", "1x1x1", age: 6),
    parcel("P2", "A", "1x1x1", age: 7),
    parcel("P3", "A", "1x1x1", age: 400, chilled: true),
  ])
  expect not inventory.is_stale(0) and inventory.is_stale(1) and not inventory.is_stale(2)
}

fn after_moves(count: Int, age: Int) -> Inventory {
  made = MovesMade { on: days_ago(age), count }
  Inventory(Day { ..day_of([], [], max_moves: 3), moves_made: made })
}

test "only the moves of the day's own date come off the limit" {
  expect [0, 2, 3, 4, Int.max_value()].map(count => after_moves(count, age: 0).allowance)
    == [3, 1, 0, 0, 0]
  expect after_moves(2, age: 1).allowance == 3
  expect after_moves(0, age: -1) fails :moves_made_later(_)
}
