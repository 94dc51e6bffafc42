import ./inventory { Problem }
import ./layout { Conflict }
import ./samples { compartment, day_of, days_ago, parcel, size, today }

fn room(parcels: List<Parcel>) -> Day {
  day_of([compartment("L1", :locker, "9x9x9"), compartment("L2", :locker, "9x9x9")], parcels)
}

fn usual_room() -> Day {
  room([
    parcel("P0", "A", "9x9x9", at: "L1"),
    parcel("P1", "B", "9x9x9"),
    parcel("P2", "B", "9x9x9", at: "back room"),
  ])
}

fn arrival(id: Str, at: Str? = none) -> Arrival {
  Arrival { id, household: "C", size: size("9x9x9"), location: at }
}

fn changed(day: Day, collected: List<Name> = [], arrivals: List<Arrival> = []) -> Day {
  apply_changes(day, Changes { date: days_ago(-1), collected, arrivals })
}

test "the day takes the date, loses what's collected, and lists the arrivals last" {
  before = usual_room()
  new = [parcel("N1", "C", "9x9x9", at: "L2", age: -1), parcel("N0", "C", "9x9x9", age: -1)]
  expect changed(before, ["P2", "P0"], [arrival("N1", at: "L2"), arrival("N0")])
    == Day { ..before, date: days_ago(-1), parcels: [before.parcels[1], new[0], new[1]] }
  expect changed(before, ["P1"]).parcels.map(each => each.id) == ["P0", "P2"]
  expect apply_changes(before, Changes { date: today() }) == before
}

test "an arrival can have the id and the locker of a parcel that's collected" {
  expect changed(usual_room(), ["P0"], [arrival("P0", at: "L1")]).parcels.last()
    == parcel("P0", "C", "9x9x9", at: "L1", age: -1)
}

test "an arrival is read as any parcel is" (record: Parcel) {
  expect json.decode_strict<Arrival>(json.encode(record)).to_parcel(today()) == record
}

test "changes that don't fit the day are refused" {
  expect apply_changes(usual_room(), Changes { date: days_ago(1) }) fails Mismatch.earlier_date(
    _, _,
  )
  expect changed(usual_room(), ["P0", "P1", "P0"]) fails Mismatch.collected_twice("P0")
  expect changed(usual_room(), ["p0"]) fails Mismatch.unknown_parcel("p0")
  expect changed(usual_room(), ["N"], [arrival("N")]) fails Mismatch.unknown_parcel("N")
}

test "a day that's unsound is refused, even if the changes would hide that" {
  expect changed(room([parcel("P", "A", "1x1x1", age: -1)])) fails Problem.arrives_later("P")
  mixed = room([parcel("P0", "A", "1x1x1", at: "L1"), parcel("P1", "B", "1x1x1", at: "L1")])
  expect changed(mixed, ["P1"]) fails Conflict.shared_locker("P1", "L1")
}

test "changes that would make the day unsound are refused" {
  expect changed(usual_room(), [], [arrival("P1")]) fails Problem.repeated_id("P1")
  expect changed(usual_room(), [], [arrival("N", at: "L1")]) fails Conflict.shared_locker("N", "L1")
  expect changed(
    usual_room(),
    [],
    [Arrival { ..arrival("N"), arrived: days_ago(-2) }],
  ) fails Problem.arrives_later("N")
}
