import ./samples { broken, compartment, day_of, parcel, size }

test "each parcel has an outcome, in the order given" {
  plan = make_plan(
    day_of(
      [
        compartment("high", :locker, "30x30x30"),
        compartment("low", :locker, "30x30x30", door: 100),
        compartment("shelf", :shelf, "30x30x30"),
      ],
      [
        parcel("P0", "A", "30x30x30", at: "shelf"),
        parcel("P1", "W", "30x30x30", at: "high"),
        parcel("P2", "B", "5x20x30", value: 10),
        parcel("P3", "C", "5x20x30"),
      ],
    )
  )
  expect plan.outcomes.map(each => each.action()) == [:stay, :move, :put_away, :leave_unplaced]
  expect plan.outcomes.map(each => "{each.location else "-"}") == ["shelf", "low", "high", "-"]
  expect plan.outcomes.map(each => each.rank) == [2, 0, 1, 3]
  expect plan.outcomes[2].stance == size("20x30x5")
}

test "chilled goods are flagged wherever they aren't cold" {
  plan = make_plan(
    day_of(
      [compartment("fridge", :fridge, "9x9x9"), compartment("locker", :locker, "9x9x9")],
      [
        parcel("cold", "A", "9x9x9", value: 1, chilled: true),
        parcel("at the desk", "A", "9x9x9", chilled: true),
        parcel("in a locker", "A", "9x9x9", at: "locker", chilled: true),
        parcel("in the back", "A", "9x9x9", at: "back room", chilled: true),
        parcel("dry", "A", "9x9x9"),
      ],
    )
  )
  expect plan.outcomes.map(each => each.must_collect_now) == [false, true, true, true, false]
}

test "an unplaced parcel is given the reason" {
  plan = make_plan(
    day_of(
      [compartment("locker", :locker, "9x9x9")],
      [
        parcel("P0", "A", "9x9x9"),
        parcel("P1", "B", "9x9x9"),
        parcel("P2", "B", "9x9x10"),
        parcel("P3", "W", "9x9x9"),
        parcel("P4", "B", "9x9x9", chilled: true),
      ],
    )
  )
  expect plan.outcomes.map(each => each.shortage)
    == [none, :no_room, :too_large, :no_low_door, :no_fridge]
}

test "the reason takes no account of a compartment that's out of order" {
  plan = make_plan(
    day_of(
      [
        compartment("high", :locker, "9x9x9"),
        broken(compartment("low", :locker, "20x20x20", door: 90)),
        broken(compartment("fridge", :fridge, "9x9x9")),
      ],
      [
        parcel("P0", "A", "20x20x20"),
        parcel("P1", "W", "9x9x9"),
        parcel("P2", "B", "9x9x9", chilled: true),
      ],
    )
  )
  expect plan.outcomes.map(each => each.shortage) == [:too_large, :no_low_door, :no_fridge]
}
