import ./samples { compartment, day_of, parcel }

test "parcels rank by chilling, need of a low door, value, age and then the order given" {
  ranking = Ranking(
    Inventory(
      day_of(
        [],
        [
          parcel("first of a tie", "A", "1x1x1"),
          parcel("second of a tie", "B", "1x1x1"),
          parcel("older", "A", "1x1x1", age: 2),
          parcel("valuable", "A", "1x1x1", value: 900),
          parcel("low door", "W", "1x1x1"),
          parcel("chilled", "A", "1x1x1", chilled: true),
          parcel("chilled and low door", "W", "1x1x1", chilled: true),
        ],
      )
    )
  )
  expect ranking.parcels == [6, 5, 4, 3, 2, 0, 1]
  expect ranking.outranks(6, 0) and not ranking.outranks(1, 0) and not ranking.outranks(0, 0)
}

test "high doors are given out before low ones, and then small compartments before large" {
  ranking = Ranking(
    Inventory(
      day_of(
        [
          compartment("for W and X", :locker, "1x1x1", door: 90),
          compartment("for W", :locker, "1x1x1", door: 91),
          compartment("large", :locker, "50x50x50", door: 180),
          compartment("small", :locker, "20x20x20", door: 121),
        ],
        [],
      )
    )
  )
  expect ranking.compartments == [3, 2, 1, 0]
}
