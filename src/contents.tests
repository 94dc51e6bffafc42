import ./samples { compartment, day_of, parcel }

fn room() -> Contents {
  Contents(
    Inventory(
      day_of(
        [compartment("L", :locker, "30x30x30"), compartment("S", :shelf, "40x30x30")],
        [
          parcel("P0", "A", "30x30x20"),
          parcel("P1", "A", "30x10x30"),
          parcel("P2", "A", "1x1x1"),
          parcel("P3", "B", "30x30x20"),
        ],
      )
    )
  )
}

test "a stack may reach the top of a locker, and no higher" {
  var contents = room()
  expect contents.put(0, :inside(0)) and contents.put(1, :inside(0))
  expect not contents.put(2, :inside(0))
  expect contents.put(1, :back_room) and contents.put(2, :inside(0))
}

test "a locker is one household's until it's empty again" {
  var contents = room()
  expect contents.put(2, :inside(0))
  expect not contents.put(3, :inside(0))
  expect contents.put(2, :desk) and contents.put(3, :inside(0))
  expect not contents.put(2, :inside(0))
}

test "households share a shelf until it's full" {
  var contents = room()
  expect contents.put(0, :inside(1)) and contents.put(3, :inside(1))
  expect not contents.put(2, :inside(1))
}

test "would_take says what would happen, for every set of parcels that might leave" {
  var contents = room()
  (at, parcel) = (each(0..2), each(2..4))
  expect contents.put(0, :inside(at)) and contents.put(1, :inside(at))
  leaving: List<Size> = each(List<Size>(), [0], [1], [0, 1])
  predicted = contents.would_take([parcel], at, leaving)
  for other in leaving { expect contents.put(other, :desk) }
  expect contents.put(parcel, :inside(at)) == predicted
}

test "would_take adds up the lengths of several parcels" {
  contents = room()
  expect contents.would_take([0, 1], 0, []) and not contents.would_take([0, 1, 2], 0, [])
}
