import ./samples { compartment, parcel, size }

test "a parcel lies flat in a locker, and stands like a book on a shelf" {
  book = parcel("P", "A", "20x5x30")
  expect best_stance(book, compartment("L", :locker, "40x40x40")) == size("20x30x5")
  expect best_stance(book, compartment("S", :shelf, "100x40x40")) == size("5x20x30")
}

test "a parcel that can't lie flat stands on end" {
  tube = parcel("P", "A", "60x10x10")
  expect best_stance(tube, compartment("L", :locker, "30x30x60")) == size("10x10x60")
  expect best_stance(tube, compartment("L", :locker, "30x30x59")) is none
}

test "an upright parcel is spun but never tipped" {
  cake = Parcel { ..parcel("P", "A", "20x30x40"), is_upright: true }
  expect best_stance(cake, compartment("L", :locker, "30x20x40")) == size("30x20x40")
  expect best_stance(cake, compartment("L", :locker, "90x90x39")) is none
}
