import ./day { Parcel }
import ./samples { compartment, day_of, parcel }

const high: Place = :inside(0)
const low: Place = :inside(1)
const fridge: Place = :inside(2)

fn layout_of(parcels: List<Parcel>, max_moves: Int = 10) -> Layout {
  compartments = [
    compartment("high", :locker, "30x30x30"),
    compartment("low", :locker, "30x30x30", door: 100),
    compartment("fridge", :fridge, "30x30x30"),
  ]
  Layout(Inventory(day_of(copy compartments, parcels, max_moves)))
}

test "current contents that break a rule are refused" {
  first = parcel("P0", "A", "30x30x20", at: "low")
  expect layout_of([first, parcel("P1", "B", "1x1x1", at: "low")]) fails :shared_locker("P1", "low")
  expect layout_of([first, parcel("P1", "A", "30x30x11", at: "low")]) fails :overfull("P1", "low")
}

test "a parcel goes only where it suits" {
  var layout = layout_of([parcel("P0", "W", "9x9x9"), parcel("P1", "A", "9x9x9", chilled: true)])
  expect not layout.put(0, high) and not layout.put(0, fridge) and not layout.put(0, :back_room)
  expect not layout.put(1, high) and not layout.put(1, :back_room)
  expect layout.put(0, low) and layout.put(1, fridge)
  expect layout.moves == 0
}

test "a stored parcel never goes back to the desk" {
  var layout = layout_of([parcel("P0", "A", "9x9x9", at: "low")])
  expect not layout.put(0, :desk)
}

test "a parcel is one move however often it's reassigned, and none if it goes back" {
  var layout = layout_of(
    [parcel("P0", "A", "9x9x9", at: "low", age: 7), parcel("P1", "A", "9x9x9", at: "low")],
    max_moves: 1,
  )
  expect layout.put(0, high) and layout.put(0, :back_room) and layout.moves == 1
  expect not layout.put(1, high)
  expect layout.put(0, low) and layout.moves == 0
  expect layout.put(1, high)
}
