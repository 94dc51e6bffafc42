// What each parcel still wants.
import ./layout { Layout, is_fair }

pub type Want = nothing | locker | any_place

// An arrival's shelf is only pencilled in, but a stored parcel's isn't worth a move to change.
pub fn want(layout: Layout, parcel: Size) -> Want {
  claim Int(result) == need(layout, parcel)

  inventory = layout.inventory()
  if inventory.is_stale(parcel) { return :nothing }
  if inventory.is_unfit(parcel, layout.place_of(parcel)) { return :any_place }
  if layout.is_on_shelf(parcel) and not inventory.was_stored(parcel) { :locker } else { :nothing }
}

// A parcel's want as a number, which is 0 for nothing, 1 for a locker and 2 for any place.
pub spec fn need(layout: Layout, parcel: Size) -> Int {
  if parcel >= layout.contents.spots.size { return 0 }
  inventory = layout.contents.inventory.value
  record = inventory.day.parcels[parcel]
  if is_fair(inventory, parcel, :back_room) { return 0 }
  match layout.contents.spots[parcel].place {
    :desk => 2
    :back_room => if record.is_chilled { 2 } else { 0 }
    :inside(at) => {
      compartment = inventory.day.compartments[at]
      is_too_high = inventory.day.households[inventory.owners[parcel]].reach is some(reach)
        and compartment.door_height > reach
      if is_too_high or (record.is_chilled and compartment.kind is not :fridge) { return 2 }
      if compartment.kind is :shelf and record.location is none { 1 } else { 0 }
    }
  }
}
