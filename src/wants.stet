// What each parcel still wants, and the terms in which claims say that it's better or worse off.
import ./inventory { Inventory, Place }
import ./layout { Layout, is_fair }
import ./ranking { Ranking }

// These are in order, from the least pressing to the most.
pub type Want = nothing | locker | any_place

// An arrival's shelf is only pencilled in, and so is that of a parcel from a compartment that's out
// of order or out of reach. Another stored parcel's isn't worth a move to change.
pub fn want(layout: Layout, parcel: Size) -> Want {
  claim result == need(layout, parcel)

  inventory = layout.inventory()
  if inventory.is_stale(parcel) { return :nothing }
  if inventory.is_unfit(parcel, layout.place_of(parcel)) { return :any_place }
  if layout.is_on_shelf(parcel) and inventory.competes_for_lockers(parcel) {
    :locker
  } else {
    :nothing
  }
}

// This is `want` for claims. It's worked out afresh from the day's records, and has an answer for
// any number.
pub spec fn need(layout: Layout, parcel: Size) -> Want {
  spot = layout.contents.spots.get(parcel) else return :nothing
  need_at(layout.contents.inventory.value, parcel, spot.place)
}

pub spec fn need_at(inventory: Inventory, parcel: Size, place: Place) -> Want {
  record = inventory.day.parcels.get(parcel) else return :nothing
  if is_fair(inventory, parcel, :back_room) { return :nothing }
  match place {
    :desk => :any_place
    :back_room => if record.is_chilled { :any_place } else { :nothing }
    :inside(at) => {
      compartment = inventory.day.compartments.get(at) else return :nothing
      is_too_high = inventory.day.households[inventory.owners[parcel]].reach is some(reach)
        and compartment.door_height > reach
      if compartment.is_out_of_order
          or is_too_high
          or (record.is_chilled and compartment.kind is not :fridge) {
        return :any_place
      }

      if compartment.kind is :shelf and inventory.competes_for_lockers(parcel) {
        :locker
      } else {
        :nothing
      }
    }
  }
}

// The most that a parcel can need once it has been sent to this compartment.
pub spec fn need_left(layout: Layout, at: Size) -> Want {
  if layout.contents.inventory.day.compartments.get(at) is some(compartment)
      and compartment.kind is :shelf {
    :locker
  } else {
    :nothing
  }
}

pub spec fn Want.is_at_most(self, other: Want) -> Bool { Int(self) <= Int(other) }

pub spec fn Want.is_less_than(self, other: Want) -> Bool { Int(self) < Int(other) }

pub spec fn is_no_worse_off(after: Layout, before: Layout, parcel: Size) -> Bool {
  need(after, parcel).is_at_most(need(before, parcel))
}

pub spec fn is_better_off(after: Layout, before: Layout, parcel: Size) -> Bool {
  need(after, parcel).is_less_than(need(before, parcel))
}

// Whether no parcel that outranks the claimant is worse off.
pub spec fn spares_betters(
  after: Layout,
  before: Layout,
  ranking: Ranking,
  claimant: Size,
) -> Bool {
  every parcel in 0..ranking.ranks.size {
    if ranking.is_above(parcel, claimant) { is_no_worse_off(after, before, parcel) }
  }
}

pub spec fn harms_nobody(after: Layout, before: Layout) -> Bool {
  every parcel: Size { is_no_worse_off(after, before, parcel) }
}
