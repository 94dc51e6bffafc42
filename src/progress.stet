// What each parcel still wants, and why the planner's rounds end. Each change either helps a parcel
// at the cost of none but those that it outranks, which lowers the `shortfall`, or costs nobody
// anything and lowers the `disorder`, or else just the `low_door_use`.
import ./inventory { Inventory, Place }
import ./layout { Layout, is_fair }
import ./ranking { Ranking }

pub type Want = nothing | locker | any_place

// An arrival's shelf is only pencilled in, and so is that of a parcel from a compartment that's out
// of order or out of reach. Another stored parcel's isn't worth a move to change.
pub fn want(layout: Layout, parcel: Size) -> Want {
  claim Int(result) == need(layout, parcel)

  inventory = layout.inventory()
  if inventory.is_stale(parcel) { return :nothing }
  if inventory.is_unfit(parcel, layout.place_of(parcel)) { return :any_place }
  if layout.is_on_shelf(parcel) and inventory.competes_for_lockers(parcel) {
    :locker
  } else {
    :nothing
  }
}

// A parcel's want as a number, which is 0 for nothing, 1 for a locker and 2 for any place.
pub spec fn need(layout: Layout, parcel: Size) -> Int {
  claim 0 <= result <= 2

  spot = layout.contents.spots.get(parcel) else return 0
  need_at(layout.contents.inventory.value, parcel, spot.place)
}

pub spec fn need_at(inventory: Inventory, parcel: Size, place: Place) -> Int {
  record = inventory.day.parcels.get(parcel) else return 0
  if is_fair(inventory, parcel, :back_room) { return 0 }
  match place {
    :desk => 2
    :back_room => if record.is_chilled { 2 } else { 0 }
    :inside(at) => {
      compartment = inventory.day.compartments.get(at) else return 0
      is_too_high = inventory.day.households[inventory.owners[parcel]].reach is some(reach)
        and compartment.door_height > reach
      if compartment.is_out_of_order
          or is_too_high
          or (record.is_chilled and compartment.kind is not :fridge) {
        return 2
      }

      if compartment.kind is :shelf and inventory.competes_for_lockers(parcel) { 1 } else { 0 }
    }
  }
}

// The most that a parcel can need once it has been sent to this compartment.
pub spec fn need_left(layout: Layout, at: Size) -> Int {
  if layout.contents.inventory.day.compartments.get(at) is some(compartment)
      and compartment.kind is :shelf {
    1
  } else {
    0
  }
}

// Whether no parcel that outranks the claimant is worse off.
pub spec fn spares_betters(
  after: Layout,
  before: Layout,
  ranking: Ranking,
  claimant: Size,
) -> Bool {
  every parcel in 0..ranking.ranks.size {
    if ranking.is_above(parcel, claimant) { need(after, parcel) <= need(before, parcel) }
  }
}

pub spec fn helps(after: Layout, before: Layout, ranking: Ranking, claimant: Size) -> Bool {
  need(after, claimant) < need(before, claimant)
    and spares_betters(after, before, ranking, claimant)
}

pub spec fn harms_nobody(after: Layout, before: Layout) -> Bool {
  every parcel: Size { need(after, parcel) <= need(before, parcel) }
}

// The needs of the parcels, by rank, as the digits of a number in base 3. So one parcel's need
// outweighs those of all the parcels below it.
pub spec fn shortfall(layout: Layout, ranked: [Size]) -> Int {
  claim result >= 0

  last = ranked.last() else return 0
  3 * shortfall(layout, ranked[..ranked.size - 1]) + need(layout, last)
}

pub proof fn shortfall_holds(after: Layout, before: Layout, ranked: [Size]) {
  require every parcel in ranked { need(after, parcel) <= need(before, parcel) }
  claim shortfall(after, ranked) <= shortfall(before, ranked)

  if ranked.size > 0 { shortfall_holds(after, before, ranked[..ranked.size - 1]) }
}

pub proof fn shortfall_falls(after: Layout, before: Layout, ranked: [Size], rank: Size) {
  require rank < ranked.size and need(after, ranked[rank]) < need(before, ranked[rank])
  require every parcel in ranked[..rank] { need(after, parcel) <= need(before, parcel) }
  claim shortfall(after, ranked) < shortfall(before, ranked)

  rest = ranked[..ranked.size - 1]
  if rank == rest.size {
    shortfall_holds(after, before, rest)
  } else {
    shortfall_falls(after, before, rest, rank)
  }
}

pub spec fn is_tidier(after: Layout, before: Layout) -> Bool {
  harms_nobody(after, before) and disorder(after) < disorder(before)
}

pub spec fn disorder(layout: Layout) -> Int {
  opaque

  claim result >= 0

  clutter(layout, layout.contents.spots.size)
    + in_use(layout, layout.contents.inventory.day.compartments.size)
}

spec fn clutter(layout: Layout, count: Size) -> Int {
  claim result >= 0

  if count == 0 { 0 } else { clutter(layout, count - 1) + untidiness(layout, count - 1) }
}

// A stale box counts for its age until it's in the back room. A parcel that's sent to a compartment
// counts too, and for more on a shelf. Each step in these is more than the 1 that a locker adds
// by coming into use.
pub spec fn untidiness(layout: Layout, parcel: Size) -> Int {
  claim result >= 0

  spot = layout.contents.spots.get(parcel) else return 0
  if spot.place is :back_room { return 0 }
  inventory = layout.contents.inventory.value
  days = inventory.day.date.day_number() - inventory.day.parcels[parcel].arrived.day_number()
  lateness = if is_fair(inventory, parcel, :back_room) { 3 * days } else { 0 }
  if spot.place is :inside(at) and spot.place != inventory.origins[parcel] {
    lateness + 2 + 2 * need_left(layout, at)
  } else {
    lateness
  }
}

// How many of the first `count` compartments are lockers that hold anything.
spec fn in_use(layout: Layout, count: Size) -> Int {
  claim result >= 0

  if count == 0 { return 0 }
  in_use(layout, count - 1) + if is_in_use(layout, count - 1) { 1 } else { 0 }
}

pub spec fn is_in_use(layout: Layout, at: Size) -> Bool {
  layout.contents.inventory.day.compartments.get(at)?.kind == :locker
    and any spot in layout.contents.spots { spot.place == :inside(at) }
}

// Whether a change harms nobody, and either is tidier or just spares a low door.
pub spec fn is_thriftier(after: Layout, before: Layout, ranking: Ranking) -> Bool {
  harms_nobody(after, before)
    and (disorder(after) < disorder(before)
      or (disorder(after) == disorder(before)
        and low_door_use(after, ranking) < low_door_use(before, ranking)))
}

// Each parcel counts for the households that depend on its door.
pub spec fn low_door_use(layout: Layout, ranking: Ranking) -> Int {
  opaque

  claim result >= 0

  doors_used(layout, ranking, layout.contents.spots.size)
}

spec fn doors_used(layout: Layout, ranking: Ranking, count: Size) -> Int {
  claim result >= 0

  if count == 0 {
    0
  } else {
    doors_used(layout, ranking, count - 1) + door_used(layout, ranking, count - 1)
  }
}

pub spec fn door_used(layout: Layout, ranking: Ranking, parcel: Size) -> Int {
  claim result >= 0

  spot = layout.contents.spots.get(parcel) else return 0
  :inside(at) = spot.place else return 0
  ranking.dependents.get(at) else 0
}

// What one `Layout.put` does to the disorder.
pub proof fn one_put(after: Layout, before: Layout, parcel: Size) {
  require identical(after.contents.inventory, before.contents.inventory)
  require parcel < before.contents.spots.size
  require every other, spot in before.contents.spots {
    other == parcel or after.contents.spots[other].place == spot.place
  }

  claim disorder(after)
    <= disorder(before) + untidiness(after, parcel) - untidiness(before, parcel) + 1

  clutter_changes(after, before, parcel, before.contents.spots.size)
  opened = if after.contents.spots[parcel].place is :inside(at) { at } else { 0 }
  one_opened(after, before, opened, before.contents.inventory.day.compartments.size)
}

// Emptying a compartment into those that are in use lowers the disorder.
pub proof fn one_merge(after: Layout, before: Layout, emptied: Size) {
  require identical(after.contents.inventory, before.contents.inventory)
  require is_in_use(before, emptied) and not is_in_use(after, emptied)
  require every at: Size {
    if is_in_use(after, at) { is_in_use(before, at) }
  }

  require every parcel: Size { untidiness(after, parcel) <= untidiness(before, parcel) }
  claim disorder(after) < disorder(before)

  one_emptied(after, before, emptied, before.contents.inventory.day.compartments.size)
}

// Sending parcels to a less needed door, `to`, is thriftier if it takes no more lockers.
pub proof fn one_raise(
  after: Layout,
  before: Layout,
  ranking: Ranking,
  raised: Size,
  from: Size,
  to: Size,
) {
  require identical(after.contents.inventory, before.contents.inventory)
  require raised < before.contents.spots.size
  require door_used(after, ranking, raised) < door_used(before, ranking, raised)
  require every parcel: Size {
    door_used(after, ranking, parcel) <= door_used(before, ranking, parcel)
  }

  require every parcel: Size { untidiness(after, parcel) <= untidiness(before, parcel) }
  require every at: Size {
    if at != to and is_in_use(after, at) { is_in_use(before, at) }
  }

  require if is_in_use(after, to) { is_in_use(before, from) and not is_in_use(after, from) }
  claim disorder(after) <= disorder(before)
  claim low_door_use(after, ranking) < low_door_use(before, ranking)

  one_exchanged(after, before, from, to, before.contents.inventory.day.compartments.size)
  doors_spared(after, before, ranking, raised, before.contents.spots.size)
}

proof fn doors_spared(after: Layout, before: Layout, ranking: Ranking, raised: Size, count: Size) {
  require door_used(after, ranking, raised) < door_used(before, ranking, raised)
  require every parcel: Size {
    door_used(after, ranking, parcel) <= door_used(before, ranking, parcel)
  }

  claim doors_used(after, ranking, count)
    <= doors_used(before, ranking, count) - if raised < count { 1 } else { 0 }

  if count > 0 { doors_spared(after, before, ranking, raised, count - 1) }
}

proof fn one_exchanged(after: Layout, before: Layout, from: Size, to: Size, count: Size) {
  require every at: Size {
    if at != to and is_in_use(after, at) { is_in_use(before, at) }
  }

  require if is_in_use(after, to) { is_in_use(before, from) and not is_in_use(after, from) }
  claim in_use(after, count)
    <= in_use(before, count)
      + if is_in_use(after, to) {
        (if to < count { 1 } else { 0 }) - if from < count { 1 } else { 0 }
      } else {
        0
      }

  if count > 0 { one_exchanged(after, before, from, to, count - 1) }
}

proof fn clutter_changes(after: Layout, before: Layout, parcel: Size, count: Size) {
  require every other: Size {
    other == parcel or untidiness(after, other) == untidiness(before, other)
  }

  claim clutter(after, count) - clutter(before, count)
    == if parcel < count { untidiness(after, parcel) - untidiness(before, parcel) } else { 0 }

  if count > 0 { clutter_changes(after, before, parcel, count - 1) }
}

proof fn one_opened(after: Layout, before: Layout, opened: Size, count: Size) {
  require every at: Size {
    if at != opened and is_in_use(after, at) { is_in_use(before, at) }
  }

  claim in_use(after, count) <= in_use(before, count) + if opened < count { 1 } else { 0 }

  if count > 0 { one_opened(after, before, opened, count - 1) }
}

proof fn one_emptied(after: Layout, before: Layout, emptied: Size, count: Size) {
  require is_in_use(before, emptied) and not is_in_use(after, emptied)
  require every at: Size {
    if is_in_use(after, at) { is_in_use(before, at) }
  }

  claim in_use(after, count) <= in_use(before, count) - if emptied < count { 1 } else { 0 }

  if count > 0 { one_emptied(after, before, emptied, count - 1) }
}
