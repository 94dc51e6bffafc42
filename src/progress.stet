// Why the planner's rounds end. Each change either helps a parcel at the cost of none but those
// that it outranks, which lowers the `shortfall`, or costs nobody anything and lowers the
// `disorder`, or else just the `low_door_use`. Nothing in this module runs.
import ./layout { Layout, is_fair }
import ./ranking { Ranking }
import ./wants { harms_nobody, is_better_off, is_no_worse_off, need, need_left }

// The needs of the parcels, by rank, as the digits of a number in base 3. So one parcel's need
// outweighs those of all the parcels below it.
pub spec fn shortfall(layout: Layout, ranked: [Size]) -> Int {
  claim result >= 0

  last = ranked.last() else return 0
  3 * shortfall(layout, ranked[..ranked.size - 1]) + Int(need(layout, last))
}

pub proof fn shortfall_holds(after: Layout, before: Layout, ranked: [Size]) {
  require every parcel in ranked { is_no_worse_off(after, before, parcel) }
  claim shortfall(after, ranked) <= shortfall(before, ranked)

  if ranked.size > 0 { shortfall_holds(after, before, ranked[..ranked.size - 1]) }
}

pub proof fn shortfall_falls(after: Layout, before: Layout, ranked: [Size], rank: Size) {
  require rank < ranked.size and is_better_off(after, before, ranked[rank])
  require every parcel in ranked[..rank] { is_no_worse_off(after, before, parcel) }
  claim shortfall(after, ranked) < shortfall(before, ranked)

  rest = ranked[..ranked.size - 1]
  if rank == rest.size {
    shortfall_holds(after, before, rest)
  } else {
    shortfall_falls(after, before, rest, rank)
  }
}

pub spec fn is_tidier(after: Layout, before: Layout) -> Bool {
  harms_nobody(after, before) and disorder(after) < disorder(before)
}

pub spec fn disorder(layout: Layout) -> Int {
  opaque

  claim result >= 0

  clutter(layout, layout.contents.spots.size)
    + in_use(layout, layout.contents.inventory.day.compartments.size)
}

spec fn clutter(layout: Layout, count: Size) -> Int {
  claim result >= 0

  if count == 0 { 0 } else { clutter(layout, count - 1) + untidiness(layout, count - 1) }
}

// A stale box counts for its age until it's in the back room. A parcel that's sent to a compartment
// counts too, and for more on a shelf. Each step in these is more than the 1 that a locker adds
// by coming into use.
pub spec fn untidiness(layout: Layout, parcel: Size) -> Int {
  claim result >= 0

  spot = layout.contents.spots.get(parcel) else return 0
  if spot.place is :back_room { return 0 }
  inventory = layout.contents.inventory.value
  days = inventory.day.date.day_number() - inventory.day.parcels[parcel].arrived.day_number()
  lateness = if is_fair(inventory, parcel, :back_room) { 3 * days } else { 0 }
  if spot.place is :inside(at) and spot.place != inventory.origins[parcel] {
    lateness + if need_left(layout, at) is :locker { 4 } else { 2 }
  } else {
    lateness
  }
}

// How many of the first `count` compartments are lockers that hold anything.
spec fn in_use(layout: Layout, count: Size) -> Int {
  claim result >= 0

  if count == 0 { return 0 }
  in_use(layout, count - 1) + if is_in_use(layout, count - 1) { 1 } else { 0 }
}

pub spec fn is_in_use(layout: Layout, at: Size) -> Bool {
  layout.contents.inventory.day.compartments.get(at)?.kind == :locker
    and any spot in layout.contents.spots { spot.place == :inside(at) }
}

// Whether a change harms nobody, and either is tidier or just spares a low door.
pub spec fn is_thriftier(after: Layout, before: Layout, ranking: Ranking) -> Bool {
  harms_nobody(after, before)
    and (disorder(after) < disorder(before)
      or (disorder(after) == disorder(before)
        and low_door_use(after, ranking) < low_door_use(before, ranking)))
}

// Each parcel counts for the households that depend on its door.
pub spec fn low_door_use(layout: Layout, ranking: Ranking) -> Int {
  opaque

  claim result >= 0

  doors_used(layout, ranking, layout.contents.spots.size)
}

spec fn doors_used(layout: Layout, ranking: Ranking, count: Size) -> Int {
  claim result >= 0

  if count == 0 {
    0
  } else {
    doors_used(layout, ranking, count - 1) + door_used(layout, ranking, count - 1)
  }
}

pub spec fn door_used(layout: Layout, ranking: Ranking, parcel: Size) -> Int {
  claim result >= 0

  spot = layout.contents.spots.get(parcel) else return 0
  :inside(at) = spot.place else return 0
  ranking.dependents.get(at) else 0
}

// What one `Layout.put` does to the disorder.
pub proof fn disorder_after_put(after: Layout, before: Layout, parcel: Size) {
  require identical(after.contents.inventory, before.contents.inventory)
  require parcel < before.contents.spots.size
  require every other, spot in before.contents.spots {
    other == parcel or after.contents.spots[other].place == spot.place
  }

  claim disorder(after)
    <= disorder(before) + untidiness(after, parcel) - untidiness(before, parcel) + 1

  clutter_after_put(after, before, parcel, before.contents.spots.size)
  opened = if after.contents.spots[parcel].place is :inside(at) { at } else { 0 }
  in_use_after_opening(after, before, opened, before.contents.inventory.day.compartments.size)
}

// Emptying a compartment into those that are in use lowers the disorder.
pub proof fn merging_lowers_disorder(after: Layout, before: Layout, emptied: Size) {
  require identical(after.contents.inventory, before.contents.inventory)
  require is_in_use(before, emptied) and not is_in_use(after, emptied)
  require every at: Size {
    if is_in_use(after, at) { is_in_use(before, at) }
  }

  require every parcel: Size { untidiness(after, parcel) <= untidiness(before, parcel) }
  claim disorder(after) < disorder(before)

  in_use_after_emptying(after, before, emptied, before.contents.inventory.day.compartments.size)
}

// Sending parcels to a less needed door, `to`, is thriftier if it takes no more lockers.
pub proof fn raising_spares_doors(
  after: Layout,
  before: Layout,
  ranking: Ranking,
  raised: Size,
  from: Size,
  to: Size,
) {
  require identical(after.contents.inventory, before.contents.inventory)
  require raised < before.contents.spots.size
  require door_used(after, ranking, raised) < door_used(before, ranking, raised)
  require every parcel: Size {
    door_used(after, ranking, parcel) <= door_used(before, ranking, parcel)
  }

  require every parcel: Size { untidiness(after, parcel) <= untidiness(before, parcel) }
  require every at: Size {
    if at != to and is_in_use(after, at) { is_in_use(before, at) }
  }

  require if is_in_use(after, to) { is_in_use(before, from) and not is_in_use(after, from) }
  claim disorder(after) <= disorder(before)
  claim low_door_use(after, ranking) < low_door_use(before, ranking)

  in_use_after_exchanging(after, before, from, to, before.contents.inventory.day.compartments.size)
  doors_used_after_raising(after, before, ranking, raised, before.contents.spots.size)
}

proof fn doors_used_after_raising(
  after: Layout,
  before: Layout,
  ranking: Ranking,
  raised: Size,
  count: Size,
) {
  require door_used(after, ranking, raised) < door_used(before, ranking, raised)
  require every parcel: Size {
    door_used(after, ranking, parcel) <= door_used(before, ranking, parcel)
  }

  claim doors_used(after, ranking, count)
    <= doors_used(before, ranking, count) - if raised < count { 1 } else { 0 }

  if count > 0 {
    doors_used_after_raising(after, before, ranking, raised, count - 1)
  }
}

proof fn in_use_after_exchanging(after: Layout, before: Layout, from: Size, to: Size, count: Size) {
  require every at: Size {
    if at != to and is_in_use(after, at) { is_in_use(before, at) }
  }

  require if is_in_use(after, to) { is_in_use(before, from) and not is_in_use(after, from) }
  claim in_use(after, count)
    <= in_use(before, count)
      + if is_in_use(after, to) {
        (if to < count { 1 } else { 0 }) - if from < count { 1 } else { 0 }
      } else {
        0
      }

  if count > 0 { in_use_after_exchanging(after, before, from, to, count - 1) }
}

proof fn clutter_after_put(after: Layout, before: Layout, parcel: Size, count: Size) {
  require every other: Size {
    other == parcel or untidiness(after, other) == untidiness(before, other)
  }

  claim clutter(after, count) - clutter(before, count)
    == if parcel < count { untidiness(after, parcel) - untidiness(before, parcel) } else { 0 }

  if count > 0 { clutter_after_put(after, before, parcel, count - 1) }
}

proof fn in_use_after_opening(after: Layout, before: Layout, opened: Size, count: Size) {
  require every at: Size {
    if at != opened and is_in_use(after, at) { is_in_use(before, at) }
  }

  claim in_use(after, count) <= in_use(before, count) + if opened < count { 1 } else { 0 }

  if count > 0 { in_use_after_opening(after, before, opened, count - 1) }
}

proof fn in_use_after_emptying(after: Layout, before: Layout, emptied: Size, count: Size) {
  require is_in_use(before, emptied) and not is_in_use(after, emptied)
  require every at: Size {
    if is_in_use(after, at) { is_in_use(before, at) }
  }

  claim in_use(after, count) <= in_use(before, count) - if emptied < count { 1 } else { 0 }

  if count > 0 { in_use_after_emptying(after, before, emptied, count - 1) }
}
