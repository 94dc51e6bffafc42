// Where every parcel is. This module keeps the physical rules: what fits, and who shares a locker.
import ./day { Dimensions, Kind }
import ./fitting { best_stance, filling_length, is_stance_of, is_within }
import ./inventory { Inventory, Place }
import ./soundness { extent, least_extent }

// Outside a compartment, the stance is just the parcel's size.
pub data Spot { place: Place, stance: Dimensions }

pub type Contents {
  pub readonly inventory: Frozen<Inventory>,
  pub readonly spots: List<Spot>,  // one for each parcel
  free: List<Int>,                 // the length that's left in each compartment
  holders: List<Size>,             // each locker's household, which means nothing while it's empty
}
  // Every parcel has exactly one place, and that place exists.
  claim @spots.size == @inventory.day.parcels.size
  claim every spot in @spots {
    if spot.place is :inside(at) { at < @inventory.day.compartments.size }
  }
  // Each parcel fits its compartment as it stands, and together they don't overfill it.
  claim every parcel, spot in @spots {
    if spot.place is :inside(at) {
      is_stance_of(spot.stance, @inventory.day.parcels[parcel])
        and is_within(spot.stance, @inventory.day.compartments[at].size)
    }
  }
  // No parcel takes up more of a stack or a row than it has to.
  claim every parcel, spot in @spots {
    if spot.place is :inside(at) {
      compartment = @inventory.day.compartments[at]
      extent(spot.stance, compartment) == least_extent(@inventory.day.parcels[parcel], compartment)
    }
  }
  claim @free.size == @inventory.day.compartments.size and @holders.size == @free.size
  claim every at, compartment in @inventory.day.compartments {
    @free[at] >= 0
      and @free[at] + filled(@spots, at, compartment.kind)
        == filling_length(compartment.size, compartment.kind)
  }
  // A locker's parcels are all for one household.
  claim every parcel, spot in @spots {
    if spot.place is :inside(at) and @inventory.day.compartments[at].kind is :locker {
      @inventory.owners[parcel] == @holders[at]
    }
  }

// The height of a locker's stack, or the width of the row on a shelf or in a fridge.
pub spec fn filled(spots: [Spot], at: Size, kind: Kind) -> Int {
  spots.sum(spot => if spot.place != :inside(at) {
    0
  } else if kind is :locker {
    spot.stance.height
  } else {
    spot.stance.width
  })
}

// Whether the parcel could be added to what's in the compartment.
pub spec fn Contents.could_add(self, parcel: Size, at: Size) -> Bool {
  compartment = @inventory.day.compartments[at]
  @is_open_to(parcel, at)
    and filled(@spots, at, compartment.kind)
        + least_extent(@inventory.day.parcels[parcel], compartment)
      <= extent(compartment.size, compartment)
}

// Every parcel starts at the desk.
pub fn Contents.new(take inventory: Inventory) -> Contents {
  claim identical(result.inventory.value, old inventory)
  claim every spot in result.spots { spot.place is :desk }

  spots = inventory.day.parcels.map(parcel => Spot { place: :desk, stance: parcel.size })
  free: List<Int> = inventory.day.compartments.map(each => filling_length(each.size, each.kind))
  holders = List.filled(free.size, Size(0))
  Contents { inventory: Frozen.of(inventory), spots, free, holders }
}

pub fn Contents.is_empty(self, at: Size) -> Bool {
  claim result == every spot in @spots { spot.place != :inside(at) }

  compartment = @inventory.day.compartments[at]
  @free[at] == filling_length(compartment.size, compartment.kind)
}

// Whether this is a locker that holds some other household's parcels than this parcel's.
pub fn Contents.is_taken(self, parcel: Size, at: Size) -> Bool {
  claim result
    == (@inventory.day.compartments[at].kind is :locker and any other, spot in @spots {
      spot.place == :inside(at) and @inventory.owners[other] != @inventory.owners[parcel]
    })

  @inventory.day.compartments[at].kind is :locker
    and @holders[at] != @inventory.owners[parcel]
    and not @is_empty(at)
}

pub spec fn Contents.is_open_to(self, parcel: Size, at: Size) -> Bool {
  @inventory.day.compartments[at].kind is not :locker or every other, spot in @spots {
    if spot.place == :inside(at) { @inventory.owners[other] == @inventory.owners[parcel] }
  }
}

// Whether the parcel, standing like this, could be added to what's in the compartment.
pub spec fn Contents.has_room(self, parcel: Size, at: Size, stance: Dimensions) -> Bool {
  compartment = @inventory.day.compartments[at]
  @is_open_to(parcel, at)
    and is_stance_of(stance, @inventory.day.parcels[parcel])
    and is_within(stance, compartment.size)
    and filled(@spots, at, compartment.kind) + filling_length(stance, compartment.kind)
      <= filling_length(compartment.size, compartment.kind)
}

// Returns how the parcel would stand if it were added to the compartment, or none if it can't be.
pub fn Contents.stance_for(self, parcel: Size, at: Size) -> Dimensions? {
  claim every stance: Dimensions {
    if @has_room(parcel, at, stance) { result is not none }
  }

  claim (result is not none) == @could_add(parcel, at)
  claim if result is some(stance) {
    compartment = @inventory.day.compartments[at]
    extent(stance, compartment) == least_extent(@inventory.day.parcels[parcel], compartment)
  }

  if @is_taken(parcel, at) { return none }
  compartment = @inventory.day.compartments[at]
  stance = try best_stance(@inventory.day.parcels[parcel], compartment)
  if filling_length(stance, compartment.kind) <= @free[at] { stance } else { none }
}

// Whether the compartment could take each of these parcels, and has the length for them all, if
// those of `leaving` that are in it came out.
pub fn Contents.would_take(self, parcels: [Size], at: Size, leaving: [Size]) -> Bool {
  compartment = @inventory.day.compartments[at]
  var room = @free[at]
  for other in leaving {
    spot = @spots[other]
    if spot.place == :inside(at) { room += filling_length(spot.stance, compartment.kind) }
  }

  would_be_empty = room == filling_length(compartment.size, compartment.kind)
  for parcel in parcels {
    if @is_taken(parcel, at) and not would_be_empty { return false }
    stance = best_stance(@inventory.day.parcels[parcel], compartment) else return false
    room -= filling_length(stance, compartment.kind)
    if room < 0 { return false }
  }

  true
}

// Returns false, and changes nothing, if the place is a compartment that can't take the parcel.
pub fn Contents.put(edit self, parcel: Size, place: Place) -> Bool {
  claim identical(@inventory, old @inventory)
  claim if result { @spots[parcel].place == place } else { identical(self, old self) }
  claim every other, spot in old @spots { other == parcel or @spots[other] == spot }
  claim if place is :inside(at) and (old @spots)[parcel].place != place {
    result == (old self).could_add(parcel, at)
  } else {
    result
  }

  claim if result and place is :inside(at) and (old @spots)[parcel].place != place {
    compartment = @inventory.day.compartments[at]
    extent(@spots[parcel].stance, compartment)
      == least_extent(@inventory.day.parcels[parcel], compartment)
  }

  before = @spots[parcel]
  if before.place == place { return true }

  var stance = @inventory.day.parcels[parcel].size
  if place is :inside(at) {
    stance = @stance_for(parcel, at) else return false
    @free[at] -= filling_length(stance, @inventory.day.compartments[at].kind)
    @holders[at] = @inventory.owners[parcel]
  }

  if before.place is :inside(at) {
    @free[at] += filling_length(before.stance, @inventory.day.compartments[at].kind)
  }

  @spots[parcel] = Spot { place, stance }
  true
}
