// Which parcels get first choice, and which compartments are given out first.
import ./day { Compartment, Day }
import ./inventory { Inventory }

pub type Ranking {
  pub readonly parcels: List<Size>,       // the most deserving first
  pub readonly compartments: List<Size>,  // the one to give out first comes first
  pub readonly ranks: List<Size>,         // each parcel's position in `parcels`
}

pub fn Ranking.new(inventory: Inventory) -> Ranking {
  claim result.lists_all(inventory.day)

  day = inventory.day

  // Chilled goods, then residents who need a low door, then value, then age. The sort is stable,
  // so a tie goes to the parcel that's listed first.
  parcels = indexes(day.parcels.size).sorted_by(
    parcel => (
      not day.parcels[parcel].is_chilled,
      not inventory.needs_low_door(parcel),
      -day.parcels[parcel].value.units,
      -inventory.days_waited(parcel),
    )
  )

  // Low doors and large compartments are kept for last, for the parcels that can use no other.
  scarcity = day.compartments.map(each => (dependents(day, each), volume(each)))
  compartments = indexes(day.compartments.size).sorted_by(at => scarcity[at])

  var ranks = indexes(parcels.size)
  for rank, parcel in parcels { ranks[parcel] = rank }

  Ranking { parcels, compartments, ranks }
}

pub spec fn Ranking.lists_all(self, day: Day) -> Bool {
  (every parcel in 0..day.parcels.size { @parcels.has(parcel) })
    and every at in 0..day.compartments.size { @compartments.has(at) }
}

pub fn Ranking.outranks(self, parcel: Size, other: Size) -> Bool { @ranks[parcel] < @ranks[other] }

// How many of the households that need a low door can use this one.
pub fn dependents(day: Day, compartment: Compartment) -> Int {
  day.households.count(each => each.reach is some(reach) and compartment.door_height <= reach)
}

// This is a float so that no size can overflow it.
fn volume(compartment: Compartment) -> F64 {
  size = compartment.size
  F64(size.width) * F64(size.depth) * F64(size.height)
}

fn indexes(count: Size) -> List<Size> { List.filled_by(count, index => index) }
