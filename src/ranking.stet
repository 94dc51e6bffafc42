// Which parcels get first choice, and which compartments are given out first.
import ./day { Compartment, Day }
import ./inventory { Inventory }
import ./promises { comes_before }

pub type Ranking {
  pub readonly parcels: List<Size>,       // the most deserving first
  pub readonly compartments: List<Size>,  // the one to give out first comes first
  pub readonly ranks: List<Size>,         // each parcel's position in `parcels`
  pub readonly dependents: List<Size>,    // for each compartment, the low-door households in reach
}
  claim @ranks.size == @parcels.size
  claim every rank, parcel in @parcels { parcel < @ranks.size and @ranks[parcel] == rank }
  claim every parcel, rank in @ranks { rank < @parcels.size and @parcels[rank] == parcel }

pub fn Ranking.new(inventory: Inventory) -> Ranking {
  claim result.lists_all(inventory.day)
  claim every a, first in inventory.day.parcels {
    every b, second in inventory.day.parcels {
      (result.ranks[a] < result.ranks[b]) == comes_before(first, second, a < b, inventory.day)
    }
  }

  day = inventory.day

  // Chilled goods, then residents who need a low door, then value, then age. The sort is stable,
  // so a tie goes to the parcel that's listed first.
  parcels = indexes(day.parcels.size).sorted_by(
    parcel => (
      not day.parcels[parcel].is_chilled,
      not inventory.needs_low_door(parcel),
      -day.parcels[parcel].value.units,
      -inventory.days_waited(parcel),
    )
  )

  // Low doors and large compartments are kept for last, for the parcels that can use no other.
  dependents = day.compartments.map(each => dependent_count(day, each))
  compartments =
    indexes(day.compartments.size).sorted_by(at => (dependents[at], volume(day.compartments[at])))

  prove every parcel in parcels { parcel < parcels.size }
  prove every parcel in 0..parcels.size { parcels.has(parcel) }
  prove every i in 0..parcels.size {
    every j in 0..i { parcels[i] != parcels[j] }
  }

  prove every i in 0..parcels.size {
    every j in 0..i {
      comes_before(day.parcels[parcels[j]], day.parcels[parcels[i]], parcels[j] < parcels[i], day)
    }
  }

  var ranks = indexes(parcels.size)
  for rank, parcel in parcels {
    invariant every done in 0..rank { ranks[parcels[done]] == done }

    ranks[parcel] = rank
  }

  Ranking { parcels, compartments, ranks, dependents }
}

pub spec fn Ranking.lists_all(self, day: Day) -> Bool {
  @parcels.size == day.parcels.size
    and (every parcel in 0..day.parcels.size { @parcels.has(parcel) })
    and every at in 0..day.compartments.size { @compartments.has(at) }
}

// This is `outranks` for claims, which need an answer for any two numbers.
pub spec fn Ranking.is_above(self, parcel: Int, other: Int) -> Bool {
  0 <= parcel < @ranks.size and 0 <= other < @ranks.size and @ranks[parcel] < @ranks[other]
}

pub fn Ranking.outranks(self, parcel: Size, other: Size) -> Bool { @ranks[parcel] < @ranks[other] }

// How many of the households that need a low door can use this one.
fn dependent_count(day: Day, compartment: Compartment) -> Size {
  day.households.count(each => each.reach is some(reach) and compartment.door_height <= reach)
}

// This is a float so that no size can overflow it.
fn volume(compartment: Compartment) -> F64 {
  size = compartment.size
  F64(size.width) * F64(size.depth) * F64(size.height)
}

fn indexes(count: Size) -> List<Size> { List.filled_by(count, index => index) }
