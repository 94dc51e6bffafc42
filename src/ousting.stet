// A parcel loses its locker for a shelf only to one that outranks it. A chain of changes that are
// each fair can still end with a lesser parcel in that locker, so the rule is kept on whole
// layouts.
import ./layout { Layout, is_fair }
import ./progress { disorder_after_put, is_tidier }
import ./ranking { Ranking }
import ./wants { harms_nobody }

pub spec fn nobody_is_ousted(layout: Layout, ranking: Ranking) -> Bool {
  every parcel in 0..layout.contents.spots.size { not was_ousted(layout, ranking, parcel) }
}

// Whether the parcel has left a locker that suited it for a shelf, though no parcel that outranks
// it has been put in that locker.
pub spec fn was_ousted(layout: Layout, ranking: Ranking, parcel: Size) -> Bool {
  inventory = layout.contents.inventory.value
  origin = inventory.origins[parcel]
  origin is :inside(at)
    and inventory.day.compartments[at].kind is :locker
    and is_fair(inventory, parcel, origin)
    and layout.contents.spots[parcel].place is :inside(now)
    and inventory.day.compartments[now].kind is :shelf
    and every other, spot in layout.contents.spots {
      if spot.place == origin
          and inventory.origins[other] != origin
          and not is_fair(inventory, other, :back_room) {
        not ranking.is_above(other, parcel)
      }
    }
}

// Gives each ousted parcel its locker back. Returns none if one can't have it, and then the change
// that led to this layout mustn't be made.
pub fn reinstate(take layout: Layout, ranking: Ranking) -> Layout? {
  claim if result is some(fair) {
    identical(fair.contents.inventory, old layout.contents.inventory)
  }

  claim if result is some(fair) { nobody_is_ousted(fair, ranking) }
  claim if result is some(fair) { harms_nobody(fair, old layout) }
  claim if result is some(fair) { identical(fair, old layout) or is_tidier(fair, old layout) }

  inventory = layout.contents.inventory
  for parcel, origin in inventory.origins {
    // Giving one parcel its locker back never ousts another, so one pass is enough.
    invariant every done in 0..parcel { not was_ousted(layout, ranking, done) }
    invariant identical(layout, old layout) or is_tidier(layout, old layout)

    if not is_ousted(layout, ranking, parcel) { continue }
    spec before = layout
    if not layout.put(parcel, origin) { return none }
    proof disorder_after_put(layout, before, parcel)
  }

  layout
}

// For each ousted parcel that can't have its locker back, the best parcel that had been put in that
// locker in the layout `before`.
pub fn missed_successors(layout: Layout, before: Layout, ranking: Ranking) -> List<Size> {
  origins = layout.inventory().origins
  var found = List<Size>()
  for parcel, origin in origins {
    :inside(at) = origin else continue
    if not is_ousted(layout, ranking, parcel) or layout.accepts(parcel, at) { continue }
    newcomers =
      ranking.parcels.filter(each => before.place_of(each) == origin and origins[each] != origin)
    found.extend(newcomers.first_items(1))
  }

  found
}

fn is_ousted(layout: Layout, ranking: Ranking, parcel: Size) -> Bool {
  claim result == was_ousted(layout, ranking, parcel)

  inventory = layout.inventory()
  origin = inventory.origins[parcel]
  :inside(at) = origin else return false
  if layout.kind_of(at) is not :locker or not layout.is_on_shelf(parcel) { return false }
  if inventory.is_unfit(parcel, origin) { return false }

  for other, spot in layout.contents.spots {
    is_newcomer = spot.place == origin and inventory.origins[other] != origin
    if is_newcomer and not inventory.is_stale(other) and ranking.outranks(other, parcel) {
      return false
    }
  }

  true
}
