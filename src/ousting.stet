// A parcel loses its locker for a shelf only to one that outranks it. A chain of changes that are
// each fair can still end with a lesser parcel in that locker, so the rule is kept on whole
// layouts.
import ./layout { Layout }
import ./ranking { Ranking }

// Gives each ousted parcel its locker back. Returns none if one can't have it, and then the change
// that led to this layout mustn't be made.
pub fn reinstate(take layout: Layout, ranking: Ranking) -> Layout? {
  claim if result is some(fair) {
    identical(fair.contents.inventory, old layout.contents.inventory)
  }

  inventory = layout.contents.inventory
  for parcel, origin in inventory.origins {
    if is_ousted(layout, ranking, parcel) and not layout.put(parcel, origin) { return none }
  }

  layout
}

// Whether the parcel has left a locker that suited it for a shelf, though no parcel that outranks
// it has been put in that locker.
fn is_ousted(layout: Layout, ranking: Ranking, parcel: Size) -> Bool {
  inventory = layout.inventory()
  origin = inventory.origins[parcel]
  :inside(at) = origin else return false
  if layout.kind_of(at) is not :locker or not layout.is_on_shelf(parcel) { return false }
  if inventory.is_unfit(parcel, origin) { return false }

  for other, spot in layout.contents.spots {
    is_newcomer = spot.place == origin and inventory.origins[other] != origin
    if is_newcomer and not inventory.is_stale(other) and ranking.outranks(other, parcel) {
      return false
    }
  }

  true
}
