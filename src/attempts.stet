// The terms for claims about an attempt to change a layout. An attempt gives the changed copy, or
// none if it came to nothing, and each of these is true of one that came to nothing.
import ./layout { Layout }
import ./ousting { nobody_is_ousted }
import ./ranking { Ranking }
import ./wants { is_better_off, spares_betters }

// Whether the copy is still a layout of the same parcels, compartments and limit on moves.
pub spec fn keeps_inventory(attempt: Layout?, layout: Layout) -> Bool {
  changed = attempt else return true
  identical(changed.contents.inventory, layout.contents.inventory)
}

// Whether the planner could carry on from the copy, whoever it helps.
pub spec fn is_valid(attempt: Layout?, layout: Layout, ranking: Ranking) -> Bool {
  changed = attempt else return true
  keeps_inventory(attempt, layout) and nobody_is_ousted(changed, ranking)
}

// Whether the claimant is better off, and no parcel that outranks it is worse off.
pub spec fn helps(attempt: Layout?, layout: Layout, ranking: Ranking, claimant: Size) -> Bool {
  changed = attempt else return true
  is_better_off(changed, layout, claimant) and spares_betters(changed, layout, ranking, claimant)
}
