// Decides where the parcels go. Each round takes the first of these steps that changes anything,
// and the plan is finished when none does.
//
// 1. Give each parcel a turn, by rank, in which it gets the best place that's left. It tries a
//    vacancy or a compartment that can be cleared, and then a shuffle (all in search.stet), a trade
//    (trading.stet), and moving in another's stead (calling_off.stet).
// 2. Take back the moves that have become needless.
// 3. Merge a household's stacks.
// 4. Send stale boxes to the back room, with the moves that are left.
// 5. Give the lockers that have come free to parcels that are being moved to a shelf.
// 6. Call off lesser parcels' moves for one that's still waiting (calling_off.stet).
// 7. Give the move of a stale box that's no longer in anyone's way to an older one.
// 8. Send parcels to higher doors that have come free, to spare the low ones.
//
// Steps 1 and 6 help one parcel, perhaps at the cost of lesser ones. The others are in
// tidying.stet, and cost no parcel its place. progress.stet shows why the rounds come to an end.
import ./attempts { helps, is_valid, keeps_inventory }
import ./calling_off { call_off_lesser_moves, move_instead }
import ./layout { Layout }
import ./ousting { nobody_is_ousted }
import ./progress {
  disorder, is_thriftier, low_door_use, shortfall, shortfall_falls, shortfall_holds,
}
import ./ranking { Ranking }
import ./search { Search }
import ./tidying
import ./trading { trade, trade_up }
import ./wants { harms_nobody, want }

pub fn arrange(edit layout: Layout, ranking: Ranking) {
  proved require ranking.lists_all(layout.contents.inventory.day)
  claim every parcel in 0..layout.contents.spots.size {
    is_served(layout, parcel) and not layout.is_kept_too_long(parcel)
  }

  claim identical(layout.contents.inventory, old layout.contents.inventory)
  claim if nobody_is_ousted(old layout, ranking) { nobody_is_ousted(layout, ranking) }
  claim terminates

  // A change can leave room for a parcel that was passed over, so this goes round until nothing
  // changes.
  loop {
    decreases (shortfall(layout, ranking.parcels), disorder(layout), low_door_use(layout, ranking))

    spec before = layout
    if not advance(edit layout, ranking) { return }
    prove if harms_nobody(layout, before) {
      shortfall(layout, ranking.parcels) <= shortfall(before, ranking.parcels)
    } by {
      shortfall_holds(layout, before, ranking.parcels)
    }
  }
}

// Makes the first kind of change that it can, and returns whether there was one. Moves are spent on
// tidying only once no waiting parcel can use them.
fn advance(edit layout: Layout, ranking: Ranking) -> Bool {
  proved require ranking.lists_all(layout.contents.inventory.day)
  claim result or every parcel in 0..layout.contents.spots.size {
    is_served(layout, parcel) and not layout.is_kept_too_long(parcel)
  }

  claim identical(layout.contents.inventory, old layout.contents.inventory)
  claim if nobody_is_ousted(old layout, ranking) { nobody_is_ousted(layout, ranking) }
  claim if result {
    shortfall(layout, ranking.parcels) < shortfall(old layout, ranking.parcels)
      or is_thriftier(layout, old layout, ranking)
  }

  improve_all(edit layout, ranking)
    or tidying.undo_needless_moves(edit layout, ranking)
    or tidying.merge_stacks(edit layout, ranking)
    or tidying.retire_stale(edit layout, ranking)
    or tidying.lock_up_moved(edit layout, ranking)
    or call_off_lesser_moves(edit layout, ranking)
    or tidying.retire_older_instead(edit layout, ranking)
    or tidying.spare_low_doors(edit layout, ranking)
}

pub spec fn is_served(layout: Layout, parcel: Size) -> Bool {
  every at in 0..layout.contents.inventory.day.compartments.size {
    not layout.overlooks(parcel, at)
  }
}

// Gives each parcel its turn, and returns whether anything changed.
fn improve_all(edit layout: Layout, ranking: Ranking) -> Bool {
  proved require ranking.lists_all(layout.contents.inventory.day)
  claim if result {
    shortfall(layout, ranking.parcels) < shortfall(old layout, ranking.parcels)
  } else {
    identical(layout, old layout)
  }

  claim result or every parcel in ranking.parcels {
    layout.inventory().is_stale(parcel) or is_served(layout, parcel)
  }

  claim identical(layout.contents.inventory, old layout.contents.inventory)
  claim if nobody_is_ousted(old layout, ranking) { nobody_is_ousted(layout, ranking) }

  var has_changed = false
  for parcel in ranking.parcels {
    spec before = layout
    layout = improved(layout, ranking, parcel) else continue
    proof shortfall_falls(layout, before, ranking.parcels, ranking.ranks[parcel])
    has_changed = true
  }

  has_changed
}

// Returns a layout that has the parcel in a better place, if it wants one and there is one. Only
// parcels that it outranks can end up worse off, which is why the rounds come to an end.
fn improved(layout: Layout, ranking: Ranking, parcel: Size) -> Layout? {
  proved require ranking.lists_all(layout.contents.inventory.day)
  claim if result is none {
    layout.inventory().is_stale(parcel) or is_served(layout, parcel)
  }

  claim keeps_inventory(result, layout)
  claim if nobody_is_ousted(layout, ranking) { is_valid(result, layout, ranking) }
  claim helps(result, layout, ranking, parcel)

  wanted = want(layout, parcel)
  if wanted is :nothing { return none }

  search = Search(layout, ranking, parcel)
  if search.admit(layout) is some(trial) { return trial }
  if wanted is :locker { return trade_up(layout, search) }
  search.shuffle(layout) else trade(layout, search) else move_instead(layout, search)
}
