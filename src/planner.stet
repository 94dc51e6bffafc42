// Decides where the parcels go. Each one in turn, by rank, is given the best place that's left.
import ./layout { Layout }
import ./ranking { Ranking }
import ./search { Search, is_same_day }
import ./tidying

pub fn arrange(edit layout: Layout, ranking: Ranking) {
  proved require ranking.lists_all(layout.contents.inventory.day)
  claim every parcel in 0..layout.contents.spots.size { is_served(layout, parcel) }
  claim identical(layout.contents.inventory, old layout.contents.inventory)

  // A change can leave room for a parcel that was passed over, so this goes round until nothing
  // changes. Moves are spent on tidying only once no waiting parcel can use them.
  while improve_all(edit layout, ranking)
    or tidying.undo_needless_moves(edit layout)
    or tidying.merge_stacks(edit layout, ranking)
    or tidying.retire_stale(edit layout, ranking)
    or tidying.lock_up_moved(edit layout, ranking) {}
}

pub spec fn is_served(layout: Layout, parcel: Size) -> Bool {
  every at in 0..layout.contents.inventory.day.compartments.size {
    not layout.overlooks(parcel, at)
  }
}

// Returns whether anything changed.
fn improve_all(edit layout: Layout, ranking: Ranking) -> Bool {
  proved require ranking.lists_all(layout.contents.inventory.day)
  claim result or identical(layout, old layout)
  claim result or every parcel in ranking.parcels {
    layout.inventory().is_stale(parcel) or is_served(layout, parcel)
  }

  claim identical(layout.contents.inventory, old layout.contents.inventory)

  var has_changed = false
  for parcel in ranking.parcels {
    layout = improved(layout, ranking, parcel) else continue
    has_changed = true
  }

  has_changed
}

// Returns a layout that has the parcel in a better place, if it wants one and there is one. Only
// parcels that it outranks can end up worse off, which is why the rounds come to an end.
fn improved(layout: Layout, ranking: Ranking, parcel: Size) -> Layout? {
  proved require ranking.lists_all(layout.contents.inventory.day)
  claim if result is none {
    layout.inventory().is_stale(parcel) or is_served(layout, parcel)
  }

  claim is_same_day(result, layout)

  if layout.inventory().is_stale(parcel) { return none }
  is_in_need = layout.inventory().is_unfit(parcel, layout.place_of(parcel))
  if not is_in_need and not wants_locker(layout, parcel) { return none }

  // A locker that has to be cleared is still better than an open shelf.
  search = Search(layout, ranking, parcel)
  closed = ranking.compartments.filter(at => layout.kind_of(at) is not :shelf)
  behind_door = search.take_vacancy(layout, closed) else search.clear(layout, closed)
  if behind_door is not none or not is_in_need { return behind_door }

  shelves = ranking.compartments.filter(at => layout.kind_of(at) is :shelf)
  search.take_vacancy(layout, shelves)
    else search.clear(layout, shelves)
    else search.shuffle(layout)
}

// An arrival's shelf is only pencilled in, but a stored parcel's isn't worth a move to change.
fn wants_locker(layout: Layout, parcel: Size) -> Bool {
  layout.is_on_shelf(parcel) and not layout.inventory().was_stored(parcel)
}
