// Changes that are made only once no waiting parcel can be helped. None costs a parcel its place.
// Each returns whether it changed anything, since that may have left room for another parcel.
import ./attempts { is_valid }
import ./layout { Layout }
import ./ousting { nobody_is_ousted, reinstate }
import ./progress {
  disorder_after_put, is_thriftier, is_tidier, merging_lowers_disorder, raising_spares_doors,
}
import ./ranking { Ranking }
import ./search { vacancy }
import ./wants { harms_nobody }

// A parcel that made way for another may have its place back, if a later change left room there.
pub fn undo_needless_moves(edit layout: Layout, ranking: Ranking) -> Bool {
  claim if result { is_tidier(layout, old layout) } else { identical(layout, old layout) }
  claim identical(layout.contents.inventory, old layout.contents.inventory)
  claim if nobody_is_ousted(old layout, ranking) { nobody_is_ousted(layout, ranking) }

  inventory = layout.contents.inventory
  var has_changed = false
  for parcel, origin in inventory.origins {
    invariant identical(layout.contents.inventory, old layout.contents.inventory)
    invariant if has_changed {
      is_tidier(layout, old layout)
    } else {
      identical(layout, old layout)
    }

    if layout.place_of(parcel) == origin or inventory.is_stale(parcel) { continue }
    :inside(at) = origin else continue
    if inventory.is_unfit(parcel, origin) { continue }
    undone = layout.with_all([parcel], at) else continue
    proof disorder_after_put(undone, layout, parcel)
    layout = reinstate(undone, ranking) else continue
    has_changed = true
  }

  has_changed
}

// Sends stale boxes to the back room, oldest first, while moves last.
pub fn retire_stale(edit layout: Layout, ranking: Ranking) -> Bool {
  proved require ranking.lists_all(layout.contents.inventory.day)
  claim if result { is_tidier(layout, old layout) } else { identical(layout, old layout) }
  claim result
    or every parcel in 0..layout.contents.spots.size { not layout.is_kept_too_long(parcel) }

  claim identical(layout.contents.inventory, old layout.contents.inventory)
  claim if nobody_is_ousted(old layout, ranking) { nobody_is_ousted(layout, ranking) }

  inventory = layout.inventory()
  stale = ranking.parcels
    .filter(parcel => inventory.is_stale(parcel))
    .sorted_by(parcel => -inventory.days_waited(parcel))

  var has_changed = false
  for done, parcel in stale {
    invariant identical(layout.contents.inventory, old layout.contents.inventory)
    invariant if has_changed {
      is_tidier(layout, old layout)
    } else {
      identical(layout, old layout)
    }

    invariant has_changed or every each in stale[..done] { not layout.is_kept_too_long(each) }

    if layout.place_of(parcel) is :back_room { continue }
    spec before = layout
    if layout.put(parcel, :back_room) { has_changed = true }
    proof disorder_after_put(layout, before, parcel)
  }

  has_changed
}

// A box that was sent to the back room to make way may no longer be in anyone's. Then its move is
// given to an older box, if one had to stay.
pub fn retire_older_instead(edit layout: Layout, ranking: Ranking) -> Bool {
  claim if result { is_tidier(layout, old layout) } else { identical(layout, old layout) }
  claim identical(layout.contents.inventory, old layout.contents.inventory)
  claim if nobody_is_ousted(old layout, ranking) { nobody_is_ousted(layout, ranking) }

  inventory = layout.contents.inventory
  stale = ranking.parcels
    .filter(parcel => inventory.is_stale(parcel) and inventory.origins[parcel] is :inside(_))
    .sorted_by(parcel => inventory.days_waited(parcel))

  var has_changed = false
  for parcel in stale {
    invariant identical(layout.contents.inventory, old layout.contents.inventory)
    invariant if has_changed {
      is_tidier(layout, old layout)
    } else {
      identical(layout, old layout)
    }

    if layout.place_of(parcel) is not :back_room { continue }
    oldest = stale.last_where(each => layout.place_of(each) is not :back_room) else break
    if inventory.days_waited(oldest) <= inventory.days_waited(parcel) { break }

    var trial = copy layout
    if not trial.put(parcel, inventory.origins[parcel]) { continue }
    proof disorder_after_put(trial, layout, parcel)
    spec called_off = trial
    if not trial.put(oldest, :back_room) { continue }
    proof disorder_after_put(trial, called_off, oldest)
    layout = trial
    has_changed = true
  }

  has_changed
}

// Adds a stack to another of its household's lockers, where that takes no further move. The
// scarcest lockers are freed first.
pub fn merge_stacks(edit layout: Layout, ranking: Ranking) -> Bool {
  proved require ranking.lists_all(layout.contents.inventory.day)
  claim if result { is_tidier(layout, old layout) } else { identical(layout, old layout) }
  claim identical(layout.contents.inventory, old layout.contents.inventory)
  claim if nobody_is_ousted(old layout, ranking) { nobody_is_ousted(layout, ranking) }

  var has_changed = false
  for from in reverse ranking.compartments {
    invariant if has_changed {
      is_tidier(layout, old layout)
    } else {
      identical(layout, old layout)
    }

    layout = merged(layout, ranking, from) else continue
    has_changed = true
  }

  has_changed
}

fn merged(layout: Layout, ranking: Ranking, from: Size) -> Layout? {
  proved require ranking.lists_all(layout.contents.inventory.day)
  claim is_valid(result, layout, ranking)
  claim if result is some(changed) { is_tidier(changed, layout) }

  if layout.kind_of(from) is not :locker { return none }
  stack = ranking.parcels.filter(parcel => layout.place_of(parcel) == :inside(from))
  if stack.is_empty() or stack.any(parcel => layout.inventory().origins[parcel] == :inside(from)) {
    return none
  }

  prove every parcel, spot in layout.contents.spots {
    stack.has(parcel) == (spot.place == :inside(from))
  }

  for to in ranking.compartments {
    if to == from or layout.kind_of(to) is not :locker or layout.is_empty_locker(to) { continue }
    if not layout.accepts(stack[0], to) { continue }
    trial = layout.with_all(stack, to) else continue
    prove harms_nobody(trial, layout)
    proof merging_lowers_disorder(trial, layout, from)
    if reinstate(trial, ranking) is some(fair) { return fair }
  }

  none
}

// A parcel that's being moved to a shelf goes to a locker instead, if one has come free.
pub fn lock_up_moved(edit layout: Layout, ranking: Ranking) -> Bool {
  claim if result { is_tidier(layout, old layout) } else { identical(layout, old layout) }
  claim identical(layout.contents.inventory, old layout.contents.inventory)
  claim if nobody_is_ousted(old layout, ranking) { nobody_is_ousted(layout, ranking) }

  lockers = ranking.compartments.filter(at => layout.kind_of(at) is :locker)
  var has_changed = false
  for parcel in ranking.parcels {
    invariant identical(layout.contents.inventory, old layout.contents.inventory)
    invariant if has_changed {
      is_tidier(layout, old layout)
    } else {
      identical(layout, old layout)
    }

    if not layout.is_on_shelf(parcel) { continue }
    if layout.place_of(parcel) == layout.inventory().origins[parcel] { continue }
    at = vacancy(layout, parcel, lockers) else continue
    spec before = layout
    if layout.put(parcel, :inside(at)) { has_changed = true }
    proof disorder_after_put(layout, before, parcel)
  }

  has_changed
}

// A parcel may have been sent to a low door before a higher one came free. Then it goes to that
// instead, which leaves the low one for a resident who needs it.
pub fn spare_low_doors(edit layout: Layout, ranking: Ranking) -> Bool {
  proved require ranking.lists_all(layout.contents.inventory.day)
  claim if result {
    is_thriftier(layout, old layout, ranking)
  } else {
    identical(layout, old layout)
  }

  claim identical(layout.contents.inventory, old layout.contents.inventory)
  claim if nobody_is_ousted(old layout, ranking) { nobody_is_ousted(layout, ranking) }

  var has_changed = false
  for parcel in ranking.parcels {
    invariant if has_changed {
      is_thriftier(layout, old layout, ranking)
    } else {
      identical(layout, old layout)
    }

    layout = raised(layout, ranking, parcel) else continue
    has_changed = true
  }

  has_changed
}

// A locker's stack goes whole or not at all, and a parcel that's staying isn't worth a move.
fn raised(layout: Layout, ranking: Ranking, parcel: Size) -> Layout? {
  proved require ranking.lists_all(layout.contents.inventory.day)
  claim is_valid(result, layout, ranking)
  claim if result is some(changed) { is_thriftier(changed, layout, ranking) }

  :inside(from) = layout.place_of(parcel) else return none
  kind = layout.kind_of(from)
  stack = ranking.parcels.filter(
    each => layout.place_of(each) == :inside(from) and (kind is :locker or each == parcel)
  )
  if stack.any(each => layout.inventory().origins[each] == :inside(from)) { return none }

  prove every each, spot in layout.contents.spots {
    stack.has(each) == (spot.place == :inside(from) and (kind is :locker or each == parcel))
  }

  for to in ranking.compartments {
    if ranking.dependents[to] >= ranking.dependents[from] { continue }
    if layout.kind_of(to) != kind or not layout.accepts(parcel, to) { continue }
    trial = layout.with_all(stack, to) else continue
    prove harms_nobody(trial, layout)
    proof raising_spares_doors(trial, layout, ranking, parcel, from, to)
    if reinstate(trial, ranking) is some(fair) { return fair }
  }

  none
}
