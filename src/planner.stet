// Decides where the parcels go. Each one in turn, by rank, is given the best place that's left.
import ./fitting { best_stance, filling_length }
import ./layout { Layout }
import ./ousting { missed_successors, nobody_is_ousted, reinstate }
import ./progress {
  disorder, harms_nobody, helps, is_thriftier, low_door_use, need, shortfall, shortfall_falls,
  shortfall_holds, spares_betters, want,
}
import ./ranking { Ranking }
import ./search { Search, is_same_day }
import ./tidying
import ./trading { stand_in, trade, trade_up }

pub fn arrange(edit layout: Layout, ranking: Ranking) {
  proved require ranking.lists_all(layout.contents.inventory.day)
  claim every parcel in 0..layout.contents.spots.size {
    is_served(layout, parcel) and not layout.is_kept_too_long(parcel)
  }

  claim identical(layout.contents.inventory, old layout.contents.inventory)
  claim if nobody_is_ousted(old layout, ranking) { nobody_is_ousted(layout, ranking) }
  claim terminates

  // A change can leave room for a parcel that was passed over, so this goes round until nothing
  // changes.
  loop {
    decreases (shortfall(layout, ranking.parcels), disorder(layout), low_door_use(layout, ranking))

    spec before = layout
    if not advance(edit layout, ranking) { return }
    prove if harms_nobody(layout, before) {
      shortfall(layout, ranking.parcels) <= shortfall(before, ranking.parcels)
    } by {
      shortfall_holds(layout, before, ranking.parcels)
    }
  }
}

// Makes the first kind of change that it can, and returns whether there was one. Moves are spent on
// tidying only once no waiting parcel can use them.
fn advance(edit layout: Layout, ranking: Ranking) -> Bool {
  proved require ranking.lists_all(layout.contents.inventory.day)
  claim result or every parcel in 0..layout.contents.spots.size {
    is_served(layout, parcel) and not layout.is_kept_too_long(parcel)
  }

  claim identical(layout.contents.inventory, old layout.contents.inventory)
  claim if nobody_is_ousted(old layout, ranking) { nobody_is_ousted(layout, ranking) }
  claim if result {
    shortfall(layout, ranking.parcels) < shortfall(old layout, ranking.parcels)
      or is_thriftier(layout, old layout, ranking)
  }

  improve_all(edit layout, ranking)
    or tidying.undo_needless_moves(edit layout, ranking)
    or tidying.merge_stacks(edit layout, ranking)
    or tidying.retire_stale(edit layout, ranking)
    or tidying.lock_up_moved(edit layout, ranking)
    or reclaim_moves(edit layout, ranking)
    or tidying.retire_older_instead(edit layout, ranking)
    or tidying.spare_low_doors(edit layout, ranking)
}

pub spec fn is_served(layout: Layout, parcel: Size) -> Bool {
  every at in 0..layout.contents.inventory.day.compartments.size {
    not layout.overlooks(parcel, at)
  }
}

// Returns whether anything changed.
fn improve_all(edit layout: Layout, ranking: Ranking) -> Bool {
  proved require ranking.lists_all(layout.contents.inventory.day)
  claim if result {
    shortfall(layout, ranking.parcels) < shortfall(old layout, ranking.parcels)
  } else {
    identical(layout, old layout)
  }

  claim result or every parcel in ranking.parcels {
    layout.inventory().is_stale(parcel) or is_served(layout, parcel)
  }

  claim identical(layout.contents.inventory, old layout.contents.inventory)
  claim if nobody_is_ousted(old layout, ranking) { nobody_is_ousted(layout, ranking) }

  var has_changed = false
  for parcel in ranking.parcels {
    spec before = layout
    layout = improved(layout, ranking, parcel) else continue
    proof shortfall_falls(layout, before, ranking.parcels, ranking.ranks[parcel])
    has_changed = true
  }

  has_changed
}

// Room can open up for a parcel after its turn, and lesser ones may take it, or spend the moves. So
// a parcel that's still waiting is offered what it would have if their moves were called off.
fn reclaim_moves(edit layout: Layout, ranking: Ranking) -> Bool {
  proved require ranking.lists_all(layout.contents.inventory.day)
  claim if result {
    shortfall(layout, ranking.parcels) < shortfall(old layout, ranking.parcels)
  } else {
    identical(layout, old layout)
  }

  claim identical(layout.contents.inventory, old layout.contents.inventory)
  claim if nobody_is_ousted(old layout, ranking) { nobody_is_ousted(layout, ranking) }

  moved = smallest_moved(layout)
  if moved.is_empty() { return false }
  others = ranking.parcels.filter(parcel => layout.inventory().can_be_sent_back(parcel)) + moved
  for parcel in ranking.parcels {
    wanted = want(layout, parcel)
    if wanted is :nothing { continue }

    // A parcel on a shelf may only claim moves here. `improved` decides whose locker it may take.
    if wanted is :locker and layout.moves_left() > 0 { continue }
    layout = reclaimed(layout, ranking, others, parcel) else continue
    proof shortfall_falls(layout, old layout, ranking.parcels, ranking.ranks[parcel])
    return true
  }

  false
}

fn reclaimed(layout: Layout, ranking: Ranking, others: [Size], claimant: Size) -> Layout? {
  claim is_same_day(result, layout)
  claim if result is some(changed) { nobody_is_ousted(changed, ranking) }
  claim if result is some(changed) and need(layout, claimant) > 0 {
    helps(changed, layout, ranking, claimant)
  }

  trial = try call_off(layout, ranking, others, claimant)
  if admitted(trial, ranking, Search(trial, ranking, claimant)) is some(changed)
      and reinstate(changed, ranking) is some(fair) {
    return fair
  }

  // Only part of a chain of moves may have been called off, and then that part has to stand.
  needed = missed_successors(trial, layout, ranking)
  if needed.is_empty() { return none }
  retry = try call_off(layout, ranking, others.filter(parcel => not needed.has(parcel)), claimant)
  reinstate(try admitted(retry, ranking, Search(retry, ranking, claimant)), ranking)
}

// The parcels that have left a compartment, smallest first so that as many as possible can go back.
fn smallest_moved(layout: Layout) -> List<Size> {
  day = layout.inventory().day
  var found = List<(Int, Size)>()
  for parcel, origin in layout.inventory().origins {
    :inside(at) = origin else continue
    if layout.place_of(parcel) == origin { continue }
    stance = best_stance(day.parcels[parcel], day.compartments[at]) else continue
    found.push((filling_length(stance, layout.kind_of(at)), parcel))
  }

  found.sorted().map(((_, parcel)) => parcel)
}

// Sends those of `others` that are lesser or stale back to where they started. Returns none if that
// saves no move.
fn call_off(layout: Layout, ranking: Ranking, others: [Size], claimant: Size) -> Layout? {
  claim is_same_day(result, layout)
  claim if result is some(trial) {
    need(trial, claimant) == need(layout, claimant)
      and spares_betters(trial, layout, ranking, claimant)
  }

  inventory = layout.inventory()
  var trial = copy layout
  for parcel in others {
    invariant identical(trial.contents.inventory, layout.contents.inventory)
    invariant need(trial, claimant) == need(layout, claimant)
      and spares_betters(trial, layout, ranking, claimant)

    origin = inventory.origins[parcel]

    // A stale box can be sent away again, but any other parcel would stay in the claimant's way.
    is_in_the_way = origin is :inside(_) and inventory.suits(claimant, origin)
    if inventory.is_stale(parcel) or (ranking.outranks(claimant, parcel) and not is_in_the_way) {
      _ = trial.put(parcel, origin)
    }
  }

  if trial.moves < layout.moves { trial } else { none }
}

// Returns a layout that has the parcel in a better place, if it wants one and there is one. Only
// parcels that it outranks can end up worse off, which is why the rounds come to an end.
fn improved(layout: Layout, ranking: Ranking, parcel: Size) -> Layout? {
  proved require ranking.lists_all(layout.contents.inventory.day)
  claim if result is none {
    layout.inventory().is_stale(parcel) or is_served(layout, parcel)
  }

  claim is_same_day(result, layout)
  claim if result is some(changed) and nobody_is_ousted(layout, ranking) {
    nobody_is_ousted(changed, ranking)
  }

  claim if result is some(changed) { helps(changed, layout, ranking, parcel) }

  wanted = want(layout, parcel)
  if wanted is :nothing { return none }

  search = Search(layout, ranking, parcel)
  if admitted(layout, ranking, search) is some(trial) { return trial }
  if wanted is :locker { return trade_up(layout, search) }
  search.shuffle(layout) else trade(layout, search) else stand_in(layout, search)
}

// Finds the claimant a place without having to find one for any other parcel.
fn admitted(layout: Layout, ranking: Ranking, search: Search) -> Layout? {
  claim is_same_day(result, layout)
  claim if result is some(changed)
      and need(layout, search.claimant) > 0
      and nobody_is_ousted(layout, search.ranking) {
    nobody_is_ousted(changed, search.ranking)
  }

  claim if result is some(changed) and need(layout, search.claimant) > 0 {
    helps(changed, layout, search.ranking, search.claimant)
  }

  // A locker that has to be cleared is still better than an open shelf.
  closed = ranking.compartments.filter(at => layout.kind_of(at) is not :shelf)
  behind_door = search.take_vacancy(layout, closed) else search.clear(layout, closed)
  if behind_door is not none or want(layout, search.claimant) is :locker { return behind_door }

  shelves = ranking.compartments.filter(at => layout.kind_of(at) is :shelf)
  search.take_vacancy(layout, shelves) else search.clear(layout, shelves)
}
