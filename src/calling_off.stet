// Calls off moves for a claimant's sake. A parcel whose move is called off goes back to where it
// started, which frees both that move and the room that it was given. There are two ways to do it.
//
// - `call_off_lesser_moves` takes back all the lesser moves that it may, and lets the claimant look
//   for a place again. It's a step of the planner's, which is tried once no parcel's turn has
//   helped it.
// - `move_instead` has the claimant make the room that others were moved to make, so that they
//   needn't. It's the last thing that's tried in the turn of a parcel that's warm or out of reach.
//
// A move that has become needless is taken back by tidying.stet, even if no parcel is waiting.
import ./attempts { helps, is_valid, keeps_inventory }
import ./fitting { best_stance, filling_length }
import ./inventory { Place }
import ./layout { Layout }
import ./ousting { missed_successors, nobody_is_ousted, reinstate }
import ./progress { shortfall, shortfall_falls }
import ./ranking { Ranking }
import ./search { Search, cheapest }
import ./wants { need, need_at, spares_betters, want }

// Room can open up for a parcel after its turn, and lesser ones may take it, or spend the moves. So
// each parcel that's still waiting is offered what it would have if their moves were called off.
// Returns whether one was helped.
pub fn call_off_lesser_moves(edit layout: Layout, ranking: Ranking) -> Bool {
  proved require ranking.lists_all(layout.contents.inventory.day)
  claim if result {
    shortfall(layout, ranking.parcels) < shortfall(old layout, ranking.parcels)
  } else {
    identical(layout, old layout)
  }

  claim identical(layout.contents.inventory, old layout.contents.inventory)
  claim if nobody_is_ousted(old layout, ranking) { nobody_is_ousted(layout, ranking) }

  moved = moved_smallest_first(layout)
  if moved.is_empty() { return false }
  others = ranking.parcels.filter(parcel => layout.inventory().can_wait_at_origin(parcel)) + moved
  for parcel in ranking.parcels {
    wanted = want(layout, parcel)
    if wanted is :nothing { continue }

    // A parcel on a shelf may only claim moves here. Its own turn decides whose locker it may take.
    if wanted is :locker and layout.moves_left() > 0 { continue }
    layout = admitted_ahead_of(layout, ranking, others, parcel) else continue
    proof shortfall_falls(layout, old layout, ranking.parcels, ranking.ranks[parcel])
    return true
  }

  false
}

// Calls off the moves of `others`, as far as it may, and then looks for a place for the claimant.
fn admitted_ahead_of(layout: Layout, ranking: Ranking, others: [Size], claimant: Size) -> Layout? {
  claim is_valid(result, layout, ranking)
  claim if need(layout, claimant) is not :nothing { helps(result, layout, ranking, claimant) }

  trial = try with_moves_called_off(layout, ranking, others, claimant)
  if Search(trial, ranking, claimant).admit(trial) is some(changed)
      and reinstate(changed, ranking) is some(fair) {
    return fair
  }

  // Only part of a chain of moves may have been called off, and then that part has to stand.
  needed = missed_successors(trial, layout, ranking)
  if needed.is_empty() { return none }
  rest = others.filter(parcel => not needed.has(parcel))
  retry = try with_moves_called_off(layout, ranking, rest, claimant)
  reinstate(try Search(retry, ranking, claimant).admit(retry), ranking)
}

// The parcels that have left a compartment, smallest first so that as many as possible can go back.
fn moved_smallest_first(layout: Layout) -> List<Size> {
  day = layout.inventory().day
  var found = List<(Int, Size)>()
  for parcel, origin in layout.inventory().origins {
    :inside(at) = origin else continue
    if layout.place_of(parcel) == origin { continue }
    stance = best_stance(day.parcels[parcel], day.compartments[at]) else continue
    found.push((filling_length(stance, layout.kind_of(at)), parcel))
  }

  found.sorted().map(((_, parcel)) => parcel)
}

// Sends those of `others` that are lesser or stale back to where they started. Returns none if that
// saves no move.
fn with_moves_called_off(
  layout: Layout,
  ranking: Ranking,
  others: [Size],
  claimant: Size,
) -> Layout? {
  claim keeps_inventory(result, layout)
  claim if result is some(trial) {
    need(trial, claimant) == need(layout, claimant)
      and spares_betters(trial, layout, ranking, claimant)
  }

  inventory = layout.inventory()
  var trial = copy layout
  for parcel in others {
    invariant need(trial, claimant) == need(layout, claimant)
      and spares_betters(trial, layout, ranking, claimant)

    origin = inventory.origins[parcel]

    // A stale box can be sent away again, but any other parcel would stay in the claimant's way.
    is_in_the_way = origin is :inside(_) and inventory.suits(claimant, origin)
    if inventory.is_stale(parcel) or (ranking.outranks(claimant, parcel) and not is_in_the_way) {
      _ = trial.put(parcel, origin)
    }
  }

  if trial.moves < layout.moves { trial } else { none }
}

// A way for the claimant's move to take the place of some others.
data Substitution {
  to: Size,                // where the claimant would go
  going_back: List<Size>,  // they were moved to make room, and would go back to where they started
  diverted: List<Size>,    // they were given that room, and would have the claimant's instead
}

// Other parcels may have been moved to make room that the claimant would make by leaving. Then it
// goes in their stead, with their moves and any room that they were given, and they go back.
pub fn move_instead(layout: Layout, search: Search) -> Layout? {
  claim is_valid(result, layout, search.ranking)
  claim if need(layout, search.claimant) is :any_place { search.is_helped(result, layout) }

  :inside(from) = layout.place_of(search.claimant) else return none
  if layout.inventory().is_out_of_order(:inside(from)) { return none }  // Its room is no use.
  cheapest(
    substitutions(layout, search, from),
    substitution => substituted(layout, search, from, substitution),
  )
}

// The substitutions that there would be room for, once the claimant had left `from`.
fn substitutions(layout: Layout, search: Search, from: Size) -> List<Substitution> {
  var gone = List.filled(search.ranking.compartments.size, List<Size>()), come = copy gone
  for parcel in reverse search.ranking.parcels {
    (origin, place) = (layout.inventory().origins[parcel], layout.place_of(parcel))
    if place == origin { continue }
    if origin is :inside(at) { gone[at].push(parcel) }
    if place is :inside(at) { come[at].push(parcel) }
  }

  var found = List<Substitution>()
  for at in search.ranking.compartments.filter(each => not gone[each].is_empty()) {
    // Nobody has to be diverted if the room was made in the claimant's own compartment.
    choices: List<List<Size>> = if at == from { [[]] } else { selections(come[at]) }
    for diverted in choices {
      for going_back in selections(gone[at]) {
        leaving = going_back + copy diverted + [search.claimant]
        if not layout.contents.would_take(diverted, from, leaving) { continue }
        if not layout.contents.would_take(going_back, at, leaving) { continue }
        for to in openings(layout, search, leaving) {
          found.push(Substitution { to, going_back: copy going_back, diverted: copy diverted })
        }
      }
    }
  }

  found
}

// The compartments that would do for the claimant, if these parcels left theirs. Of those that have
// room anyway, only the first is worth trying.
fn openings(layout: Layout, search: Search, leaving: [Size]) -> List<Size> {
  found = search.ranking.compartments.filter(at => {
    layout.inventory().suits(search.claimant, :inside(at))
      and layout.contents.would_take([search.claimant], at, leaving)
  })

  vacated = leaving.map(parcel => layout.place_of(parcel))
  spare = found.first_where(at => not vacated.has(:inside(at)))
  found.filter(at => at == spare or vacated.has(:inside(at)))
}

// Each of the parcels by itself, and then all of them.
fn selections(parcels: [Size]) -> List<List<Size>> {
  var found = parcels.map(parcel => List.filled(1, parcel))
  if parcels.size > 1 { found.push(copy parcels) }
  found
}

fn substituted(layout: Layout, search: Search, from: Size, substitution: Substitution) -> Layout? {
  claim is_valid(result, layout, search.ranking)
  claim if need(layout, search.claimant) is :any_place { search.is_helped(result, layout) }

  inventory = layout.inventory()
  claimant = search.claimant
  leaving = substitution.going_back + [claimant]
  if not inventory.suits(claimant, :inside(substitution.to))
      or not search.is_welcome(layout, substitution.diverted, from, leaving)
      or not substitution.going_back.all(parcel => could_go_back(layout, search, parcel)) {
    return none
  }

  places = List.filled_by(layout.contents.spots.size, parcel => {
    if parcel == claimant { return Place.inside(substitution.to) }
    if substitution.going_back.has(parcel) { return inventory.origins[parcel] }
    if substitution.diverted.has(parcel) { :inside(from) } else { layout.place_of(parcel) }
  })

  changed = try layout.with_places(places)
  prove spares_betters(changed, layout, search.ranking, claimant)
  reinstate(changed, search.ranking)
}

// A parcel that outranks the claimant isn't sent back to a place that it needs to leave.
fn could_go_back(layout: Layout, search: Search, parcel: Size) -> Bool {
  claim if result and search.ranking.is_above(parcel, search.claimant) {
    need_at(layout.contents.inventory.value, parcel, layout.contents.inventory.origins[parcel])
      is :nothing
  }

  inventory = layout.inventory()
  search.ranking.outranks(search.claimant, parcel)
    or inventory.is_stale(parcel)
    or not inventory.is_unfit(parcel, inventory.origins[parcel])
}
