// The last ways to get the claimant a place. Each parcel in a shuffle needs room to go to before it
// leaves any, so in a full room only a trade will do, in which several change places at once.
import ./inventory { Place }
import ./layout { Layout }
import ./ousting { nobody_is_ousted, reinstate }
import ./progress { helps, need, need_at, need_left, spares_betters }
import ./search { Search, cheapest, gives_way, is_same_day }

// Some parcels that would move together.
data Party {
  at: Size,  // the compartment that they'd leave room in
  parcels: List<Size>,
  swapped: List<Size>,  // all but those that give way, and so go to the back room or wait
}

fn party(layout: Layout, search: Search, at: Size, take parcels: List<Size>) -> Party {
  swapped = parcels.filter(parcel => {
    parcel == search.claimant
      or not gives_way(layout.inventory(), search.ranking, parcel, search.claimant)
  })

  Party { at, parcels, swapped }
}

// Trades the claimant, alone or with a stack of its household's, for one parcel or for all that are
// in a compartment.
pub fn trade(layout: Layout, search: Search) -> Layout? {
  claim is_same_day(result, layout)
  claim if result is some(changed) and need(layout, search.claimant) == 2 {
    helps(changed, layout, search.ranking, search.claimant)
  }

  claim if result is some(changed) { nobody_is_ousted(changed, search.ranking) }

  held = holdings(layout, search)
  choices = offers(layout, search, held)
  if choices.is_empty() { return none }
  others = partners(layout, search, held)
  cheapest(choices, ours => cheapest(others, theirs => traded(layout, search, ours, theirs)))
}

// Trades the claimant's shelf for a locker that lesser parcels were sent to from out of reach. They
// can't just be sent back, since their old place may have been given out.
pub fn trade_up(layout: Layout, search: Search) -> Layout? {
  claim is_same_day(result, layout)
  claim if result is some(changed) and need(layout, search.claimant) > 0 {
    helps(changed, layout, search.ranking, search.claimant)
  }

  claim if result is some(changed) { nobody_is_ousted(changed, search.ranking) }

  :inside(shelf) = layout.place_of(search.claimant) else return none
  ours = party(layout, search, shelf, [search.claimant])
  others = partners(layout, search, holdings(layout, search)).filter(theirs => {
    layout.kind_of(theirs.at) is :locker and theirs.swapped.all(parcel => {
      layout.inventory().needs_new_place(parcel) and layout.cost_of_moving(parcel) == 0
    })
  })

  cheapest(others, theirs => traded(layout, search, ours, theirs))
}

// What each compartment holds, the least deserving first.
fn holdings(layout: Layout, search: Search) -> List<List<Size>> {
  var held = List.filled(search.ranking.compartments.size, List<Size>())
  for parcel in reverse search.ranking.parcels {
    if layout.place_of(parcel) is :inside(at) { held[at].push(parcel) }
  }

  held
}

// What the claimant has to trade: its own place, or any of its household's lockers. It's in every
// party, wherever it is now.
fn offers(layout: Layout, search: Search, held: [List<Size>]) -> List<Party> {
  claim every ours in result { ours.swapped.has(search.claimant) }

  claimant = search.claimant
  owners = layout.inventory().owners
  var found = List<Party>()
  for at, parcels in held {
    if parcels.has(claimant) { found.push(party(layout, search, at, [claimant])) }
    if layout.kind_of(at) is not :locker { continue }
    stack = parcels.filter(parcel => parcel != claimant and owners[parcel] == owners[claimant])
    if not stack.is_empty() { found.push(party(layout, search, at, stack + [claimant])) }
  }

  found
}

// The parcels whose room would do for the claimant: one in a compartment, or all that are in it.
fn partners(layout: Layout, search: Search, held: [List<Size>]) -> List<Party> {
  var found = List<Party>()
  for at in search.ranking.compartments {
    if not layout.inventory().suits(search.claimant, :inside(at)) { continue }
    for parcel in held[at] { found.push(party(layout, search, at, [parcel])) }
    if held[at].size > 1 { found.push(party(layout, search, at, held[at])) }
  }

  found.filter(theirs => layout.contents.would_take([search.claimant], theirs.at, theirs.parcels))
}

fn traded(layout: Layout, search: Search, ours: Party, theirs: Party) -> Layout? {
  claim is_same_day(result, layout)
  claim if result is some(changed)
      and need_left(layout, theirs.at) < need(layout, search.claimant)
      and ours.swapped.has(search.claimant) {
    helps(changed, layout, search.ranking, search.claimant)
  }

  claim if result is some(changed) { nobody_is_ousted(changed, search.ranking) }

  if ours.at == theirs.at
      or not is_welcome(layout, search, ours.swapped, theirs)
      or not is_welcome(layout, search, theirs.swapped, ours) {
    return none
  }

  everyone = ours.parcels + theirs.parcels
  if everyone.sum(parcel => layout.cost_of_moving(parcel)) > layout.moves_left() { return none }

  var trial = copy layout
  for parcel in everyone {
    invariant identical(trial.contents.inventory, layout.contents.inventory)
    invariant spares_betters(trial, layout, search.ranking, search.claimant)

    if not gives_way(layout.inventory(), search.ranking, parcel, search.claimant) { continue }
    if not trial.put(parcel, layout.inventory().fallback(parcel)) { return none }
  }

  places = List.filled_by(trial.contents.spots.size, parcel => {
    if ours.swapped.has(parcel) { return Place.inside(theirs.at) }
    if theirs.swapped.has(parcel) { :inside(ours.at) } else { trial.place_of(parcel) }
  })

  changed = try trial.with_places(places)
  prove spares_betters(changed, layout, search.ranking, search.claimant)
  reinstate(changed, search.ranking)
}

// Whether the parcels could have the room that a party leaves. None is put on an open shelf for a
// claimant that it outranks.
fn is_welcome(layout: Layout, search: Search, parcels: [Size], leaving: Party) -> Bool {
  claim if result {
    every parcel in parcels {
      need_at(layout.contents.inventory.value, parcel, :inside(leaving.at))
        <= need_left(layout, leaving.at)
    }
  }

  claim if result {
    every parcel in parcels {
      if search.ranking.is_above(parcel, search.claimant) {
        need_at(layout.contents.inventory.value, parcel, :inside(leaving.at))
          <= need(layout, parcel)
      }
    }
  }

  for parcel in parcels {
    if not layout.inventory().suits(parcel, :inside(leaving.at)) { return false }
    is_demoted = layout.kind_of(leaving.at) is :shelf and not layout.is_on_shelf(parcel)
    if is_demoted and search.ranking.outranks(parcel, search.claimant) { return false }
  }

  layout.contents.would_take(parcels, leaving.at, leaving.parcels)
}

// A way for the claimant's move to take the place of some others.
data Recall {
  to: Size,              // where the claimant would go
  staying: List<Size>,   // they were moved to make room, and would go back
  diverted: List<Size>,  // they were given that room, and would have the claimant's instead
}

// Other parcels may have been moved to make room that the claimant would make by leaving. Then it
// goes in their stead, with their moves and any room that they were given, and they stay.
pub fn stand_in(layout: Layout, search: Search) -> Layout? {
  claim is_same_day(result, layout)
  claim if result is some(changed) and need(layout, search.claimant) == 2 {
    helps(changed, layout, search.ranking, search.claimant)
  }

  claim if result is some(changed) { nobody_is_ousted(changed, search.ranking) }

  :inside(from) = layout.place_of(search.claimant) else return none
  if layout.inventory().is_out_of_order(:inside(from)) { return none }  // Its room is no use.
  cheapest(recalls(layout, search, from), recall => recalled(layout, search, from, recall))
}

// The recalls that there would be room for, once the claimant had left `from`.
fn recalls(layout: Layout, search: Search, from: Size) -> List<Recall> {
  var gone = List.filled(search.ranking.compartments.size, List<Size>()), come = copy gone
  for parcel in reverse search.ranking.parcels {
    (origin, place) = (layout.inventory().origins[parcel], layout.place_of(parcel))
    if place == origin { continue }
    if origin is :inside(at) { gone[at].push(parcel) }
    if place is :inside(at) { come[at].push(parcel) }
  }

  var found = List<Recall>()
  for at in search.ranking.compartments.filter(each => not gone[each].is_empty()) {
    // Nobody has to be diverted if the room was made in the claimant's own compartment.
    choices: List<List<Size>> = if at == from { [[]] } else { selections(come[at]) }
    for diverted in choices {
      for staying in selections(gone[at]) {
        leaving = staying + copy diverted + [search.claimant]
        if not layout.contents.would_take(diverted, from, leaving) { continue }
        if not layout.contents.would_take(staying, at, leaving) { continue }
        for to in openings(layout, search, leaving) {
          found.push(Recall { to, staying: copy staying, diverted: copy diverted })
        }
      }
    }
  }

  found
}

// The compartments that would do for the claimant, if these parcels left theirs. Of those that have
// room anyway, only the first is worth trying.
fn openings(layout: Layout, search: Search, leaving: [Size]) -> List<Size> {
  found = search.ranking.compartments.filter(at => {
    layout.inventory().suits(search.claimant, :inside(at))
      and layout.contents.would_take([search.claimant], at, leaving)
  })

  vacated = leaving.map(parcel => layout.place_of(parcel))
  spare = found.first_where(at => not vacated.has(:inside(at)))
  found.filter(at => at == spare or vacated.has(:inside(at)))
}

// Each of the parcels by itself, and then all of them.
fn selections(parcels: [Size]) -> List<List<Size>> {
  var found = parcels.map(parcel => List.filled(1, parcel))
  if parcels.size > 1 { found.push(copy parcels) }
  found
}

fn recalled(layout: Layout, search: Search, from: Size, recall: Recall) -> Layout? {
  claim is_same_day(result, layout)
  claim if result is some(changed) and need(layout, search.claimant) == 2 {
    helps(changed, layout, search.ranking, search.claimant)
  }

  claim if result is some(changed) { nobody_is_ousted(changed, search.ranking) }

  inventory = layout.inventory()
  claimant = search.claimant
  ours = party(layout, search, from, recall.staying + [claimant])
  if not inventory.suits(claimant, :inside(recall.to))
      or not is_welcome(layout, search, recall.diverted, ours)
      or not recall.staying.all(parcel => could_stay(layout, search, parcel)) {
    return none
  }

  places = List.filled_by(layout.contents.spots.size, parcel => {
    if parcel == claimant { return Place.inside(recall.to) }
    if recall.staying.has(parcel) { return inventory.origins[parcel] }
    if recall.diverted.has(parcel) { :inside(from) } else { layout.place_of(parcel) }
  })

  changed = try layout.with_places(places)
  prove spares_betters(changed, layout, search.ranking, claimant)
  reinstate(changed, search.ranking)
}

// A parcel that outranks the claimant isn't sent back to a place that it needs to leave.
fn could_stay(layout: Layout, search: Search, parcel: Size) -> Bool {
  claim if result and search.ranking.is_above(parcel, search.claimant) {
    need_at(layout.contents.inventory.value, parcel, layout.contents.inventory.origins[parcel]) == 0
  }

  inventory = layout.inventory()
  search.ranking.outranks(search.claimant, parcel)
    or inventory.is_stale(parcel)
    or not inventory.is_unfit(parcel, inventory.origins[parcel])
}
