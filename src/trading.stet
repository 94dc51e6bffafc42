// Gets the claimant a place by a trade, in which several parcels change places at once. Each parcel
// in a shuffle needs room to go to before it leaves any, so in a full room only a trade will do.
import ./attempts { is_valid }
import ./inventory { Place }
import ./layout { Layout }
import ./ousting { reinstate }
import ./search { Search, cheapest, gives_way, holdings }
import ./wants { need, need_left, spares_betters }

// Some parcels that would move together.
data Party {
  at: Size,  // the compartment that they'd leave room in
  parcels: List<Size>,
  swapped: List<Size>,  // all but those that give way, and so go to the back room or wait
}

fn party(layout: Layout, search: Search, at: Size, take parcels: List<Size>) -> Party {
  swapped = parcels.filter(parcel => {
    parcel == search.claimant
      or not gives_way(layout.inventory(), search.ranking, parcel, search.claimant)
  })

  Party { at, parcels, swapped }
}

// Trades the claimant, alone or with a stack of its household's, for one parcel or for all that are
// in a compartment.
pub fn trade(layout: Layout, search: Search) -> Layout? {
  claim is_valid(result, layout, search.ranking)
  claim if need(layout, search.claimant) is :any_place { search.is_helped(result, layout) }

  held = holdings(layout, search.ranking, _ => true)
  choices = offers(layout, search, held)
  if choices.is_empty() { return none }
  others = partners(layout, search, held)
  cheapest(choices, ours => best_trade(layout, search, ours, others))
}

fn best_trade(layout: Layout, search: Search, ours: Party, others: [Party]) -> Layout? {
  claim is_valid(result, layout, search.ranking)
  claim if need(layout, search.claimant) is :any_place and ours.swapped.has(search.claimant) {
    search.is_helped(result, layout)
  }

  cheapest(others, theirs => traded(layout, search, ours, theirs))
}

// Trades the claimant's shelf for a locker that lesser parcels were sent to from out of reach. They
// can't just go back and wait, since their old place may have been given out.
pub fn trade_up(layout: Layout, search: Search) -> Layout? {
  claim is_valid(result, layout, search.ranking)
  claim if need(layout, search.claimant) is not :nothing { search.is_helped(result, layout) }

  :inside(shelf) = layout.place_of(search.claimant) else return none
  ours = party(layout, search, shelf, [search.claimant])
  held = holdings(layout, search.ranking, _ => true)
  others = partners(layout, search, held).filter(theirs => {
    layout.kind_of(theirs.at) is :locker and theirs.swapped.all(parcel => {
      layout.inventory().competes_for_lockers(parcel) and layout.cost_of_moving(parcel) == 0
    })
  })

  cheapest(others, theirs => traded(layout, search, ours, theirs))
}

// What the claimant has to trade: its own place, or any of its household's lockers. It's in every
// party, wherever it is now.
fn offers(layout: Layout, search: Search, held: [List<Size>]) -> List<Party> {
  claim every ours in result { ours.swapped.has(search.claimant) }

  claimant = search.claimant
  owners = layout.inventory().owners
  var found = List<Party>()
  for at, parcels in held {
    if parcels.has(claimant) { found.push(party(layout, search, at, [claimant])) }
    if layout.kind_of(at) is not :locker { continue }
    stack = parcels.filter(parcel => parcel != claimant and owners[parcel] == owners[claimant])
    if not stack.is_empty() { found.push(party(layout, search, at, stack + [claimant])) }
  }

  found
}

// The parcels whose room would do for the claimant: one in a compartment, or all that are in it.
fn partners(layout: Layout, search: Search, held: [List<Size>]) -> List<Party> {
  var found = List<Party>()
  for at in search.ranking.compartments {
    if not layout.inventory().suits(search.claimant, :inside(at)) { continue }
    for parcel in held[at] { found.push(party(layout, search, at, [parcel])) }
    if held[at].size > 1 { found.push(party(layout, search, at, held[at])) }
  }

  found.filter(theirs => layout.contents.would_take([search.claimant], theirs.at, theirs.parcels))
}

fn traded(layout: Layout, search: Search, ours: Party, theirs: Party) -> Layout? {
  claim is_valid(result, layout, search.ranking)
  claim if need_left(layout, theirs.at).is_less_than(need(layout, search.claimant))
      and ours.swapped.has(search.claimant) {
    search.is_helped(result, layout)
  }

  if ours.at == theirs.at
      or not search.is_welcome(layout, ours.swapped, theirs.at, theirs.parcels)
      or not search.is_welcome(layout, theirs.swapped, ours.at, ours.parcels) {
    return none
  }

  everyone = ours.parcels + theirs.parcels
  if everyone.sum(parcel => layout.cost_of_moving(parcel)) > layout.moves_left() { return none }

  var trial = copy layout
  for parcel in everyone {
    invariant identical(trial.contents.inventory, layout.contents.inventory)
    invariant spares_betters(trial, layout, search.ranking, search.claimant)

    if not gives_way(layout.inventory(), search.ranking, parcel, search.claimant) { continue }
    if not trial.put(parcel, layout.inventory().fallback(parcel)) { return none }
  }

  places = List.filled_by(trial.contents.spots.size, parcel => {
    if ours.swapped.has(parcel) { return Place.inside(theirs.at) }
    if theirs.swapped.has(parcel) { :inside(ours.at) } else { trial.place_of(parcel) }
  })

  changed = try trial.with_places(places)
  prove spares_betters(changed, layout, search.ranking, search.claimant)
  reinstate(changed, search.ranking)
}
