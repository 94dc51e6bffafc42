// The last way to get the claimant a place. Each parcel in a shuffle needs room to go to before it
// leaves any, so in a full room only a trade will do: two compartments swap some of their parcels.
import ./layout { Layout }
import ./ousting { nobody_is_ousted, reinstate }
import ./progress { helps, need, need_at, spares_betters }
import ./search { Search, cheapest, gives_way, is_same_day }

// Some parcels that are in one compartment, and would leave it together.
data Party { at: Size, parcels: List<Size> }

// Trades the claimant, or its locker's stack, for one parcel or for all that are in a compartment.
pub fn trade(layout: Layout, search: Search) -> Layout? {
  claim is_same_day(result, layout)
  claim if result is some(changed) and need(layout, search.claimant) == 2 {
    helps(changed, layout, search.ranking, search.claimant)
  }

  claim if result is some(changed) { nobody_is_ousted(changed, search.ranking) }

  :inside(from) = layout.place_of(search.claimant) else return none
  var held = List.filled(search.ranking.compartments.size, List<Size>())
  for parcel in reverse search.ranking.parcels {
    if layout.place_of(parcel) is :inside(at) { held[at].push(parcel) }
  }

  var offers: List<Party> = [Party { at: from, parcels: [search.claimant] }]
  if layout.kind_of(from) is :locker and held[from].size > 1 {
    offers.push(Party { at: from, parcels: held[from] })
  }

  partners = search.ranking.compartments
    .filter(at => layout.inventory().suits(search.claimant, :inside(at)))
    .flat_map(at => parties(at, held[at]))

  cheapest(offers, ours => cheapest(partners, theirs => traded(layout, search, ours, theirs)))
}

// Each of a compartment's parcels by itself, and then all of them.
fn parties(at: Size, held: [Size]) -> List<Party> {
  var found = held.map(parcel => Party { at, parcels: [parcel] })
  if held.size > 1 { found.push(Party { at, parcels: held }) }
  found
}

// Those that have to give way to the claimant go to the back room or the desk, and the rest swap.
fn traded(layout: Layout, search: Search, ours: Party, theirs: Party) -> Layout? {
  claim is_same_day(result, layout)
  claim if result is some(changed) and need(layout, search.claimant) == 2 {
    helps(changed, layout, search.ranking, search.claimant)
  }

  claim if result is some(changed) { nobody_is_ousted(changed, search.ranking) }

  everyone = ours.parcels + theirs.parcels
  if everyone.sum(parcel => layout.cost_of_moving(parcel)) > layout.moves_left() { return none }

  dismissed = everyone.filter(
    parcel => gives_way(layout.inventory(), search.ranking, parcel, search.claimant)
  )
  going = [search.claimant]
    + ours.parcels.filter(parcel => parcel != search.claimant and not dismissed.has(parcel))
  coming = theirs.parcels.filter(parcel => not dismissed.has(parcel))
  if not is_welcome(layout, search, going, theirs) or not is_welcome(layout, search, coming, ours) {
    return none
  }

  var trial = copy layout
  for parcel in dismissed {
    invariant identical(trial.contents.inventory, layout.contents.inventory)
    invariant spares_betters(trial, layout, search.ranking, search.claimant)

    if not trial.put(parcel, :back_room) and not trial.put(parcel, :desk) { return none }
  }

  swapped = try trial.with_trade(going, theirs.at, coming, ours.at)
  prove spares_betters(swapped, layout, search.ranking, search.claimant)
  reinstate(swapped, search.ranking)
}

// Whether the parcels could have the room that a party leaves. None is put on an open shelf for a
// claimant that it outranks.
fn is_welcome(layout: Layout, search: Search, parcels: [Size], leaving: Party) -> Bool {
  claim if result {
    every parcel in parcels {
      if search.ranking.is_above(parcel, search.claimant) {
        need_at(layout.contents.inventory.value, parcel, :inside(leaving.at))
          <= need(layout, parcel)
      }
    }
  }

  for parcel in parcels {
    if not layout.inventory().suits(parcel, :inside(leaving.at)) { return false }
    is_demoted = layout.kind_of(leaving.at) is :shelf and not layout.is_on_shelf(parcel)
    if is_demoted and search.ranking.outranks(parcel, search.claimant) { return false }
  }

  layout.contents.would_take(parcels, leaving.at, leaving.parcels)
}
