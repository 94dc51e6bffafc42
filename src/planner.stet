// Decides where the parcels go. Each one in turn, by rank, is given the best place that's left.
import ./layout { Layout }
import ./ranking { Ranking }

pub fn arrange(edit layout: Layout, ranking: Ranking) {
  // A change can leave room for a parcel that was passed over, so this goes round until nothing
  // changes. Moves are spent on tidying only once no waiting parcel can use them.
  while improve_all(edit layout, ranking) or retire_stale(edit layout) {}
}

// Returns whether anything changed.
fn improve_all(edit layout: Layout, ranking: Ranking) -> Bool {
  var has_changed = false
  for parcel in ranking.parcels {
    layout = improved(layout, ranking, parcel) else continue
    has_changed = true
  }

  has_changed
}

// Sends stale boxes to the back room, oldest first, while moves last. Returns whether any went.
fn retire_stale(edit layout: Layout) -> Bool {
  inventory = layout.inventory()
  stale = List
    .filled_by(inventory.origins.size, parcel => parcel)
    .filter(parcel => inventory.is_stale(parcel) and layout.place_of(parcel) is not :back_room)
    .sorted_by(parcel => -inventory.days_waited(parcel))

  var has_changed = false
  for parcel in stale {
    if layout.put(parcel, :back_room) { has_changed = true }
  }

  has_changed
}

// Returns a layout that has the parcel in a better place, if it needs one and there is one.
fn improved(layout: Layout, ranking: Ranking, parcel: Size) -> Layout? {
  if layout.inventory().is_stale(parcel) or not needs_place(layout, parcel) { return none }
  placed(layout, parcel, try vacancy(layout, ranking, parcel))
}

fn needs_place(layout: Layout, parcel: Size) -> Bool {
  layout.place_of(parcel) is :desk or layout.is_warming(parcel) or layout.is_out_of_reach(parcel)
}

// The best compartment that would take the parcel as things stand: its household's locker, then
// an empty locker, and then one that's shared.
fn vacancy(layout: Layout, ranking: Ranking, parcel: Size) -> Size? {
  ranking.compartments
    .filter(at => layout.accepts(parcel, at))
    .min_by(at => (layout.kind_of(at) is not :locker, layout.is_empty_locker(at)))
}

fn placed(layout: Layout, parcel: Size, at: Size) -> Layout? {
  var next = copy layout
  if next.put(parcel, :inside(at)) { next } else { none }
}
