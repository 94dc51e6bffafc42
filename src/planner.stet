// Decides where the parcels go. Each one in turn, by rank, is given the best place that's left.
import ./layout { Layout }
import ./ranking { Ranking }

pub fn arrange(edit layout: Layout, ranking: Ranking) {
  for parcel in ranking.parcels {
    if improved(layout, ranking, parcel) is some(better) { layout = better }
  }
}

// Returns a layout that has the parcel in a better place, if it needs one and there is one.
fn improved(layout: Layout, ranking: Ranking, parcel: Size) -> Layout? {
  if not needs_place(layout, parcel) { return none }
  placed(layout, parcel, try vacancy(layout, ranking, parcel))
}

fn needs_place(layout: Layout, parcel: Size) -> Bool {
  layout.place_of(parcel) is :desk or layout.is_warming(parcel) or layout.is_out_of_reach(parcel)
}

// The best compartment that would take the parcel as things stand: its household's locker, then
// an empty locker, and then one that's shared.
fn vacancy(layout: Layout, ranking: Ranking, parcel: Size) -> Size? {
  ranking.compartments
    .filter(at => layout.accepts(parcel, at))
    .min_by(at => (layout.kind_of(at) is not :locker, layout.is_empty_locker(at)))
}

fn placed(layout: Layout, parcel: Size, at: Size) -> Layout? {
  var next = layout
  if next.put(parcel, :inside(at)) { next } else { none }
}
