// The ways of getting one parcel, the claimant, into a compartment. Each works on a copy of the
// layout, and returns it only if the claimant got in, so a failed attempt costs nobody anything.
import ./attempts { helps, is_valid, keeps_inventory }
import ./fitting { best_stance }
import ./inventory { Inventory }
import ./layout { Layout, is_fair }
import ./ousting { nobody_is_ousted, reinstate }
import ./ranking { Ranking }
import ./wants { harms_nobody, is_no_worse_off, need, need_at, need_left, spares_betters, want }

pub type Search {
  pub readonly ranking: read Ranking,
  pub readonly claimant: Size,
  // For each compartment, the parcels that have to give way to the claimant, in that order: stale
  // boxes, largest first so that each move makes all the room it can, and then the least deserving
  // of those that can wait where they started. A stale box is left out if there's no move to spare
  // for it.
  yielding: List<List<Size>>,
}

pub fn Search.new(layout: Layout, ranking: Ranking, claimant: Size) -> Search {
  claim identical(result.ranking, ranking) and result.claimant == claimant

  inventory = layout.inventory()
  var yielding = holdings(layout, ranking, parcel => {
    gives_way(inventory, ranking, parcel, claimant) and layout.can_afford(parcel, :back_room)
  })

  for edit parcels in yielding {
    parcels.sort_by(parcel => if inventory.is_stale(parcel) {
      (-layout.length_used(parcel), -inventory.days_waited(parcel))
    } else {
      (0, 0)
    })
  }

  Search { ranking, claimant, yielding }
}

// For each compartment, those of its parcels that count, the least deserving first.
pub fn holdings(layout: Layout, ranking: Ranking, counts: fn(Size) -> Bool) -> List<List<Size>> {
  var held = List.filled(ranking.compartments.size, List<Size>())
  for parcel in reverse ranking.parcels {
    if layout.place_of(parcel) is :inside(at) and counts(parcel) { held[at].push(parcel) }
  }

  held
}

pub fn gives_way(inventory: Inventory, ranking: Ranking, parcel: Size, claimant: Size) -> Bool {
  inventory.is_stale(parcel)
    or (inventory.can_wait_at_origin(parcel) and ranking.outranks(claimant, parcel))
}

pub spec fn Search.is_helped(self, attempt: Layout?, layout: Layout) -> Bool {
  helps(attempt, layout, @ranking, @claimant)
}

// Whether any of these compartments would be better for the claimant, if it suits it.
spec fn Search.would_gain(self, layout: Layout, choices: [Size]) -> Bool {
  every at in choices { need_left(layout, at).is_less_than(need(layout, @claimant)) }
}

// Finds the claimant a place without having to find one for any other parcel.
pub fn Search.admit(self, layout: Layout) -> Layout? {
  claim keeps_inventory(result, layout)
  claim if need(layout, @claimant) is not :nothing and nobody_is_ousted(layout, @ranking) {
    is_valid(result, layout, @ranking)
  }

  claim if need(layout, @claimant) is not :nothing { @is_helped(result, layout) }

  // A locker that has to be cleared is still better than an open shelf.
  closed = @ranking.compartments.filter(at => layout.kind_of(at) is not :shelf)
  behind_door = @take_vacancy(layout, closed) else @clear(layout, closed)
  if behind_door is not none or want(layout, @claimant) is :locker { return behind_door }

  shelves = @ranking.compartments.filter(at => layout.kind_of(at) is :shelf)
  @take_vacancy(layout, shelves) else @clear(layout, shelves)
}

// Uses a compartment that has room as things stand.
fn Search.take_vacancy(self, layout: Layout, choices: [Size]) -> Layout? {
  claim keeps_inventory(result, layout)
  claim if @would_gain(layout, choices) { @is_helped(result, layout) }
  claim if need(layout, @claimant) is not :nothing and nobody_is_ousted(layout, @ranking) {
    is_valid(result, layout, @ranking)
  }

  claim if result is none {
    every at in choices { not layout.overlooks(@claimant, at) }
  }

  @settle(layout, @claimant, choices)
}

// Puts the parcel in the best vacancy, or stacks it with others of its household's. Taking a
// vacancy reinstates nobody, so the result is valid only if nobody had been ousted.
fn Search.settle(self, layout: Layout, parcel: Size, choices: [Size]) -> Layout? {
  claim keeps_inventory(result, layout)
  claim if result is some(changed) {
    (every other: Size { other == parcel or is_no_worse_off(changed, layout, other) })
      and any at in choices { need(changed, parcel).is_at_most(need_left(layout, at)) }
  }

  claim if need(layout, parcel) is not :nothing and nobody_is_ousted(layout, @ranking) {
    is_valid(result, layout, @ranking)
  }

  claim if result is none {
    every at in choices { not layout.overlooks(parcel, at) }
  }

  at = try vacancy(layout, parcel, choices)
  if layout.is_empty_locker(at) and @restack(layout, parcel, choices, at) is some(combined) {
    return combined
  }

  var trial = copy layout
  if not trial.put(parcel, :inside(at)) { panic("a vacancy takes its parcel") }
  trial
}

// In place of giving the household a second locker, `spare`, finds one that takes both the parcel
// and a stack of that household's. It won't use up a scarcer low door to do so.
fn Search.restack(self, layout: Layout, parcel: Size, choices: [Size], spare: Size) -> Layout? {
  claim is_valid(result, layout, @ranking)
  claim if result is some(changed) {
    harms_nobody(changed, layout) and need(changed, parcel) is :nothing
  }

  for stack in @loose_stacks(layout, parcel) {
    for at in choices {
      if not layout.is_empty_locker(at) or not layout.inventory().suits(parcel, :inside(at)) {
        continue
      }

      if @ranking.dependents[at] > @ranking.dependents[spare] { continue }
      combined = layout.with_all(stack + [parcel], at) else continue
      if reinstate(combined, @ranking) is some(fair) { return fair }
    }
  }

  none
}

// The other stacks of the parcel's household that can change lockers without a further move.
fn Search.loose_stacks(self, layout: Layout, parcel: Size) -> List<List<Size>> {
  claim every stack in result {
    every each in stack {
      inventory = layout.contents.inventory.value
      inventory.owners[each] == inventory.owners[parcel]
        and not inventory.day.parcels[each].is_chilled
    }
  }

  owners = layout.inventory().owners
  @ranking.parcels
    .filter(each => owners[each] == owners[parcel])
    .filter(each => layout.place_of(each) is :inside(at) and layout.kind_of(at) is :locker)
    .group_by(each => layout.place_of(each))
    .values()
    .filter(stack => stack.all(each => each != parcel and layout.cost_of_moving(each) == 0))
}

// The parcel's own household's locker is best, then an empty locker, and then a shared compartment.
pub fn vacancy(layout: Layout, parcel: Size, choices: [Size]) -> Size? {
  choices
    .filter(at => layout.accepts(parcel, at))
    .min_by(at => (layout.kind_of(at) is not :locker, layout.is_empty_locker(at)))
}

// Makes room by sending stale boxes to the back room, and lesser parcels back to wait their turn.
fn Search.clear(self, layout: Layout, choices: [Size]) -> Layout? {
  claim is_valid(result, layout, @ranking)
  claim if @would_gain(layout, choices) { @is_helped(result, layout) }

  cheapest(choices, at => @clear_one(layout, at))
}

fn Search.clear_one(self, layout: Layout, at: Size) -> Layout? {
  claim is_valid(result, layout, @ranking)
  claim if need_left(layout, at).is_less_than(need(layout, @claimant)) {
    @is_helped(result, layout)
  }

  own_move = layout.cost_of_moving(@claimant)
  cleared = try @make_room(layout, @claimant, at, @yielding[at], own_move, Search.dismiss)
  reinstate(cleared, @ranking)
}

// Makes room as `clear` does, and also by finding other compartments for the parcels in the way.
pub fn Search.shuffle(self, layout: Layout) -> Layout? {
  claim is_valid(result, layout, @ranking)
  claim if need(layout, @claimant) is :any_place { @is_helped(result, layout) }

  inventory = layout.inventory()

  // These parcels needn't give way, so each that leaves has to be found another compartment.
  unyielding =
    holdings(layout, @ranking, each => not gives_way(inventory, @ranking, each, @claimant))
  cheapest(
    @worth_shuffling(layout, unyielding),
    at => @shuffle_into(layout, at, @yielding[at] + unyielding[at]),
  )
}

// The compartments that suit the claimant, less the lockers of other households that are too small
// or plainly can't be emptied. On a crowded day most hold a parcel that has nowhere else to go, and
// it's much quicker to see that than to try.
fn Search.worth_shuffling(self, layout: Layout, unyielding: [List<Size>]) -> List<Size> {
  inventory = layout.inventory()

  // A parcel that leaves a locker can only go to one of the `outlets`, which are the shelves, the
  // fridges and the lockers that can be cleared, or else to another locker of its own household's.
  // So `locker_counts` has each household's lockers, and one with two is assumed to have the room.
  var outlets = List<Size>(), locker_counts = List.filled(inventory.day.households.size, 0)
  for at, parcels in unyielding {
    is_locker = layout.kind_of(at) is :locker
    if not is_locker or parcels.is_empty() { outlets.push(at) }
    if is_locker and (parcels.first() else @yielding[at].first()) is some(parcel) {
      locker_counts[inventory.owners[parcel]] += 1
    }
  }

  @ranking.compartments.filter(at => {
    if not inventory.suits(@claimant, :inside(at)) { return false }
    if not layout.contents.is_taken(@claimant, at) { return true }
    if best_stance(inventory.day.parcels[@claimant], inventory.day.compartments[at]) is none {
      return false
    }

    unyielding[at].all(parcel => {
      locker_counts[inventory.owners[parcel]] > 1 or outlets.any(to => {
        inventory.suits(parcel, :inside(to))
          and layout.contents.would_take([parcel], to, @yielding[to])
      })
    })
  })
}

fn Search.shuffle_into(self, layout: Layout, at: Size, occupants: [Size]) -> Layout? {
  claim is_valid(result, layout, @ranking)
  claim if need(layout, @claimant) is :any_place { @is_helped(result, layout) }

  if @displace(layout, at, occupants) is some(trial) { return trial }

  // Small parcels may have used up the moves, or the space, that one large parcel needed to leave.
  // The order matters less in another household's locker, since they all have to go.
  if occupants.size < 2 or layout.contents.is_taken(@claimant, at) { return none }
  @displace(layout, at, occupants.sorted_by(parcel => -layout.length_used(parcel)))
}

fn Search.displace(self, layout: Layout, at: Size, occupants: [Size]) -> Layout? {
  claim is_valid(result, layout, @ranking)
  claim if need(layout, @claimant) is :any_place { @is_helped(result, layout) }

  own_move = layout.cost_of_moving(@claimant)
  shuffled = @make_room(layout, @claimant, at, occupants, own_move, (search, edit trial, each) => {
    search.rehouse(edit trial, each, own_move)
  })

  reinstate(try shuffled, @ranking)
}

// A parcel that needn't give way is found another compartment, which may itself have to be cleared.
// That leaves `reserved` moves unspent, for the claimant.
fn Search.rehouse(self, edit layout: Layout, parcel: Size, reserved: Int) -> Bool {
  claim identical(layout.contents.inventory, old layout.contents.inventory)
  claim spares_betters(layout, old layout, @ranking, @claimant)

  if gives_way(layout.inventory(), @ranking, parcel, @claimant) {
    return @dismiss(edit layout, parcel)
  }

  :inside(from) = layout.place_of(parcel) else panic("an occupant is in a compartment")
  keeps_locker = layout.kind_of(from) is :locker and @ranking.outranks(parcel, @claimant)
  choices = @ranking.compartments.filter(at => {
    at != from and not (keeps_locker and layout.kind_of(at) is :shelf)
  })

  if @settle(layout, parcel, choices) is some(settled) {
    layout = settled
    return true
  }

  both_moves = reserved + layout.cost_of_moving(parcel)
  cleared = cheapest(choices, at => {
    @make_room(layout, parcel, at, @yielding[at], both_moves, Search.dismiss)
  })

  layout = cleared else return false
  true
}

// Sends a parcel that gives way to the back room, or else to wait where it started.
fn Search.dismiss(self, edit layout: Layout, parcel: Size) -> Bool {
  claim identical(layout.contents.inventory, old layout.contents.inventory)
  claim spares_betters(layout, old layout, @ranking, @claimant)

  gives_way(layout.inventory(), @ranking, parcel, @claimant)
    and layout.put(parcel, layout.inventory().fallback(parcel))
}

// Takes `occupants` out of the compartment in turn, by `take_out`, until the parcel can go in.
// Room is no use without a move, so they may not spend the `reserved` ones, which are the parcel's
// own and that of any parcel that's waiting for it to get out. `take_out` is passed the Search,
// since the prover knows nothing of what a closure captures.
fn Search.make_room(
  self,
  layout: Layout,
  parcel: Size,
  at: Size,
  occupants: [Size],
  reserved: Int,
  take_out: fn(Search, edit Layout, Size) -> Bool,
) -> Layout? {
  claim keeps_inventory(result, layout)
  claim if result is some(changed) {
    changed.contents.spots.get(parcel)?.place == :inside(at)
      and at < layout.contents.inventory.day.compartments.size
      and is_fair(layout.contents.inventory.value, parcel, :inside(at))
  }

  claim if result is some(changed) {
    every other in 0..@ranking.ranks.size {
      if other != parcel and @ranking.is_above(other, @claimant) {
        is_no_worse_off(changed, layout, other)
      }
    }
  }

  if occupants.is_empty() or not layout.inventory().suits(parcel, :inside(at)) { return none }

  // Most attempts are hopeless, and on a crowded day copying the layout for each would take
  // minutes.
  if not layout.contents.would_take([parcel], at, occupants) { return none }
  if reserved > layout.moves_left() { return none }

  var trial = copy layout, evicted = List<Size>()
  for index, occupant in occupants {
    invariant identical(trial.contents.inventory, layout.contents.inventory)
    invariant spares_betters(trial, layout, @ranking, @claimant)
    invariant every each in evicted {
      if @ranking.is_above(each, @claimant) {
        need_at(layout.contents.inventory.value, each, :inside(at)).is_at_most(need(layout, each))
      }
    }

    if trial.accepts(parcel, at) { break }
    if trial.place_of(occupant) != :inside(at) { continue }  // It has made way for another already.

    is_affordable = trial.cost_of_moving(occupant) <= trial.moves_left() - reserved
    if is_affordable and take_out(self, edit trial, occupant) {
      evicted.push(occupant)
    } else if not trial.contents.would_take([parcel], at, occupants[index + 1..]) {
      return none
    }
  }

  if not trial.put(parcel, :inside(at)) { return none }

  // A small parcel may have left before a large one that made enough room by itself.
  for occupant in reverse evicted {
    invariant every other in 0..@ranking.ranks.size {
      if other != parcel and @ranking.is_above(other, @claimant) {
        is_no_worse_off(trial, layout, other)
      }
    }

    _ = trial.put(occupant, :inside(at))
  }

  trial
}

// Whether the parcels could have the room that those of `leaving` would leave in the compartment.
// None is put on an open shelf for a claimant that it outranks.
pub fn Search.is_welcome(self, layout: Layout, parcels: [Size], at: Size, leaving: [Size]) -> Bool {
  claim if result {
    every parcel in parcels {
      need_at(layout.contents.inventory.value, parcel, :inside(at))
        .is_at_most(need_left(layout, at))
    }
  }

  claim if result {
    every parcel in parcels {
      if @ranking.is_above(parcel, @claimant) {
        need_at(layout.contents.inventory.value, parcel, :inside(at))
          .is_at_most(need(layout, parcel))
      }
    }
  }

  for parcel in parcels {
    if not layout.inventory().suits(parcel, :inside(at)) { return false }
    is_demoted = layout.kind_of(at) is :shelf and not layout.is_on_shelf(parcel)
    if is_demoted and @ranking.outranks(parcel, @claimant) { return false }
  }

  layout.contents.would_take(parcels, at, leaving)
}

// The attempt that leaves the fewest parcels without a place, and then takes the fewest moves. One
// that's in a compartment that's out of order has no place yet, and its move is still to come.
pub fn cheapest<T>(choices: [T], attempt: fn(T) -> Layout?) -> Layout? {
  choices.filter_map(attempt).min_by(layout => {
    stranded = layout.stranded_count()
    (layout.unplaced_count() + stranded, layout.moves + stranded)
  })
}
