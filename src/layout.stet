// A plan in the making. This module keeps the rules about where a parcel may be sent, and how many
// may be moved. The planner changes a layout only by its methods, so it can't break them.
import ./contents { Contents, Spot, filled }
import ./day { Count, Dimensions, Kind, Name }
import ./fitting { filling_length }
import ./inventory { Inventory, Place }
import ./soundness { has_possible_contents, is_recorded_in, recorded_extent }

// The day's current contents already break a rule, so its records can't be trusted.
pub type Conflict =
  | shared_locker(parcel: Name, locker: Name)
  | overfull(parcel: Name, compartment: Name)

pub Conflict is Shown {
  fn text(self) -> Text {
    match self {
      :shared_locker(parcel, locker) =>
        "parcel {parcel} is recorded in {locker}, which holds another household's parcels"
      :overfull(parcel, compartment) =>
        "parcel {parcel} is recorded in {compartment}, where there's no room for it"
    }
  }
}

pub type Layout { pub readonly contents: Contents, pub readonly moves: Count }
  claim every parcel, spot in @contents.spots {
    spot.place == @contents.inventory.origins[parcel]
      or is_fair(@contents.inventory.value, parcel, spot.place)
  }
  claim @moves == moved_count(@contents.inventory.origins, @contents.spots)
  claim @moves <= @contents.inventory.allowance

// Where a parcel may be sent, in terms of the day's own records.
pub spec fn is_fair(inventory: Inventory, parcel: Size, place: Place) -> Bool {
  day = inventory.day
  record = day.parcels[parcel]
  match place {
    :desk => record.location is none
    :back_room => not record.is_chilled
      and day.date.day_number() - record.arrived.day_number() >= day.back_room_after_days
    :inside(at) => (day.compartments[at].kind is :fridge) == record.is_chilled
      and not day.compartments[at].is_out_of_order
      and if day.households[inventory.owners[parcel]].reach is some(reach) {
        day.compartments[at].door_height <= reach
      } else {
        true
      }
  }
}

pub spec fn moved_count(origins: [Place], spots: [Spot]) -> Int {
  range_list(0, spots.size)
    .count(parcel => origins[parcel] is not :desk and spots[parcel].place != origins[parcel])
}

// What a change to one parcel's place does to the count of moves.
proof fn moves_after_put(origins: [Place], after: [Spot], before: [Spot], parcel: Size) {
  require after.size == before.size and before.size <= origins.size
  require every other, spot in before { other == parcel or after[other] == spot }
  claim moved_count(origins, after) - moved_count(origins, before)
    == if parcel < before.size and origins[parcel] is not :desk {
      (if after[parcel].place == origins[parcel] { 0 } else { 1 })
        - if before[parcel].place == origins[parcel] { 0 } else { 1 }
    } else {
      0
    }

  if before.size > 0 {
    moves_after_put(origins, after[..after.size - 1], before[..before.size - 1], parcel)
  }
}

// Starts with every parcel where the day's records have it.
pub fn Layout.new(take inventory: Inventory) -> Layout fails Conflict {
  claim succeeds == has_possible_contents((old inventory).day)
  claim if succeeds { identical(result.contents.inventory.value, old inventory) }
  claim if succeeds {
    every parcel, spot in result.contents.spots {
      spot.place == result.contents.inventory.origins[parcel]
    }
  }

  var contents = Contents(inventory)
  spec day = inventory.day
  prove every parcel, record in day.parcels {
    every at, compartment in day.compartments {
      is_recorded_in(record, compartment) == (inventory.origins[parcel] == :inside(at))
    }
  }

  for parcel, origin in inventory.origins {
    invariant identical(contents.inventory.value, inventory)
    invariant every each, spot in contents.spots {
      if each < parcel { spot.place == inventory.origins[each] } else { spot.place is :desk }
    }

    invariant every at, compartment in day.compartments {
      filled(contents.spots, at, compartment.kind)
        == recorded_extent(compartment, day.parcels[..parcel])
    }

    if not contents.put(parcel, origin) { fail conflict(contents, parcel, origin) }
  }

  Layout { contents, moves: 0 }
}

fn conflict(contents: Contents, parcel: Size, origin: Place) -> Conflict {
  :inside(at) = origin else panic("only a compartment can refuse a parcel")
  id = contents.inventory.day.parcels[parcel].id
  name = contents.inventory.day.compartments[at].id
  if contents.is_taken(parcel, at) { :shared_locker(id, name) } else { :overfull(id, name) }
}

pub fn Layout.inventory(self) -> read Inventory { @contents.inventory.value }

pub fn Layout.place_of(self, parcel: Size) -> Place { @contents.spots[parcel].place }

pub fn Layout.unplaced_count(self) -> Int { @contents.spots.count(spot => spot.place is :desk) }

pub fn Layout.stranded_count(self) -> Int {
  @contents.spots.count(spot => @inventory().is_out_of_order(spot.place))
}

pub fn Layout.kind_of(self, at: Size) -> Kind { @inventory().day.compartments[at].kind }

pub fn Layout.is_empty_locker(self, at: Size) -> Bool {
  @kind_of(at) is :locker and @contents.is_empty(at)
}

pub fn Layout.is_on_shelf(self, parcel: Size) -> Bool {
  @place_of(parcel) is :inside(at) and @kind_of(at) is :shelf
}

// How much of its compartment's stack or row the parcel takes up.
pub fn Layout.length_used(self, parcel: Size) -> Int {
  spot = @contents.spots[parcel]
  if spot.place is :inside(at) { filling_length(spot.stance, @kind_of(at)) } else { 0 }
}

pub fn Layout.moves_left(self) -> Int { @inventory().allowance - @moves }

// An arrival takes no move, and nor does a parcel that's being moved already.
pub fn Layout.cost_of_moving(self, parcel: Size) -> Int {
  if @inventory().was_stored(parcel) and @place_of(parcel) == @inventory().origins[parcel] {
    1
  } else {
    0
  }
}

// The moves that the plan would take if the parcel went to this place.
fn Layout.moves_with(self, parcel: Size, place: Place) -> Int {
  origin = @inventory().origins[parcel]
  if origin is :desk { return @moves }
  undone = if @place_of(parcel) == origin { 0 } else { 1 }
  @moves - undone + if place == origin { 0 } else { 1 }
}

pub fn Layout.can_afford(self, parcel: Size, place: Place) -> Bool {
  @moves_with(parcel, place) <= @inventory().allowance
}

// Whether the parcel could go in this compartment, and yet is left at the desk. With a move to
// spare, it also counts if it's left warm, out of reach or in a compartment that's out of order.
pub spec fn Layout.overlooks(self, parcel: Size, at: Size) -> Bool {
  inventory = @contents.inventory.value
  place = @contents.spots[parcel].place
  (place is :desk or (inventory.is_unfit(parcel, place) and @moves < inventory.allowance))
    and is_fair(@contents.inventory.value, parcel, :inside(at))
    and any stance: Dimensions { @contents.has_room(parcel, at, stance) }
}

// Whether the parcel is due for the back room, and could be sent there within the limit.
pub spec fn Layout.is_kept_too_long(self, parcel: Size) -> Bool {
  inventory = @contents.inventory.value
  is_fair(inventory, parcel, :back_room)
    and @contents.spots[parcel].place is not :back_room
    and (inventory.origins[parcel] is :desk or @moves < inventory.allowance)
}

// Whether the compartment suits the parcel, and it could be put there now.
pub fn Layout.accepts(self, parcel: Size, at: Size) -> Bool {
  claim if @overlooks(parcel, at) { result }

  not @contents.is_taken(parcel, at)
    and @inventory().suits(parcel, :inside(at))
    and @can_afford(parcel, :inside(at))
    and @contents.stance_for(parcel, at) is not none
}

// Returns false, and changes nothing, if that would break a rule. A parcel may go back to where it
// started, even if it wouldn't have been sent there.
pub fn Layout.put(edit self, parcel: Size, place: Place) -> Bool {
  claim identical(@contents.inventory, old @contents.inventory)
  claim if place is :back_room and (old self).place_of(parcel) is :desk {
    result == @inventory().is_stale(parcel)
  }

  claim if place is :back_room and (old self).is_kept_too_long(parcel) { result }

  claim if result { @place_of(parcel) == place } else { identical(self, old self) }
  claim every other, spot in old @contents.spots {
    other == parcel or @contents.spots[other] == spot
  }

  is_allowed = place == @inventory().origins[parcel] or @inventory().suits(parcel, place)
  if not is_allowed or not @can_afford(parcel, place) { return false }

  moves = @moves_with(parcel, place)
  spec before = @contents.spots
  if not @contents.put(parcel, place) { return false }
  proof moves_after_put(@contents.inventory.origins, @contents.spots, before, parcel)
  @moves = moves
  true
}

// Returns a copy that has all of the parcels in the compartment, or none if any can't go there.
pub fn Layout.with_all(self, parcels: [Size], at: Size) -> Layout? {
  claim if result is some(trial) { identical(trial.contents.inventory, @contents.inventory) }
  claim if result is some(trial) {
    every parcel, spot in trial.contents.spots {
      spot.place == if parcels.has(parcel) { :inside(at) } else { @contents.spots[parcel].place }
    }
  }

  var trial = copy self
  for done, parcel in parcels {
    invariant every each, spot in trial.contents.spots {
      spot.place
        == if parcels[..done].has(each) { :inside(at) } else { @contents.spots[each].place }
    }

    if not trial.put(parcel, :inside(at)) { return none }
  }

  trial
}

// Returns a copy that has each parcel in its entry of `places`, or none if any can't go there.
// Those that change places are all taken out first, so each can have the room that the others
// leave.
pub fn Layout.with_places(self, places: [Place]) -> Layout? {
  require places.size == @contents.spots.size
  claim if result is some(trial) { identical(trial.contents.inventory, @contents.inventory) }
  claim if result is some(trial) {
    every parcel, spot in trial.contents.spots { spot.place == places[parcel] }
  }

  inventory = @inventory()
  var contents = copy @contents
  for parcel, place in places {
    if place != @place_of(parcel) { _ = contents.put(parcel, :desk) }
  }

  for parcel, place in places {
    invariant every done in 0..parcel {
      contents.spots[done].place == places[done]
        and (places[done] == inventory.origins[done] or is_fair(inventory, done, places[done]))
    }

    is_allowed = place == inventory.origins[parcel] or inventory.suits(parcel, place)
    if not is_allowed or not contents.put(parcel, place) { return none }
  }

  moves = count_moves(contents)
  if moves <= inventory.allowance { Layout { contents, moves } } else { none }
}

fn count_moves(contents: Contents) -> Count {
  claim result == moved_count(contents.inventory.origins, contents.spots)

  var moves = 0
  for parcel, spot in contents.spots {
    origin = contents.inventory.origins[parcel]
    if origin is not :desk and spot.place != origin { moves += 1 }
  }

  moves
}
