// A day whose names and dates have been checked. From here on, a parcel, a household or a
// compartment is known by its position in the day's list.
import time
import ./day { Count, Day, Name }
import ./promises { moves_allowed }
import ./soundness { are_distinct, has_sound_names_and_dates }

pub const back_room_name = "back room"

// A parcel at the desk is unplaced.
pub type Place = desk | back_room | inside(compartment: Size)

// Why a day can't be planned.
pub type Problem =
  | repeated_id(Name)
  | reserved_id
  | unknown_household(parcel: Name, household: Name)
  | unknown_location(parcel: Name, location: Name)
  | arrives_later(parcel: Name)
  | told_later(parcel: Name)
  | moves_made_later(on: time.Date)

pub Problem is Shown {
  fn text(self) -> Text {
    match self {
      :repeated_id(id) => "the id {id} is used twice"
      :reserved_id => "a compartment can't be called \"{back_room_name}\""
      :unknown_household(parcel, household) =>
        "parcel {parcel} is for {household}, which isn't a listed household"
      :unknown_location(parcel, location) =>
        "parcel {parcel} is in {location}, which isn't a listed compartment"
      :arrives_later(parcel) => "parcel {parcel} arrived after the day's date"
      :told_later(parcel) => "parcel {parcel} has a told that's after the day's date"
      :moves_made_later(on) => "moves_made is on {on}, which is after the day's date"
    }
  }
}

pub type Inventory {
  pub readonly day: Day,
  pub readonly owners: List<Size>,    // each parcel's household
  pub readonly origins: List<Place>,  // where each parcel is before the plan
  pub readonly allowance: Count,      // the most moves that this plan may take
}
  claim @allowance == moves_allowed(@day)
  claim @owners.size == @day.parcels.size and @origins.size == @day.parcels.size
  claim every index, parcel in @day.parcels {
    @owners[index] < @day.households.size and @day.households[@owners[index]].id == parcel.household
  }
  claim every index, parcel in @day.parcels { is_called(@origins[index], parcel.location, @day) }
  claim are_distinct(@day.households.map(household => household.id))
  claim are_distinct(@day.compartments.map(compartment => compartment.id))
  claim every compartment in @day.compartments { compartment.id != back_room_name }

// Whether `location` is how a parcel's record names this place.
pub spec fn is_called(place: Place, location: Name?, day: Day) -> Bool {
  match place {
    :desk => location is none
    :back_room => location is some(name) and name == back_room_name
    :inside(at) =>
      at < day.compartments.size and location is some(name) and name == day.compartments[at].id
  }
}

pub fn Inventory.new(take day: Day) -> Inventory fails Problem {
  claim succeeds == has_sound_names_and_dates(old day)
  claim if succeeds { identical(result.day, old day) }

  _ = positions(day.parcels.map(parcel => parcel.id))
  households = positions(day.households.map(household => household.id))
  compartments = positions(day.compartments.map(compartment => compartment.id))
  if compartments.has(back_room_name) { fail :reserved_id }
  if day.moves_made is some(made) and made.on > day.date { fail :moves_made_later(made.on) }

  var owners = List<Size>(), origins = List<Place>()
  for parcel in day.parcels {
    if parcel.arrived > day.date { fail :arrives_later(parcel.id) }
    if parcel.told is some(told) and told > day.date { fail :told_later(parcel.id) }

    // If households didn't have to be listed, a mistyped name would lose a resident their low door.
    owner =
      households.get(parcel.household) else fail :unknown_household(parcel.id, parcel.household)
    owners.push(owner)
    origins.push(find_origin(parcel.id, parcel.location, compartments))
  }

  allowance = max(day.max_moves - day.earlier_moves(), 0)
  Inventory { day, owners, origins, allowance }
}

fn find_origin(parcel: Name, location: Name?, compartments: Map<Text, Size>) -> Place
    fails Problem {
  name = location else return :desk
  if name == back_room_name { return :back_room }
  :inside(compartments.get(name) else fail :unknown_location(parcel, name))
}

fn positions(ids: [Name]) -> Map<Text, Size> fails Problem {
  claim succeeds == are_distinct(ids)
  claim if succeeds {
    every id, at in result { at < ids.size and ids[at] == id }
  }

  claim if succeeds {
    every at, id in ids { result.get(id) == at }
  }

  var found = Map<Text, Size>()
  for at, id in ids {
    invariant every each, index in found { index < at and ids[index] == each }

    if found.has(id) { fail :repeated_id(id) }
    found[id] = at
  }

  found
}

// Whether the parcel had a location before the plan, so that putting it elsewhere is a move.
pub fn Inventory.was_stored(self, parcel: Size) -> Bool { @origins[parcel] is not :desk }

pub fn Inventory.needs_low_door(self, parcel: Size) -> Bool {
  @day.households[@owners[parcel]].reach is not none
}

pub fn Inventory.can_reach(self, parcel: Size, compartment: Size) -> Bool {
  reach = @day.households[@owners[parcel]].reach else return true
  @day.compartments[compartment].door_height <= reach
}

pub fn Inventory.is_out_of_order(self, place: Place) -> Bool {
  place is :inside(at) and @day.compartments[at].is_out_of_order
}

// Whether the parcel may take a locker from a lesser one, when it could have had a shelf. That's so
// if it starts at the desk, or in a compartment that's out of order or out of reach.
pub fn Inventory.competes_for_lockers(self, parcel: Size) -> Bool {
  @can_wait_at_origin(parcel) or @is_too_high(parcel, @origins[parcel])
}

// Whether the parcel starts at the desk or in a compartment that's out of order. Nothing else is
// given its room there, so it can always wait in it.
pub fn Inventory.can_wait_at_origin(self, parcel: Size) -> Bool {
  not @was_stored(parcel) or @is_out_of_order(@origins[parcel])
}

// Where the parcel goes when it gives way to another.
pub fn Inventory.fallback(self, parcel: Size) -> Place {
  if @is_stale(parcel) { :back_room } else { @origins[parcel] }
}

// Whether the parcel is chilled, and this place isn't a fridge that works.
pub fn Inventory.would_warm(self, parcel: Size, place: Place) -> Bool {
  is_fridge = place is :inside(at) and @day.compartments[at].kind is :fridge
  @day.parcels[parcel].is_chilled and (not is_fridge or @is_out_of_order(place))
}

// The desk and the back room are never too high, since the concierge hands those parcels over.
pub fn Inventory.is_too_high(self, parcel: Size, place: Place) -> Bool {
  place is :inside(at) and not @can_reach(parcel, at)
}

// Whether a parcel in this place needs another.
pub fn Inventory.is_unfit(self, parcel: Size, place: Place) -> Bool {
  place is :desk
    or @would_warm(parcel, place)
    or @is_too_high(parcel, place)
    or @is_out_of_order(place)
}

pub fn Inventory.days_waited(self, parcel: Size) -> Int {
  time.days_between(@day.parcels[parcel].arrived, @day.date)
}

// Whether the parcel has gone uncollected long enough for the back room. That isn't cold, so
// chilled goods never have.
pub fn Inventory.is_stale(self, parcel: Size) -> Bool {
  not @day.parcels[parcel].is_chilled and @days_waited(parcel) >= @day.back_room_after_days
}

// Whether it's too soon to remind the parcel's household of it.
pub fn Inventory.was_told_lately(self, parcel: Size) -> Bool {
  told = @day.parcels[parcel].told else return false
  time.days_between(told, @day.date) < @day.remind_after_days
}

// Whether the parcel may be sent to this place, if there's room.
pub fn Inventory.suits(self, parcel: Size, place: Place) -> Bool {
  match place {
    :desk => not @was_stored(parcel)
    :back_room => @is_stale(parcel)
    :inside(at) => (@day.compartments[at].kind is :fridge) == @day.parcels[parcel].is_chilled
      and @can_reach(parcel, at)
      and not @is_out_of_order(place)
  }
}
