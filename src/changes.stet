// What came and went since the last run.
import json { Json }
import time
import ./day { Day, Dimensions, Name, Parcel, Value }
import ./inventory { Inventory }
import ./layout { Layout }
import ./soundness { are_distinct, is_sound }

pub data Changes { date: time.Date, collected: List<Name> = [], arrivals: List<Arrival> = [] }

// A Parcel that needn't say when it arrived.
pub data Arrival {
  id: Name,
  household: Name,
  size: Dimensions,
  arrived: time.Date? = none,  // none for the date of the changes
  value: Value = 0,
  is_chilled: Bool = false,
  is_upright: Bool = false,
  location: Name? = none,  // where a courier left it
  told: time.Date? = none,
}

pub Changes is Json

pub Arrival is Json {
  is_chilled as "chilled"
  is_upright as "upright"
}

// Why changes can't be made to a day.
pub type Mismatch =
  | earlier_date(date: time.Date, days_date: time.Date)
  | collected_twice(parcel: Name)
  | unknown_parcel(parcel: Name)

pub Mismatch is Shown {
  fn text(self) -> Text {
    match self {
      :earlier_date(date, days_date) =>
        "the changes' date, {date}, is earlier than the day's, {days_date}"
      :collected_twice(parcel) => "parcel {parcel} is collected twice"
      :unknown_parcel(parcel) => "parcel {parcel} is collected, but isn't among the day's parcels"
    }
  }
}

pub fn Changes.from_json(source: [u8]) -> Changes { json.decode_strict<Changes>(source) }

// For `make_plan`, since the day alone doesn't show that a parcel in a locker is new.
pub fn Changes.arrival_ids(self) -> Set<Name> {
  claim every arrival in @arrivals { result.has(arrival.id) }

  Set.of(@arrivals.map(arrival => arrival.id))
}

// Fails if the changes don't fit the day, or if it's unsound before or after them.
pub fn apply_changes(day: Day, changes: Changes) -> Day {
  claim succeeds == can_apply(changes, day)
  claim if succeeds { is_changed(result, day, changes) and is_sound(result) }

  check_soundness(day)
  if changes.date < day.date { fail Mismatch.earlier_date(changes.date, day.date) }

  staying = uncollected(day.parcels, changes.collected)
  arrivals = changes.arrivals.map(arrival => arrival.to_parcel(changes.date))
  changed = Day { ..day, date: changes.date, parcels: staying + arrivals }
  check_soundness(changed)
  changed
}

pub spec fn can_apply(changes: Changes, day: Day) -> Bool {
  is_sound(day)
    and changes.date >= day.date
    and can_be_collected(changes.collected, day.parcels)
    and any after: Day { is_changed(after, day, changes) and is_sound(after) }
}

spec fn can_be_collected(ids: [Name], parcels: [Parcel]) -> Bool {
  are_distinct(ids) and every id in ids {
    any parcel in parcels { parcel.id == id }
  }
}

// Whether `after` has the new date, what wasn't collected and then the arrivals, and is otherwise
// the same.
spec fn is_changed(after: Day, day: Day, changes: Changes) -> Bool {
  after.parcels == parcels_after(day, changes)
    and after == Day { ..day, date: changes.date, parcels: after.parcels }
}

pub spec fn parcels_after(day: Day, changes: Changes) -> [Parcel] {
  day.parcels.filter(parcel => not changes.collected.has(parcel.id))
    + changes.arrivals.map(arrival => arrival.to_parcel(changes.date))
}

fn check_soundness(day: Day) {
  claim succeeds == is_sound(day)

  _ = Layout(Inventory(day))
}

fn uncollected(parcels: [Parcel], collected: [Name]) -> List<Parcel> fails Mismatch {
  claim succeeds == can_be_collected(collected, parcels)
  claim if succeeds {
    result == parcels.filter(parcel => not collected.has(parcel.id))
  }

  known = Set.of(parcels.map(parcel => parcel.id))
  var gone = Set<Name>()
  for done, id in collected {
    invariant every each: Name { gone.has(each) == collected[..done].has(each) }
    invariant can_be_collected(collected[..done], parcels)

    if not known.has(id) { fail :unknown_parcel(id) }
    if gone.has(id) { fail :collected_twice(id) }
    gone.add(id)
  }

  parcels.filter(parcel => not gone.has(parcel.id))
}

fn Arrival.to_parcel(self, date: time.Date) -> Parcel {
  Parcel {
    id: @id,
    household: @household,
    size: @size,
    arrived: @arrived else date,
    value: @value,
    is_chilled: @is_chilled,
    is_upright: @is_upright,
    location: @location,
    told: @told,
  }
}
