// What came and went since the last run.
import json { Json }
import time
import ./day { Day, Dimensions, Name, Parcel, Value }
import ./inventory { Inventory }
import ./layout { Layout }

pub data Changes { date: time.Date, collected: List<Name> = [], arrivals: List<Arrival> = [] }

// A Parcel that needn't say when it arrived.
pub data Arrival {
  id: Name,
  household: Name,
  size: Dimensions,
  arrived: time.Date? = none,  // none for the date of the changes
  value: Value = 0,
  is_chilled: Bool = false,
  is_upright: Bool = false,
  location: Name? = none,  // where a courier left it
  told: time.Date? = none,
}

pub Changes is Json

pub Arrival is Json {
  is_chilled as "chilled"
  is_upright as "upright"
}

// Why changes can't be made to a day.
pub type Mismatch =
  | earlier_date(date: time.Date, days_date: time.Date)
  | collected_twice(parcel: Name)
  | unknown_parcel(parcel: Name)

pub Mismatch is Shown {
  fn text(self) -> Text {
    match self {
      :earlier_date(date, days_date) =>
        "the changes' date, {date}, is earlier than the day's, {days_date}"
      :collected_twice(parcel) => "parcel {parcel} is collected twice"
      :unknown_parcel(parcel) => "parcel {parcel} is collected, but isn't among the day's parcels"
    }
  }
}

pub fn Changes.from_json(source: [u8]) -> Changes { json.decode_strict<Changes>(source) }

// For `make_plan`, since the day alone doesn't show that a parcel in a locker is new.
pub fn Changes.arrival_ids(self) -> Set<Name> { Set.of(@arrivals.map(arrival => arrival.id)) }

// Fails if the changes don't fit the day, or if it's unsound before or after them.
pub fn apply_changes(day: Day, changes: Changes) -> Day {
  check_soundness(day)
  if changes.date < day.date { fail Mismatch.earlier_date(changes.date, day.date) }

  staying = uncollected(day.parcels, changes.collected)
  arrivals = changes.arrivals.map(arrival => arrival.to_parcel(changes.date))
  changed = Day { ..day, date: changes.date, parcels: staying + arrivals }
  check_soundness(changed)
  changed
}

fn check_soundness(day: Day) { _ = Layout(Inventory(day)) }

fn uncollected(parcels: [Parcel], collected: [Name]) -> List<Parcel> fails Mismatch {
  known = Set.of(parcels.map(parcel => parcel.id))
  var gone = Set<Name>()
  for id in collected {
    if not known.has(id) { fail :unknown_parcel(id) }
    if gone.has(id) { fail :collected_twice(id) }
    gone.add(id)
  }

  parcels.filter(parcel => not gone.has(parcel.id))
}

fn Arrival.to_parcel(self, date: time.Date) -> Parcel {
  Parcel {
    id: @id,
    household: @household,
    size: @size,
    arrived: @arrived else date,
    value: @value,
    is_chilled: @is_chilled,
    is_upright: @is_upright,
    location: @location,
    told: @told,
  }
}
