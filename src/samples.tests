// Short ways to write a day in a test.
import time
import ./day { Compartment, Day, Dimensions, Household, Kind, Parcel }

pub fn today() -> time.Date { time.Date { year: 2027, month: 1, day: 7 } }

pub fn days_ago(days: Int) -> time.Date {
  today().plus_days(-days) else panic("a test's dates are recent")
}

pub fn size(text: Str) -> Dimensions { Dimensions.read(text) else panic("a test's size is valid") }

pub fn compartment(id: Str, kind: Kind, inside: Str, door: Int = 150) -> Compartment {
  Compartment { id, kind, size: size(inside), door_height: door }
}

pub fn broken(working: Compartment) -> Compartment {
  Compartment { ..working, is_out_of_order: true }
}

pub fn parcel(
  id: Str,
  household: Str,
  box: Str,
  at: Str? = none,
  value: Int = 0,
  age: Int = 0,
  chilled: Bool = false,
) -> Parcel {
  Parcel {
    id,
    household,
    size: size(box),
    arrived: days_ago(age),
    value: day.Amount.units(value * 100),
    is_chilled: chilled,
    location: at,
  }
}

// The households are A to D, and W and X, who reach doors of up to 120 and 90 cm.
pub fn day_of(compartments: List<Compartment>, parcels: List<Parcel>, max_moves: Int = 10) -> Day {
  var households = ["A", "B", "C", "D"].map(id => Household { id })
  households.push(Household { id: "W", reach: 120 })
  households.push(Household { id: "X", reach: 90 })
  Day { date: today(), compartments, households, parcels, max_moves }
}
