// Runs generated rooms through several days, and judges what each run saves and whom it tells.
import json
import random
import time
import ./changes { Arrival }
import ./judges/days { each_day, random_day }
import ./judges/terms { can_hold, held_in, is_in_broken, is_too_high, is_warm }
import ./samples { compartment, day_of, days_ago, parcel, today }

test "only the locations, the moves and the parcels in notices are brought up to date" {
  before = Day {
    ..day_of(
      [compartment("high", :locker, "30x30x30"), compartment("low", :locker, "30x30x30", door: 90)],
      [
        parcel("moved", "W", "5x20x30", at: "high", value: 7),
        Parcel { ..parcel("quiet", "A", "99x9x9"), told: days_ago(2) },
        parcel("listed too", "W", "1x1x1", at: "back room"),
        parcel("never listed", "B", "1x1x1", at: "back room"),
        parcel("put away", "C", "1x1x1"),
      ],
      max_moves: 2,
    ),
    back_room_after_days: 20,
    remind_after_days: 5,
    moves_made: MovesMade { on: today(), count: 2 },
  }

  var after = copy before
  after.moves_made = MovesMade { on: today(), count: 3 }
  after.parcels[0].location = "low"
  after.parcels[4].location = "high"
  for index in [0, 2, 4] { after.parcels[index].told = today() }
  expect run_day(before, Changes { date: today() }, max_moves: 9).to_save == after
}

test "the largest count of moves is saved as it was" {
  made = MovesMade { on: today(), count: Int.max_value() }
  before = Day { ..random_day(1), max_moves: Int.max_value(), moves_made: made }
  expect run_day(before, Changes { date: today() }).to_save.moves_made == made
}

// Some parcels are collected, and some come. Couriers leave a few of those anywhere that they fit.
fn random_changes(edit rng: random.Rng, before: Day, run: Int) -> Changes {
  date = before.date.plus_days([0, 0, 0, 1, 1, 2, 4][rng.below(7)]) else panic("it's 2027")
  var changes = Changes { date }, present = List<Parcel>()
  for each in before.parcels {
    if rng.below(6) == 0 { changes.collected.push(each.id) } else { present.push(each) }
  }

  for each in random_day(u32(rng.below(99_999))).parcels.first_items(rng.below(5)) {
    var new = Parcel { ..each, id: "{each.id}-{run}", location: none }
    if before.compartments.get(rng.below(8)) is some(spot) {
      if can_hold(spot, held_in(spot, present) + [new]) { new.location = spot.id }
    }

    if rng.below(3) == 0 { new.told = date }
    changes.arrivals.push(json.decode_strict<Arrival>(json.encode(new)))
    present.push(new)
  }

  changes
}

fn is_due(before: Day, record: Parcel, date: time.Date) -> Bool {
  told = record.told else return true
  date.day_number() - told.day_number() >= before.remind_after_days
}

test "nothing is lost, repeated or over the limit in a series of runs" (seed: u32) {
  var rng = random.new(seed), before = each_day(seed), moves_today = 0
  before.remind_after_days = 1 + rng.below(4)
  for number in 0..8 {
    changes = random_changes(edit rng, before, number)
    date = changes.date
    limit: Count? = if rng.below(4) == 0 { rng.below(4) } else { none }
    run = run_day(before, changes, limit)
    after = Day.from_json(run.to_save.to_json())
    given = before.parcels.filter(each => not changes.collected.has(each.id))
      + json.decode<List<Parcel>>(json.encode(changes.arrivals))
    expect after.parcels.size == given.size

    var moves = 0, with_news = Set<Text>()
    for index, now in after.parcels {
      was = given[index]
      expect now.location == run.plan.outcomes[index].location
      expect Parcel { ..now, location: was.location, told: was.told } == was
      if was.location is not none and was.location != now.location { moves += 1 }

      is_stale = not now.is_chilled and date.day_number() - now.arrived.day_number() >= 7
      if index >= given.size - changes.arrivals.size
          or was.location != now.location
          or is_warm(after, now)
          or is_too_high(after, now)
          or is_in_broken(after, now)
          or ((now.location is none or is_stale) and is_due(before, was, date)) {
        with_news.add(now.household)
      }
    }

    notices = pickup_notices(run.plan)
    expect notices.map(notice => "{notice.household}").sorted() == with_news.keys().sorted()
    listed = notices.flat_map(notice => notice.parcels.map(outcome => outcome.parcel.id))
    for index, now in after.parcels {
      expect listed.has(now.id) == with_news.has(now.household)
      expect now.told == if listed.has(now.id) { date } else { given[index].told }
    }

    if date != before.date { moves_today = 0 }
    moves_today += moves
    expect moves == 0 or moves_today <= (limit else before.max_moves)
    moves_made = MovesMade { on: date, count: moves_today }
    expect after == Day { ..before, date, parcels: after.parcels, moves_made }
    before = after
  }
}
