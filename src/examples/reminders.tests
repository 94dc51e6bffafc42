// Which households hear again of parcels that they've been told of.
import server/scenarios { CommandResult, run_command }
import ./running { with_tool }

const told_day = """
  \{
    "date": "2027-01-07",
    "remind_after_days": 2,
    "moves_made": \{"on": "2027-01-07", "count": 3},
    "compartments": [
      \{"id": "L1", "kind": "locker", "size": "40x45x30", "door_height": 170},
      \{"id": "L2", "kind": "locker", "size": "40x45x30", "door_height": 140},
      \{"id": "L3", "kind": "locker", "size": "40x45x30", "door_height": 90},
      \{"id": "Fridge", "kind": "fridge", "size": "30x40x30", "door_height": 100}
    ],
    "households": [
      \{"id": "1A", "reach": 120}, \{"id": "2B"}, \{"id": "3C"}, \{"id": "4D"}, \{"id": "5E"}
    ],
    "parcels": [
      \{"id": "kettle", "household": "1A", "size": "28x26x24", "arrived": "2027-01-06",
       "location": "L1", "told": "2027-01-07"},
      \{"id": "cake", "household": "2B", "size": "45x45x20", "arrived": "2027-01-07",
       "chilled": true, "told": "2027-01-07"},
      \{"id": "boots", "household": "3C", "size": "35x25x15", "arrived": "2026-12-22",
       "location": "L2", "told": "2027-01-06"},
      \{"id": "skis", "household": "4D", "size": "180x20x12", "arrived": "2027-01-05",
       "told": "2027-01-05"},
      \{"id": "books", "household": "5E", "size": "30x22x12", "arrived": "2027-01-06",
       "told": "2027-01-07"}
    ]
  }
  """

const told_plan = """
  Plan for 2027-01-07: 0 to move (limit 1, 3 made earlier), 1 to put away, 2 unplaced

  PUT AWAY
    parcel  for  place  WxDxH     note
    books   5E   L3     22x30x12

  UNPLACED (keep at the desk)
    parcel  for  place  WxDxH      note
    cake    2B   desk   45x45x20   NOT COLD: COLLECT NOW; no fridge can hold it
    skis    4D   desk   180x20x12  no locker or shelf can hold it

  STAYING
    parcel  for  place  WxDxH     note
    kettle  1A   L1     26x28x24  OUT OF REACH
    boots   3C   L2     25x35x15  uncollected for 16 days

  PICKUP NOTICES
  To 2B: COLLECT NOW, chilled goods aren't cold. You have 1 parcel.
    cake: at the desk. It's chilled and not in a fridge.

  To 1A: You have 1 parcel.
    kettle: in L1. That's too high for you, so ask at the desk.

  To 4D: You have 1 parcel.
    skis: at the desk.

  To 5E: You have 1 parcel.
    books: in L3.

  """

test "a day that's over its limit, and whose households have all been told" with scenarios {
  with_tool(() => {
    expect run_command("--max-moves 1", input: told_day) == CommandResult { stdout: told_plan }
  })
}
