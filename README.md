# Package Room Overflow

A library, with a small command, that decides which of a day's parcels get an apartment building's
lockers, fridge and shelves. It ranks the parcels, stacks those for one household, keeps low doors
for the residents who need them, and sends long-uncollected boxes to the back room, all within a
limit on moves. It prints a placement list and pickup notices, and carries the room from one run to
the next.

## The command
    stet build
    tmp/main examples/thursday.json
    tmp/main --max-moves 0 < examples/thursday.json

The first of those plans begins like this, and goes on to the parcels that stay and the notices.

    Plan for 2027-01-07: 2 to move (limit 3), 5 to put away, 2 unplaced

    MOVE (take all of these out first)
      parcel  for  place            WxDxH     note
      boots   4D   L1 -> back room  35x25x15  uncollected for 16 days
      books   2B   L3 -> L1         22x30x12

    PUT AWAY
      parcel    for  place   WxDxH     note
      medicine  1A   Fridge  8x15x10
      steaks    5E   Fridge  25x35x30
      kettle    1A   L3      26x28x24
      laptop    3C   L2      32x42x8
      printer   3C   L2      40x44x35

    UNPLACED (keep at the desk)
      parcel    for  place  WxDxH      note
      meal-kit  2B   desk   40x30x25   NOT COLD: COLLECT NOW; no room; this side up
      skis      4D   desk   180x20x12  no locker or shelf can hold it

WxDxH is how to turn the parcel. The exit code is 0 for a plan, even one with unplaced parcels, 1
for a day or changes that are refused, 2 for a wrong option or an unreadable file, and 3 if output
was lost or saving failed. If the reader of a pipe goes away, it's 141. An option that's given twice
is wrong, so give each file of changes a run of its own.

## Two days in a row
`--save FILE` writes the day as the plan leaves it, and `--changes FILE` says what has come and gone
since. This saves Thursday's plan, and carries it on to Friday.

    tmp/main examples/thursday.json --save tmp/room.json
    tmp/main tmp/room.json --changes examples/friday-changes.json --save tmp/room.json

Friday's changes are all that the concierge has to write.

    {
      "date": "2027-01-08",
      "collected": ["medicine", "kettle", "laptop", "printer", "steaks", "meal-kit"],
      "arrivals": [
        {"id": "toaster", "household": "3C", "size": "30x20x18", "location": "L2"},
        {"id": "cheese", "household": "1A", "size": "20x15x10", "chilled": true}
      ]
    }

3C hears of the toaster that a courier left in L2. 4D was told of the skis and the boots on
Thursday, and won't be reminded until Sunday.

    Plan for 2027-01-08: 0 to move (limit 3), 1 to put away, 1 unplaced

    PUT AWAY
      parcel  for  place   WxDxH     note
      cheese  1A   Fridge  10x20x15

    UNPLACED (keep at the desk)
      parcel  for  place  WxDxH      note
      skis    4D   desk   180x20x12  no locker or shelf can hold it

    STAYING
      parcel   for  place      WxDxH     note
      boots    4D   back room  35x25x15  uncollected for 17 days
      books    2B   L1         22x30x12
      lamp     5E   Shelf      38x40x38
      toaster  3C   L2         20x30x18

    PICKUP NOTICES
    To 1A: You have 1 parcel.
      cheese: in Fridge.

    To 3C: You have 1 parcel.
      toaster: in L2.

A move is carrying a stored parcel to another place. The limit on moves is for the whole date, so a
second run on Thursday would have had one move left, and said `(limit 3, 2 made earlier)`.
`--max-moves` sets the limit for one run, and isn't saved.

The day is saved only once the whole plan has been printed, and FILE is always left as it was or
wholly new. Saving fails if anything else has changed FILE during the run.

## A compartment that's out of order
Mark it in the day. Saving keeps the mark, so take it off after the repair.

    {"id": "L1", "kind": "locker", "size": "40x45x30", "door_height": 170, "out_of_order": true}

Nothing is put in it, and the plan empties it. With that mark in Thursday's saved room, Friday's
plan would have had this.

    MOVE (take all of these out first)
      parcel  for  place     WxDxH     note
      books   2B   L1 -> L3  22x30x12  L1 is out of order

These moves count toward the limit. A parcel for which there's no move or no place is listed under
STAYING, with the same note, so look there before the repair. Its household gets a notice on every
run, in which its line ends with `L1 is out of order, so ask at the desk.` That takes the place of
any sentence about a door that's too high. Chilled goods that are left in such a fridge are flagged
for immediate pickup.

## A day
A day is one JSON object, as in [examples/thursday.json](examples/thursday.json). Lengths are whole
centimeters, and a size is `"WIDTHxDEPTHxHEIGHT"`. Fields in brackets may be left out.

| Of | Fields |
|-|-|
| the day | `date`, `compartments`, `households`, `parcels`, [`max_moves`: 10], [`back_room_after_days`: 7], [`remind_after_days`: 3], [`moves_made`] |
| `moves_made` | the date that they were made `on`, and their `count` |
| a compartment | `id`, `kind` (`locker`, `fridge` or `shelf`), inside `size`, `door_height` above the floor, [`out_of_order`: false] |
| a household | `id`, [`reach`: the highest door or shelf that they can use] |
| a parcel | `id`, `household`, `size`, `arrived`, [`value`], [`chilled`], [`upright`: don't tip it], [`location`], [`told`: when a notice last listed it] |
| the changes | `date`, [`collected`: parcels' ids], [`arrivals`: parcels, whose `arrived` is that date if it's left out] |

A stored parcel's `location` is a compartment's id or `"back room"`. One at the desk has none, and an
arrival has one only if a courier left it there. Saving keeps `moves_made` and `told` up to date.
List each level of a fridge or a rack as a compartment.

## The library
Everything in src/ but main.stet is the library, and it does no input or output. Build a `Day`
(src/day.stet) or read one, and pass it to `make_plan` (src/plan.stet), which gives an `Outcome` for
each parcel. src/report.stet has the command's text. A compartment's mark is `is_out_of_order`. An
outcome's `was_in_out_of_order` says that the parcel was found in such a one, and `is_stranded()`
that it's still there.

```stet
import ./day { Day }
import ./notices { pickup_notices }
import ./plan { make_plan }

fn households_to_call(source: [u8]) -> List<Text> {
  plan = make_plan(Day.from_json(source))
  pickup_notices(plan).filter(notice => notice.is_urgent()).map(notice => "{notice.household}")
}
```

To carry a day on, call `run_day` (src/carrying.stet). Its steps can also be taken one at a time:
`apply_changes(day, changes)`, `make_plan(changed, changes.arrival_ids())` and
`day_after(changed, plan)`.

```stet
import ./carrying { run_day }
import ./changes { Changes }

fn carried_on(room: [u8], changes: [u8]) -> Text {
  run = run_day(Day.from_json(room), Changes.from_json(changes))
  run.to_save.to_json()  // Print run.plan before you save this.
}
```

The planner is greedy, so a cleverer packing may sometimes exist. A day of 240 parcels and 60
compartments takes under 0.1 s, one of 1,000 and 250 about 3 s, and one of 2,000 and 500 up to 40 s.
That can be a minute with a fifth of the room out of order and 1,000 moves. The same number of
parcels for just a few households takes about three times as long.

## What's proved, and what's tested
The proofs are about the plan and the notices as the library returns them, where a flag is a field
of a parcel's outcome. The words that are printed for them are only tested.

`make_plan` is proved to come to an end, and to refuse a day just when it's unsound, which
src/soundness.stet defines: a repeated, reserved or unknown name, an `arrived`, `told` or `on` after
the day's date, or recorded contents that mix households in a locker or can't fit.

These are proved of every plan that it returns, and stated in src/promises.stet:
- A locker holds one household's parcels.
- Each parcel fits its compartment as it's turned. A locker's stack is no taller than the locker,
  and the row on a shelf or in a fridge is no wider than that is. No other way of turning a parcel
  would take up less of the stack or the row.
- Chilled goods are in a fridge that works, or flagged for immediate pickup, and nothing else is
  flagged for that. They're never sent anywhere but a fridge that works.
- No parcel is sent to a compartment that's out of order. Those that were recorded in one are
  flagged, and no others.
- Every parcel has exactly one location or is unplaced, and a stored one is never left unplaced.
- No parcel is sent to a door above its household's reach. Those that are left behind one are
  flagged, and no others.
- The moves are within what's left of the date's limit.
- A box is flagged as long-uncollected just when it has waited `back_room_after_days` or more, and
  isn't chilled. Only those are sent to the back room, and all go unless the moves have run out.
- No parcel is left at the desk if the finished plan has room for it in a compartment that suits it:
  one that works, is of the right kind and is within reach. Nor is one then left warm, out of reach
  or in a compartment that's out of order, unless the moves have run out.
- A stored parcel goes from a locker that suited it to a shelf only if one that outranks it is put
  in that locker.
- The ranks go by chilling, need of a low door, value, age and the order listed. **It isn't proved
  that scarce room and moves go by rank.** Rarely, lesser chilled goods from the back room get the
  fridge while better ones wait at the desk, flagged.

These are proved of `pickup_notices`, and stated in src/notices.stet:
- A parcel is in a notice if it's among the changes' `arrivals`, changes place, is warm, is out of
  reach or is left in a compartment that's out of order. So is one that's unplaced or
  long-uncollected, unless its `told` is fewer than `remind_after_days` days ago.
- Nothing else causes a notice. So there's none for a courier's delivery that's written into the day
  and not into the changes.
- A notice has all of its household's parcels and no others, as the plan leaves them.
- A notice's text opens with COLLECT NOW just when one of its parcels is flagged for that.

These are proved of `run_day` and its steps, and stated in src/carrying.stet and src/changes.stet:
- A run is refused just when the day is unsound before or after the changes, their date is earlier,
  or a collected id is repeated or unknown.
- The day to be saved is sound. It has each parcel that wasn't collected and then each arrival, once
  and in order, where the plan puts it. Nothing else changes but the date, `moves_made` and `told`.
- No run takes the date's total of moves past the limit, or past `--max-moves` if that's given. The
  new total is in the day to be saved, so a run that isn't saved doesn't count toward the next.
- A household gets a notice of each parcel that's among the `arrivals`, changes place, is warm, is
  out of reach or is left in a compartment that's out of order. The sentence that names that
  compartment is only tested.
- `day_after` sets `told` for just the parcels that the notices list.

`Day.to_json` is proved to write JSON that stands for that very day. The command is proved to write
no file until its printing step has reported success. That this step prints the whole plan, or else
fails, is only tested.

The rest is only tested, by examples and by judges that check generated days' plans by brute force:
- **That planning never panics.** Indexes and sums are checked at run time, and the proofs don't
  cover a call that fails such a check. The tests include the largest numbers that a day can have.
- **Who gets scarce room and moves.** Longer chains of moves have only examples. The judges check
  these:
  - A parcel that arrives, or has to leave a compartment that's out of order or out of reach, loses
    no place or locker to a lesser one from the desk or from a compartment that's out of order,
    unless there's no move for it. Nor does it get a shelf if it could trade that for the locker of
    lesser ones from out of reach.
  - Moves go to long-uncollected boxes that are in the way, and then to the oldest.
  - A parcel steps aside or trades places for another if it can.
  - No parcel is left warm or out of reach if it could move in a lesser one's stead.
  - No parcel waits because a lesser one was moved out of a compartment. NOTES.md gives the
    exceptions.
- **Which compartment is chosen.** A judge checks that no parcel is sent to a low door while the
  plan leaves room for it, or its stack, behind a higher one of the same kind. The other
  preferences have only examples.
- **Stacks.** A judge checks that a household isn't sent to two empty lockers while a third would
  take it all, unless that has a scarcer low door or the household has a long-uncollected box.
  Another checks that, with moves enough, the parcels of a compartment that's out of order are
  placed just as if they had started at the desk.
- **The printed text.** The tests read back each row's heading, place, WxDxH and notes, and each
  notice's directions. The reason that's given for an unplaced parcel is checked there too.
- That an empty compartment which is out of order gives the same plan as if it weren't listed.
- **The saved file.** That the command's strict reader accepts it is tested on generated days. That
  it's left old or wholly new is tested with simulated crashes, power cuts and a failing disk, and
  with two runs at once. That a room saved before there was an `out_of_order` still opens has an
  example, and the compiler checks the day's type against those in saved/.
- **Handing things on.** That an arrival's fields are copied to its parcel, that `run_day` gives
  `make_plan` the day's own compartments, households and settings, and that the command passes on
  its options and saves the day that `run_day` returns.
- That a repeated option is refused, so that no file of changes is skipped.
- Reading the JSON, the command's exit codes, and a 1,000-parcel day.
