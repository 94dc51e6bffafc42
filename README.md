# Package Room Overflow

By noon, an apartment building's concierge often has more parcels than places to put them. This
library, with its small command, decides which of them get the lockers, the fridge and the shelves.
It prints a placement list for her and pickup notices for the residents, and it carries the room
from one run to the next.

Chilled goods get first choice, and then the parcels of residents who need a low door. After that,
parcels rank by value, then by age, and then in the order listed. A household's parcels are stacked
where they fit, and long-uncollected boxes go to the back room, all within a limit on moves.

## Planning a day
Build the command, and give it a day, as a file or on standard input.

    stet build
    tmp/main examples/thursday.json

The plan begins like this, and goes on to the parcels that stay and the notices.

    Plan for 2027-01-07: 2 to move (limit 3), 5 to put away, 2 unplaced

    MOVE (take all of these out first)
      parcel  for  place            WxDxH     note
      boots   4D   L1 -> back room  35x25x15  uncollected for 16 days
      books   2B   L3 -> L1         22x30x12

    PUT AWAY
      parcel    for  place   WxDxH     note
      medicine  1A   Fridge  8x15x10
      steaks    5E   Fridge  25x35x30
      kettle    1A   L3      26x28x24
      laptop    3C   L2      32x42x8
      printer   3C   L2      40x44x35

    UNPLACED (keep at the desk)
      parcel    for  place  WxDxH      note
      meal-kit  2B   desk   40x30x25   NOT COLD: COLLECT NOW; no room; this side up
      skis      4D   desk   180x20x12  no locker or shelf can hold it

WxDxH is how to turn the parcel. The exit code is 0 for a plan, even one with unplaced parcels, 1
for a day or changes that are refused, 2 for a wrong option or an unreadable file, and 3 if output
was lost or saving failed. If the reader of a pipe goes away, it's 141. An option that's given twice
is wrong, so give each file of changes a run of its own.

## Two days in a row
`--save FILE` writes the day as the plan leaves it, and `--changes FILE` says what has come and gone
since. This saves Thursday's plan, and carries it on to Friday.

    tmp/main examples/thursday.json --save tmp/room.json
    tmp/main tmp/room.json --changes examples/friday-changes.json --save tmp/room.json

Friday's changes are all that the concierge has to write.

    {
      "date": "2027-01-08",
      "collected": ["medicine", "kettle", "laptop", "printer", "steaks", "meal-kit"],
      "arrivals": [
        {"id": "toaster", "household": "3C", "size": "30x20x18", "location": "L2"},
        {"id": "cheese", "household": "1A", "size": "20x15x10", "chilled": true}
      ]
    }

3C hears of the toaster that a courier left in L2. 4D was told of the skis and the boots on
Thursday, and won't be reminded until Sunday.

    Plan for 2027-01-08: 0 to move (limit 3), 1 to put away, 1 unplaced

    PUT AWAY
      parcel  for  place   WxDxH     note
      cheese  1A   Fridge  10x20x15

    UNPLACED (keep at the desk)
      parcel  for  place  WxDxH      note
      skis    4D   desk   180x20x12  no locker or shelf can hold it

    STAYING
      parcel   for  place      WxDxH     note
      boots    4D   back room  35x25x15  uncollected for 17 days
      books    2B   L1         22x30x12
      lamp     5E   Shelf      38x40x38
      toaster  3C   L2         20x30x18

    PICKUP NOTICES
    To 1A: You have 1 parcel.
      cheese: in Fridge.

    To 3C: You have 1 parcel.
      toaster: in L2.

A move is carrying a stored parcel to another place. The limit on moves is for the whole date, so a
second run on Thursday would have had one move left, and said `(limit 3, 2 made earlier)`.
`--max-moves N` sets the limit for one run, and isn't saved.

The day is saved only once the whole plan has been printed, and FILE is always left as it was or
wholly new. Saving fails if anything else has changed FILE during the run.

## Who gets a notice
A household gets a notice, listing all of its parcels, if one of them is among the changes'
`arrivals`, changes place, is warm, is out of reach or is left in a compartment that's out of order.
It's also reminded of one that's unplaced or long-uncollected, unless that parcel's `told` is fewer
than `remind_after_days` days ago. Saving sets `told` for every parcel that a notice lists.

Nothing else causes a notice, so enter a courier's delivery in the changes, and not in the day. A
notice opens with COLLECT NOW only when chilled goods aren't cold.

## A compartment that's out of order
Mark it in the day. Saving keeps the mark, so take it off after the repair.

    {"id": "L1", "kind": "locker", "size": "40x45x30", "door_height": 170, "out_of_order": true}

Nothing is put in it, and the plan empties it. With that mark in Thursday's saved room, Friday's
plan would have had this.

    MOVE (take all of these out first)
      parcel  for  place     WxDxH     note
      books   2B   L1 -> L3  22x30x12  L1 is out of order

These moves count toward the limit. A parcel for which there's no move or no place is listed under
STAYING, with the same note, so look there before the repair. Its household gets a notice on every
run, in which its line ends with `L1 is out of order, so ask at the desk.` That takes the place of
any sentence about a door that's too high. Chilled goods that are left in such a fridge are flagged
for immediate pickup.

## A day
A day is one JSON object, as in [examples/thursday.json](examples/thursday.json). Lengths are whole
centimeters, and a size is `"WIDTHxDEPTHxHEIGHT"`. Fields in brackets may be left out.

| Of | Fields |
|-|-|
| the day | `date`, `compartments`, `households`, `parcels`, [`max_moves`: 10], [`back_room_after_days`: 7], [`remind_after_days`: 3], [`moves_made`] |
| `moves_made` | the date that they were made `on`, and their `count` |
| a compartment | `id`, `kind` (`locker`, `fridge` or `shelf`), inside `size`, `door_height` above the floor, [`out_of_order`: false] |
| a household | `id`, [`reach`: the highest door or shelf that they can use] |
| a parcel | `id`, `household`, `size`, `arrived`, [`value`], [`chilled`], [`upright`: don't tip it], [`location`], [`told`: when a notice last listed it] |
| the changes | `date`, [`collected`: parcels' ids], [`arrivals`: parcels, whose `arrived` is that date if it's left out] |

A stored parcel's `location` is a compartment's id or `"back room"`. One at the desk has none, and
an arrival has one only if a courier left it there. Saving keeps `moves_made` and `told` up to date.
List each level of a fridge or a rack as a compartment. A box is long-uncollected once it has waited
`back_room_after_days`, unless it's chilled.

A day is refused as unsound if it has a repeated, reserved or unknown name, an `arrived`, `told` or
`on` after its date, or recorded contents that mix households in a locker or can't fit. Changes are
refused if their date is earlier than the day's, a collected id is repeated or unknown, or the day
is unsound before or after them.

## Using the library
Everything in src/ but main.stet is the library, and it does no input or output. `stet add` doesn't
take it, so copy those modules into a folder of your own project. Here PACKAGE_ROOM stands for this
project's folder.

    mkdir src/package_room
    cp PACKAGE_ROOM/src/*.stet src/package_room/
    rm src/package_room/main.stet

Build a `Day` (day.stet) or read one, and pass it to `make_plan` (plan.stet), which gives an
`Outcome` for each parcel. report.stet has the command's text. A compartment's mark is
`is_out_of_order`. An outcome's `was_in_out_of_order` says that the parcel was found in such a one,
and `is_stranded()` that it's still there.

```stet
import ./package_room/day { Day }
import ./package_room/notices { pickup_notices }
import ./package_room/plan { make_plan }

fn households_to_call(source: [u8]) -> List<Text> {
  plan = make_plan(Day.from_json(source))
  pickup_notices(plan).filter(notice => notice.is_urgent()).map(notice => "{notice.household}")
}
```

To carry a day on, call `run_day` (carrying.stet). Its steps can also be taken one at a time:
`apply_changes(day, changes)`, `make_plan(changed, changes.arrival_ids())` and
`day_after(changed, plan)`.

```stet
import ./package_room/carrying { run_day }
import ./package_room/changes { Changes }

fn carried_on(room: [u8], changes: [u8]) -> Text {
  run = run_day(Day.from_json(room), Changes.from_json(changes))
  run.to_save.to_json()  // Print run.plan before you save this.
}
```

The planner is greedy, so a cleverer packing may sometimes exist. A day of 240 parcels and 60
compartments takes under 0.1 s, one of 1,000 and 250 about 3 s, and one of 2,000 and 500 up to 40 s.
That can be a minute with a fifth of the room out of order and 1,000 moves. The same number of
parcels for just a few households takes about three times as long.

## What's proved, and what's only tested
A concierge can rely on these for every plan, because they're proved.

- **No parcel is lost.** Each has exactly one location or is listed as unplaced, and one that was
  stored is never left unplaced.
- **The plan can be carried out.** A locker holds one household's parcels, and everything fits when
  it's turned as the plan says. The moves are within what's left of the date's limit.
- **Chilled goods are cold or flagged.** They're only ever sent to a fridge that works. If they
  aren't in one, their household is told to collect them now, and there are no false alarms.
- **Nothing is sent to a door that's too high for its household, or out of order.** A parcel that
  has to stay behind one is flagged.
- **No parcel waits beside room that suits it.** It isn't left at the desk then, and while a move is
  left, it isn't left warm, out of reach or in a compartment that's out of order.
- **A parcel loses its locker for a shelf only to one that outranks it,** if that locker suited it.
  The ranks are in the order that's given at the top of this page.
- **Only long-uncollected boxes go to the back room,** and they all go unless the moves run out.
- **Households get the notices that are described above,** and no others.
- **The day to be saved matches the plan.** It's sound, has each parcel that wasn't collected just
  once, and keeps the date's count of moves. Nothing is written until printing reports success.
- **Planning ends, and only unsound days and changes are refused.**

These proofs are about the plan, the notices and the day as the library returns them. They're stated
exactly in src/promises.stet, src/notices.stet and src/carrying.stet.

**That scarce room and moves go by rank is only tested,** and it isn't always so. Rarely, lesser
chilled goods from the back room get the fridge while better ones wait at the desk, flagged.
NOTES.md gives the other limits. Which compartment is chosen, and how parcels are stacked, are only
tested too.

So is the work around the plan. That's reading the options and the JSON, handing the room and the
arrivals to the planner, printing the whole plan in the right words, saving the day that comes back,
and the exit codes. Tests check that a saved file can be read back, and that it's left old or wholly
new by a crash, a power cut, a failing disk or two runs at once. Last, the proofs don't rule out a
panic, so the tests try the largest numbers that a day can have, and a day of 1,000 parcels.

## Finding your way in the code
src/planner.stet opens with the steps of planning, and names the module for each. `stet prove`
checks the proofs, and `stet test --scripts` runs the tests. Besides each module's own, they're in
three places.

- src/examples/ has worked examples and whole runs, with a file for each subject, such as stacks,
  trades or breakdowns.
- src/judges/ generates days, and checks their plans by brute force, with none of the library's
  logic.
- test/ has scripts that run the built command, also on large days.
