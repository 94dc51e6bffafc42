# Package Room Overflow

A library, with a small command, that decides which of a day's parcels get an apartment building's
lockers, fridge and shelves. It ranks the parcels, stacks those for one household, keeps low doors
for the residents who need them, and sends long-uncollected boxes to the back room, all within a
limit on moves. It prints a placement list and pickup notices.

## The command
    stet build
    tmp/main examples/thursday.json
    tmp/main --max-moves 0 < examples/thursday.json

The first of those plans begins like this, and goes on to the parcels that stay and the notices.

    Plan for 2027-01-07: 2 to move (limit 3), 5 to put away, 2 unplaced

    MOVE (take all of these out first)
      parcel  for  place            WxDxH     note
      boots   4D   L1 -> back room  35x25x15  uncollected for 16 days
      books   2B   L3 -> L1         22x30x12

    PUT AWAY
      parcel    for  place   WxDxH     note
      medicine  1A   Fridge  8x15x10
      steaks    5E   Fridge  25x35x30
      kettle    1A   L3      26x28x24
      laptop    3C   L2      32x42x8
      printer   3C   L2      40x44x35

    UNPLACED (keep at the desk)
      parcel    for  place  WxDxH      note
      meal-kit  2B   desk   40x30x25   NOT COLD: COLLECT NOW; no room; this side up
      skis      4D   desk   180x20x12  no locker or shelf can hold it

WxDxH is how to turn the parcel. The exit code is 0 for a plan, even one with unplaced parcels, 1
for a day that's refused, 2 for a wrong option or an unreadable file, and 3 if output was lost.
If the reader of a pipe goes away, it's 141.

## A day
A day is one JSON object, as in [examples/thursday.json](examples/thursday.json). Lengths are whole
centimeters, and a size is `"WIDTHxDEPTHxHEIGHT"`. Fields in brackets may be left out.

| Of | Fields |
|-|-|
| the day | `date`, `compartments`, `households`, `parcels`, [`max_moves`: 10], [`back_room_after_days`: 7] |
| a compartment | `id`, `kind` (`locker`, `fridge` or `shelf`), inside `size`, `door_height` above the floor |
| a household | `id`, [`reach`: the highest door or shelf that they can use] |
| a parcel | `id`, `household`, `size`, `arrived`, [`value`], [`chilled`], [`upright`: don't tip it], [`location`] |

A stored parcel's `location` is a compartment's id or `"back room"`. A new arrival has none, and nor
does one that was unplaced yesterday. List each level of a fridge or a rack as a compartment.

## The library
Everything in src/ but main.stet is the library, and it does no input or output. Build a `Day`
(src/day.stet) or read one, and pass it to `make_plan` (src/plan.stet), which gives an `Outcome` for
each parcel. src/report.stet has the command's text.

```stet
import ./day { Day }
import ./notices { pickup_notices }
import ./plan { make_plan }

fn households_to_call(source: [u8]) -> List<Text> {
  plan = make_plan(Day.from_json(source))
  pickup_notices(plan).filter(notice => notice.is_urgent()).map(notice => "{notice.household}")
}
```

The planner is greedy, so a cleverer packing may sometimes exist. A day of 240 parcels and 60
compartments takes under 0.1 s, one of 1,000 and 250 about 3 s, and one of 2,000 and 500 up to 40 s.
The same number of parcels for just a few households takes about three times as long.

## What's proved, and what's tested
`make_plan` is proved to come to an end, and to refuse a day just when it's unsound, which
src/soundness.stet defines: a repeated, reserved or unknown name, an arrival after the day's date,
or recorded contents that mix households in a locker or can't fit.

These are proved of every plan that it returns, and stated in src/promises.stet:
- A locker holds one household's parcels.
- Each parcel fits its compartment as it's turned. A locker's stack is no taller than the locker,
  and the row on a shelf or in a fridge is no wider than that is. No other way of turning a parcel
  would take up less of the stack or the row.
- Chilled goods are in a fridge, or flagged for immediate pickup, and nothing else is flagged for
  that. None is sent anywhere but a fridge.
- Every parcel has exactly one location or is unplaced, and a stored one is never left unplaced.
- No parcel is sent to a door above its household's reach. Those that are left behind one are
  flagged, and no others.
- The moves are within the limit. Only long-uncollected boxes are flagged as such, or sent to the
  back room. All of them are flagged, and all go unless the moves have run out.
- No unplaced parcel could be added, however it were turned, to a compartment of the right kind and
  within reach, as the plan leaves that compartment. Nor could one that's warm or out of reach,
  unless the moves have run out.
- The ranks go by chilling, need of a low door, value, age and the order listed.
- A stored parcel goes from a locker that suited it to a shelf only if one that outranks it is put
  in that locker.

These are proved of `pickup_notices`, and stated in src/notices.stet:
- Each parcel that's new, moved, unplaced or flagged is in a notice, and a notice has only its own
  household's parcels, as the plan leaves them.
- A notice's text opens with COLLECT NOW just when one of its parcels is flagged for that.

The rest is only tested, by examples and by judging the plans for generated days by brute force:
- **That planning never panics.** Indexes and sums are checked at run time, and the proofs don't
  cover a call that fails such a check. The tests include the largest numbers that a day can have.
- **Who gets scarce room and moves.** The ranks are proved, but not that the planner follows them.
  The judges check that no arrival loses its place to a lesser arrival, that moves go to boxes in
  the way and then to the oldest, and that a parcel steps aside or trades places for another if it
  can. They also check that no parcel waits for a lesser one's move or new place, unless that was
  out of a compartment which suits it, or is what took a locker from its owner. Longer chains of
  moves have only examples.
- **Which compartment is chosen.** A judge checks that no parcel is sent to a low door while the
  plan leaves room for it, or its stack, behind a higher one of the same kind. The other
  preferences have only examples.
- **The printed text.** The tests read back each row's heading, place, WxDxH and notes, and each
  notice's directions. The reason that's given for an unplaced parcel is checked there too.
- Combining stacks, reading the JSON, the command's exit codes, and a 1,000-parcel day.
