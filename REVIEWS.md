# Reviews

## 2027-01-07, at e963d86
Three bugs were found. In each, a lesser parcel gets room that a better one should have had. All are
rare, and none loses a parcel or leaves one warm or out of reach without its flag.

### What was tried
- 700,000 small generated days, nearly half with breakdowns, judged from the printed plan by
  a separate brute-force checker. None broke a rule about fit, sharing, reach, the limit on moves or
  a compartment that's out of order, or made a needless move. The bugs came from its check of ranks.
- 5,000 series of six saved runs, with collections, couriers' deliveries, breakdowns and repairs.
  The saved places, the count of moves, who got a notice and `told` were always right.
- Saving through links, to a folder, over a file that had changed, and with output closed or full,
  and 500 rounds of four runs at once. No run that exited with 0 lost its parcels.
- Files that were empty, cut short or doubled, repeated keys and changes, odd names, sizes, values
  and dates, and 52 days of 240 to 2,000 parcels.

### Bug 1: chilled goods are left warm, while lesser ones come from the back room to the fridge
    {"date": "2027-01-07",
     "compartments": [
      {"id": "Fridge", "kind": "fridge", "size": "40x30x30", "door_height": 150},
      {"id": "L1", "kind": "locker", "size": "30x30x60", "door_height": 150}],
     "households": [{"id": "A"}, {"id": "B"}, {"id": "C"}],
     "parcels": [
      {"id": "box", "household": "A", "size": "30x30x40", "arrived": "2027-01-05",
       "location": "Fridge"},
      {"id": "steaks", "household": "B", "size": "30x30x20", "arrived": "2027-01-07", "value": 80,
       "chilled": true},
      {"id": "milk", "household": "C", "size": "30x30x10", "arrived": "2027-01-07", "value": 5,
       "chilled": true, "location": "L1"},
      {"id": "cheese", "household": "A", "size": "30x30x20", "arrived": "2027-01-07", "value": 4,
       "chilled": true, "location": "back room"}]}

**Right:** the milk and the box trade places, the steaks go in the fridge, and the cheese stays,
flagged. The steaks rank first, and NOTES.md says "If room opens up after a waiting parcel's turn,
the moves of lesser parcels are called off for it". Neither of its exceptions applies. The steaks do
get the fridge if the cheese starts on a shelf or at the desk.

**Seen:** after the trade, the cheese is moved `back room -> Fridge`. The steaks are unplaced, with
`NOT COLD: COLLECT NOW; no room`.

### Bug 2: a parcel is left out of reach, while a lesser one is moved to the only low place
    {"date": "2027-01-07",
     "compartments": [
      {"id": "Fridge", "kind": "fridge", "size": "40x30x30", "door_height": 150},
      {"id": "Shelf", "kind": "shelf", "size": "20x30x30", "door_height": 90}],
     "households": [{"id": "A", "reach": 120}, {"id": "B"}],
     "parcels": [
      {"id": "books", "household": "A", "size": "30x30x20", "arrived": "2027-01-06", "value": 90,
       "location": "Fridge"},
      {"id": "socks", "household": "B", "size": "30x30x20", "arrived": "2027-01-06", "value": 5,
       "location": "Fridge"},
      {"id": "milk", "household": "B", "size": "30x30x20", "arrived": "2027-01-07",
       "chilled": true}]}

**Right:** the books go to the shelf, and the milk takes their room. That's one move, and serves
everyone. The books outrank the socks, and NOTES.md says that a parcel that's out of reach "is moved
at its rank, if room and moves allow". Without the milk, the books do get the shelf.

**Seen:** the socks are moved `Fridge -> Shelf`, and the books stay `OUT OF REACH`, with nine moves
left. With a second run on the saved day, they still stay.

### Bug 3: a parcel from a compartment that's out of order gets a locker ahead of a better one
    {"date": "2027-01-07",
     "compartments": [
      {"id": "L1", "kind": "locker", "size": "30x30x60", "door_height": 150, "out_of_order": true},
      {"id": "L2", "kind": "locker", "size": "30x30x60", "door_height": 150},
      {"id": "Shelf", "kind": "shelf", "size": "60x30x30", "door_height": 150}],
     "households": [{"id": "A"}, {"id": "B"}, {"id": "C"}],
     "parcels": [
      {"id": "socks", "household": "A", "size": "30x30x20", "arrived": "2027-01-06", "value": 5,
       "location": "L2"},
      {"id": "towels", "household": "B", "size": "30x30x40", "arrived": "2027-01-06", "value": 20,
       "location": "L1"},
      {"id": "computer", "household": "C", "size": "30x30x40", "arrived": "2027-01-07",
       "value": 1200}]}

**Right:** the computer gets L2, and the towels and the socks go on the shelf, for the same two
moves. The ticket gives a leaving parcel a place "at its rank", and NOTES.md says that it "competes
for lockers as an arrival does". If the towels start at the desk, the computer does get L2.

**Seen:** the towels are moved `L1 -> L2`, and the computer is put on the open shelf. The same
happens if the computer is leaving a second locker that's out of order.

### For the owner to decide
These were all seen. They look deliberate, or are known gaps, but could hurt someone.
- **A resident is sent to a broken locker with no warning.** If a parcel is stuck in L1, any notice
  to its household just says "in L1". Being stuck causes no notice by itself.
- **A courier's delivery that's typed into the day causes no notice.** With a `location` that suits
  it, and no `--changes`, its household first hears when it's long-uncollected. Chilled goods that
  are entered that way in a fridge never cause one.
- **Chilled goods hold the fridge for ever.** A three-month-old parcel caused no reminder, while
  that day's chilled arrival waited at the desk.
- **Value decides who loses out when a fridge breaks.** Insulin with no `value` stayed in the broken
  fridge, flagged, while arriving steak got the last cold place.
- **A repair can wait for a box that's in nobody's way.** The only move went to an 18-day-old box in
  a working locker, and an 8-day-old one stayed in the broken locker.
- **The only low locker goes to a neighbor** who doesn't need it, while a shelf is empty.
- **A staying parcel may have to be turned, and nothing says so** but its WxDxH. If a 10x10x30 box
  stands on end in a locker that's 30 high, the 30x30x20 one that's added won't go in.
- **A stack has no order.** A 40x40x30 box was listed after the laptop in the same locker.
- **A mistyped year sends a new parcel to the back room,** as "uncollected for 365 days".
- **A parcel that's moved to make way can end up on a shelf** while a lesser one gets a locker that
  would have taken it. NOTES.md doesn't say whether it should compete by rank.
- **A very large day can take twice README.md's "up to 40 s".** 2,000 parcels and 500 compartments,
  a fifth of them out of order, took 85 s with a limit of 1,000 moves, and 9 s with one of 100.

## 2027-01-07, a second review, at 6568201
Two more bugs were found. The code hasn't changed since the review above, so its three still stand.

### What was tried
- 430,000 small generated days, each compared with its twins: one arrival fewer, one move fewer, a
  second run, or a broken compartment's parcels starting at the desk. That last gave bug 5. The
  other differences that were read came from the greedy rules in NOTES.md, or from what's listed
  here.
- The library, from a test that isn't committed: days built in code, a known packing with every
  parcel tied, and the steps one at a time against `run_day`. All were right.
- Repeated options, replayed changes, a wrong year, saving to standard output or to the file that
  the plan is printed to, a byte-order mark, nulls, and names in other scripts.
- 1,500 days of 240 or 400 parcels, from thin envelopes to boxes, with 3 to 200 households and up to
  half of the room out of order. None panicked, and the slowest took about 1 s.

### Bug 4: with two files of changes, the first is dropped without a word
tmp/late.json has a delivery from Thursday evening, which she enters along with Friday's changes.

    {"date": "2027-01-07",
     "arrivals": [{"id": "insulin", "household": "1A", "size": "10x10x5", "chilled": true}]}

    tmp/main examples/thursday.json --save tmp/room.json
    tmp/main tmp/room.json --changes tmp/late.json --changes examples/friday-changes.json \
      --save tmp/room.json

**Right:** either both are applied, or the run is refused with exit 2 and saves nothing, as it is
for two days' files. SPEC.md says that every parcel has a location or is listed as unplaced, and
that chilled goods are cold or flagged. Many commands let the last of a repeated option win, but
here that loses parcels, and neither README.md nor `--help` warns of it.

**Seen:** exit 0, and no warning. The insulin isn't in the plan, the notices or the saved room.
Giving tmp/late.json afterward is refused for its earlier date. The first file needn't even exist.

### Bug 5: a stack from a broken locker is split over two lockers, and a neighbor gets none
    {"date": "2027-01-07",
     "compartments": [
      {"id": "L1", "kind": "locker", "size": "30x30x40", "door_height": 150, "out_of_order": true},
      {"id": "L2", "kind": "locker", "size": "30x30x20", "door_height": 150},
      {"id": "L3", "kind": "locker", "size": "30x30x20", "door_height": 150},
      {"id": "L4", "kind": "locker", "size": "30x30x40", "door_height": 150}],
     "households": [{"id": "A"}, {"id": "B"}, {"id": "C"}],
     "parcels": [
      {"id": "boots", "household": "A", "size": "30x30x20", "arrived": "2027-01-06",
       "location": "L1"},
      {"id": "books", "household": "A", "size": "30x30x20", "arrived": "2027-01-06",
       "location": "L1"},
      {"id": "lamp", "household": "B", "size": "30x30x20", "arrived": "2027-01-07"},
      {"id": "toys", "household": "C", "size": "30x30x20", "arrived": "2027-01-07"}]}

**Right:** the boots and the books go to L4, the lamp to L2 and the toys to L3, for the same two
moves. SPEC.md "stacks those for one household where they fit", and the ticket places a leaving
parcel "by the usual preferences". If A's parcels start at the desk, that's the very plan that's
printed. NOTES.md excuses two lockers only when a large one "comes free and nobody is waiting for
it".

**Seen:** the boots go `L1 -> L2`, the books `L1 -> L3` and the lamp in L4. The toys are unplaced,
with `no room`, and a second run leaves them so. The stack is split even with no arrivals and L4
left empty. So is one that leaves a locker that's out of reach.

### For the owner to decide
These were all seen, and aren't in the list above.
- **No other project can add the library.** `stet add` refuses the project's folder and src/ ("None
  of the source's modules is marked `pub module`"), and an import by path from outside is refused
  too. README.md's examples work only beside the source, and it doesn't say so.
- **Goods that have been warm for days take the fridge from fresh ones.** At equal value, fish that
  had spent four days on a shelf got the last cold place, and that day's milk stayed at the desk.
  The fish's notice said only "now in F. It was in S.", with no warning.
- **A wrong year in the changes locks the saved room.** With 2072 for 2027, every move went to the
  back room, and that was saved over the real locations. The right date is then refused. So is the
  room with its `date` mended, since `moves_made` and `told` have the wrong year too.
- **A needless move can hold up a repair.** A's 10 cm parcel was moved from a 60 cm locker to a 20
  cm one, to let in A's arrivals of 20 and 40 cm. That was the only move, so B's parcel stayed in a
  broken locker beside an empty shelf. With `--max-moves 0`, all of A's got lockers anyway.
- **A parcel waits at the desk beside an empty shelf,** if it only fits the locker and a small one
  that's worth 1 more has that. NOTES.md's rule on losing a locker causes this.
- **Any `reach` outranks any value,** even if it's above every door. Such a household's socks got
  the last locker, and a neighbor's laptop stayed at the desk.
- **Changes that are run again bring back a parcel** that has been collected since, on the same
  date. It's given a place, and its household gets a notice.
