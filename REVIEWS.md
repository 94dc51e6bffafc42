# Reviews

## 2027-01-07, at e963d86
Three bugs were found. In each, a lesser parcel gets room that a better one should have had. All are
rare, and none loses a parcel or leaves one warm or out of reach without its flag.

### What was tried
- 700,000 small generated days, nearly half with breakdowns, judged from the printed plan by
  a separate brute-force checker. None broke a rule about fit, sharing, reach, the limit on moves or
  a compartment that's out of order, or made a needless move. The bugs came from its check of ranks.
- 5,000 series of six saved runs, with collections, couriers' deliveries, breakdowns and repairs.
  The saved places, the count of moves, who got a notice and `told` were always right.
- Saving through links, to a folder, over a file that had changed, and with output closed or full,
  and 500 rounds of four runs at once. No run that exited with 0 lost its parcels.
- Files that were empty, cut short or doubled, repeated keys and changes, odd names, sizes, values
  and dates, and 52 days of 240 to 2,000 parcels.

### Bug 1: chilled goods are left warm, while lesser ones come from the back room to the fridge
    {"date": "2027-01-07",
     "compartments": [
      {"id": "Fridge", "kind": "fridge", "size": "40x30x30", "door_height": 150},
      {"id": "L1", "kind": "locker", "size": "30x30x60", "door_height": 150}],
     "households": [{"id": "A"}, {"id": "B"}, {"id": "C"}],
     "parcels": [
      {"id": "box", "household": "A", "size": "30x30x40", "arrived": "2027-01-05",
       "location": "Fridge"},
      {"id": "steaks", "household": "B", "size": "30x30x20", "arrived": "2027-01-07", "value": 80,
       "chilled": true},
      {"id": "milk", "household": "C", "size": "30x30x10", "arrived": "2027-01-07", "value": 5,
       "chilled": true, "location": "L1"},
      {"id": "cheese", "household": "A", "size": "30x30x20", "arrived": "2027-01-07", "value": 4,
       "chilled": true, "location": "back room"}]}

**Right:** the milk and the box trade places, the steaks go in the fridge, and the cheese stays,
flagged. The steaks rank first, and NOTES.md says "If room opens up after a waiting parcel's turn,
the moves of lesser parcels are called off for it". Neither of its exceptions applies. The steaks do
get the fridge if the cheese starts on a shelf or at the desk.

**Seen:** after the trade, the cheese is moved `back room -> Fridge`. The steaks are unplaced, with
`NOT COLD: COLLECT NOW; no room`.

### Bug 2: a parcel is left out of reach, while a lesser one is moved to the only low place
    {"date": "2027-01-07",
     "compartments": [
      {"id": "Fridge", "kind": "fridge", "size": "40x30x30", "door_height": 150},
      {"id": "Shelf", "kind": "shelf", "size": "20x30x30", "door_height": 90}],
     "households": [{"id": "A", "reach": 120}, {"id": "B"}],
     "parcels": [
      {"id": "books", "household": "A", "size": "30x30x20", "arrived": "2027-01-06", "value": 90,
       "location": "Fridge"},
      {"id": "socks", "household": "B", "size": "30x30x20", "arrived": "2027-01-06", "value": 5,
       "location": "Fridge"},
      {"id": "milk", "household": "B", "size": "30x30x20", "arrived": "2027-01-07",
       "chilled": true}]}

**Right:** the books go to the shelf, and the milk takes their room. That's one move, and serves
everyone. The books outrank the socks, and NOTES.md says that a parcel that's out of reach "is moved
at its rank, if room and moves allow". Without the milk, the books do get the shelf.

**Seen:** the socks are moved `Fridge -> Shelf`, and the books stay `OUT OF REACH`, with nine moves
left. With a second run on the saved day, they still stay.

### Bug 3: a parcel from a compartment that's out of order gets a locker ahead of a better one
    {"date": "2027-01-07",
     "compartments": [
      {"id": "L1", "kind": "locker", "size": "30x30x60", "door_height": 150, "out_of_order": true},
      {"id": "L2", "kind": "locker", "size": "30x30x60", "door_height": 150},
      {"id": "Shelf", "kind": "shelf", "size": "60x30x30", "door_height": 150}],
     "households": [{"id": "A"}, {"id": "B"}, {"id": "C"}],
     "parcels": [
      {"id": "socks", "household": "A", "size": "30x30x20", "arrived": "2027-01-06", "value": 5,
       "location": "L2"},
      {"id": "towels", "household": "B", "size": "30x30x40", "arrived": "2027-01-06", "value": 20,
       "location": "L1"},
      {"id": "computer", "household": "C", "size": "30x30x40", "arrived": "2027-01-07",
       "value": 1200}]}

**Right:** the computer gets L2, and the towels and the socks go on the shelf, for the same two
moves. The ticket gives a leaving parcel a place "at its rank", and NOTES.md says that it "competes
for lockers as an arrival does". If the towels start at the desk, the computer does get L2.

**Seen:** the towels are moved `L1 -> L2`, and the computer is put on the open shelf. The same
happens if the computer is leaving a second locker that's out of order.

### For the owner to decide
These were all seen. They look deliberate, or are known gaps, but could hurt someone.
- **A resident is sent to a broken locker with no warning.** If a parcel is stuck in L1, any notice
  to its household just says "in L1". Being stuck causes no notice by itself.
- **A courier's delivery that's typed into the day causes no notice.** With a `location` that suits
  it, and no `--changes`, its household first hears when it's long-uncollected. Chilled goods that
  are entered that way in a fridge never cause one.
- **Chilled goods hold the fridge for ever.** A three-month-old parcel caused no reminder, while
  that day's chilled arrival waited at the desk.
- **Value decides who loses out when a fridge breaks.** Insulin with no `value` stayed in the broken
  fridge, flagged, while arriving steak got the last cold place.
- **A repair can wait for a box that's in nobody's way.** The only move went to an 18-day-old box in
  a working locker, and an 8-day-old one stayed in the broken locker.
- **The only low locker goes to a neighbor** who doesn't need it, while a shelf is empty.
- **A staying parcel may have to be turned, and nothing says so** but its WxDxH. If a 10x10x30 box
  stands on end in a locker that's 30 high, the 30x30x20 one that's added won't go in.
- **A stack has no order.** A 40x40x30 box was listed after the laptop in the same locker.
- **A mistyped year sends a new parcel to the back room,** as "uncollected for 365 days".
- **A parcel that's moved to make way can end up on a shelf** while a lesser one gets a locker that
  would have taken it. NOTES.md doesn't say whether it should compete by rank.
- **A very large day can take twice README.md's "up to 40 s".** 2,000 parcels and 500 compartments,
  a fifth of them out of order, took 85 s with a limit of 1,000 moves, and 9 s with one of 100.
