# Notes

## Open questions about the spec
None.

## Rules that must always hold
1. Nobody opens a locker and finds another household's parcel.
2. What I'm told to put in a compartment fits in it, along with what's already there.
3. My chilled goods are somewhere cold, or I'm told to collect them now.
4. Until it's collected, every parcel has exactly one location or is listed as unplaced, and one
   that had a location never loses it.
5. My parcel is never put behind a door that I can't reach.
6. No run takes the date's total of moves past my limit, and only long-uncollected boxes go to the
   back room.
7. No parcel is left at the desk while a compartment that's in order could take it.
8. I get a plan for any day whose records are sound.
9. A parcel is flagged as warm or out of reach when it is, and only then.
10. Every parcel that wasn't collected is saved exactly once, where the printed plan puts it, and a
    saved day is always accepted when it's read back.
11. A household is always told of a parcel that arrives, changes place, is warm or is out of reach.
12. A day is saved only once its whole plan has been printed. Whatever goes wrong, the file is left
    as it was or wholly new.
13. No parcel is ever sent to a compartment that's out of order.
14. The rooms that I've already saved still open.
15. A run that succeeds has used every file of changes that I gave it.
16. If my parcel is left in a compartment that's out of order, I'm always told so.

## Other rules that a user would notice
- A move is carrying a parcel that already has a location to another one. Putting away a parcel from
  the desk isn't a move. Nor is turning one that stays, which the plan shows only by its WxDxH.
- The limit on moves is for the whole date. A plan has the limit less the moves that were made
  earlier that date, or none, and every rule about moves running out goes by that. With
  `--max-moves`, the limit is that number, for that run alone.
- The plan is a good one, and not always the best. A parcel can be left waiting when a longer chain
  of moves, or a trade among three compartments, would have let it in. A household's parcels can be
  sent to two lockers when a locker comes free after their turn and nobody is waiting for it.
- Parcels rank by chilling, then need of a low door, then value, then age, then the order listed.
- Parcels in a locker are never side by side, and those on a shelf or in a fridge are never piled.
  A stack has no order, so a printer may be listed after the laptop that it shares a locker with.
- A parcel is offered its household's locker, an empty one, one that can be cleared, and then a
  shelf. Failing those, the parcels in its way are moved to compartments that have room, or would
  once stale boxes and lesser arrivals left. Failing that, it trades its own place, or a locker of
  its household's, for that of one parcel or of all that are in one compartment. The stack in that
  locker goes along with it.
- A household's parcels that have to move, even just to make way, are stacked as its arrivals are,
  and with them. No move is spent only to combine a stack.
- Doors that fewer low-reach households can use are given out first, and then smaller compartments.
  If a higher one of the same kind comes free, a parcel or a whole stack that was being sent to a
  low one goes there instead. One that's staying isn't moved for this.
- Low doors aren't kept empty. Another's parcel gets a low locker if no higher one takes it, even
  when a shelf has room, and it then costs a move to get that door back.
- A parcel loses its locker for a shelf only to one that outranks it, whose household may add lesser
  parcels to that locker. That holds even if a chilled or low-door parcel waits as a result, so milk
  can be left warm, and flagged, beside a fridge that the plan empties. A locker that's out of order
  or out of reach isn't one to lose.
- Only chilled goods are put in a fridge. Dry goods found there stay until the room is needed.
- A chilled arrival waits at the desk, flagged and listed as unplaced, if the fridge is full or its
  only space is above the resident's reach. It's never put in a warm locker.
- A stored parcel that's warm, out of reach or in a compartment that's out of order is moved at its
  rank, if room and moves allow. Otherwise it's flagged where it is. So an arrival that outranks it
  can take the last place, and a stack can be left half moved.
- If a compartment that's out of order can't be emptied, for want of room or of moves, rules 4 and 6
  come first. The parcel stays there, and each later run tries again.
- A fridge that's out of order is taken to be warm, even if only its door has failed. Chilled goods
  that can't go to another fridge stay in it, flagged, and the notice says that they're "not in a
  fridge that works".
- A parcel that leaves a compartment that's out of order competes for room as an arrival does. It
  takes a locker from a lesser one, and gives one up to a better one, even if it then has to stay.
- A parcel that leaves a door that's out of reach claims a locker in the same way. But it only gives
  up its new locker in a trade for the better parcel's shelf, so it isn't left out of reach for it.
- If room opens up after a waiting parcel's turn, the moves of lesser parcels are called off for it,
  unless that would put them back in a compartment that suits it, or leave a lesser parcel in a
  locker whose owner went to a shelf. The smallest go back first, which can leave no room for the
  one that's in the way. A move from the back room isn't called off.
- A parcel that would be left warm or out of reach moves in another's stead, if its leaving makes
  the room that the other was moved for. The other stays, and whatever was given its room may get
  the first one's instead. A better parcel is never left in need by this.
- A box is long-uncollected from `back_room_after_days` after it arrived, wherever it has been and
  whoever it's for. Moves go first to boxes that are in the way, the largest of those first, and
  then to the oldest. One at the desk goes to the back room without using a move. Being in a
  compartment that's out of order gets a box its move no sooner, so it can hold up the repair.
- Chilled goods are never long-uncollected. They keep their place in the fridge however old they
  are, and their household gets no reminder for them.
- The back room never fills up, and isn't an overflow for new parcels. Only chilled goods are
  brought back from it.
- A household gets one notice, listing all its parcels, if any is among the `arrivals`, changes
  place, is warm or out of reach, or is left in a compartment that's out of order. So it does if one
  stays at the desk, or is long-uncollected and stays where it is, unless that one's `told` is fewer
  than `remind_after_days` days ago. Urgent notices come first, and only warm goods make one urgent.
- Saving sets `told` for every parcel that a notice lists, and not just the one that caused it.
- A saved day keeps its values, but is laid out afresh, and spells out defaults that were left out,
  such as `max_moves`.
- If the file to be saved changes during a run, by an edit or another run, the save fails with exit
  3, though the plan has been printed. Saving over it would lose parcels and moves.
- Changes set the date, take away the collected parcels and then add the arrivals. So an arrival may
  have the id or the place of a parcel that's collected in the same changes, but can't itself be
  collected in them. One that a courier left somewhere takes a move to put elsewhere.
- Changes are refused for an earlier date, a collected id that's repeated or unknown, an unknown
  field, or a day that's unsound either before or after them.
- The whole day is refused for an unknown field, household or location, an id that's repeated in its
  list, an `arrived`, `told` or `on` after the day's date, a locker recorded with two households'
  parcels, or contents that couldn't fit. Ids have to match exactly, including their case, and can't
  begin or end with a space. A compartment that's out of order may have parcels recorded in it, and
  they're checked like any other's.
