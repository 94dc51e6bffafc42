# Notes

## Rules that must always hold
1. Nobody opens a locker and finds another household's parcel.
2. What I'm told to put in a compartment fits in it, along with what's already there.
3. My chilled goods are somewhere cold, or I'm told to collect them now.
4. Until it's collected, every parcel has exactly one location or is listed as unplaced, and one
   that had a location never loses it.
5. My parcel is never sent to a door that I can't reach, or to a compartment that's out of order.
6. No run takes the date's total of moves past my limit, and only long-uncollected boxes go to the
   back room.
7. No parcel is left at the desk while a compartment that's in order could take it.
8. I get a plan for any day whose records are sound.
9. A parcel is flagged as warm or out of reach when it is, and only then.
10. Every parcel that wasn't collected is saved exactly once, where the printed plan puts it. A
    saved day is always accepted when it's read back, even one that an earlier version saved.
11. A household is always told of a parcel that arrives, changes place, is warm, is out of reach or
    is left in a compartment that's out of order.
12. A day is saved only once its whole plan has been printed. Whatever goes wrong, the file is left
    as it was or wholly new.
13. A run that succeeds has used every file of changes that I gave it.

## Other rules that a user would notice

### Who gets which place
- A parcel is offered its household's locker, an empty one, one that can be cleared, and then a
  shelf. Failing those, the parcels in its way are moved to compartments that have room, or would
  once long-uncollected boxes and lesser arrivals left. Failing that, it trades its own place, or a
  locker of its household's along with the stack in it, for that of one parcel or of all that are in
  one compartment. A longer chain of moves, or a trade among three compartments, isn't tried.
- Doors that fewer low-reach households can use are given out first, and then smaller compartments.
  If a higher one of the same kind comes free, a parcel or a whole stack that was being sent to a
  low one goes there instead. One that's staying isn't moved for this.
- Low doors aren't kept empty. Another's parcel gets a low locker if no higher one takes it, even
  when a shelf has room, and it then costs a move to get that door back.
- A household that wins a locker from a parcel which it outranks may add lesser parcels to it. But
  no parcel is put out of its locker for a lesser one, even if a chilled or low-door parcel waits as
  a result. So milk can be left warm, and flagged, beside a fridge that the plan empties.
- Only chilled goods are put in a fridge. Dry goods found there stay until the room is needed. A
  chilled arrival waits at the desk if the fridge is full, or its only space is out of reach.

### Stacks
- Parcels in a locker are never side by side, and those on a shelf or in a fridge are never piled.
  A stack has no order, so a printer may be listed after the laptop that it shares a locker with.
- A household's parcels that have to move, even just to make way, are stacked as its arrivals are,
  and with them. No move is spent only to combine a stack. They can be sent to two lockers when a
  locker comes free after their turn and nobody is waiting for it.

### Moves
- Putting away a parcel from the desk isn't a move. Nor is turning one that stays, which the plan
  shows only by its WxDxH. An arrival that a courier left somewhere takes a move to put elsewhere.
- A stored parcel that's warm, out of reach or in a compartment that's out of order has to leave,
  and is moved at its rank. If there's no room or no move for it, it's flagged where it is, and each
  later run tries again. So a better arrival can take the last place, and a stack can be left half
  moved. One from a compartment that's out of order or out of reach also claims a locker from a
  lesser parcel, as an arrival does. From the first, it gives its new place up to a better parcel
  even if it then has to stay. From the second, it only trades its locker for that parcel's shelf.
- A fridge that's out of order is taken to be warm, even if only its door has failed. The notice for
  goods that stay in it says that they're "not in a fridge that works".
- If room opens up after a waiting parcel's turn, the moves of lesser parcels are called off for it,
  unless that would put them back in a compartment that suits it, or leave a lesser parcel in a
  locker whose owner went to a shelf. The smallest go back first, which can leave no room for the
  one that's in the way. A move from the back room isn't called off.
- A parcel that would be left warm or out of reach moves in another's stead, if its leaving makes
  the room that the other was moved for. The other stays, and whatever was given its room may get
  the first one's instead. A better parcel is never left in need by this.

### The back room
- A box's wait is counted from when it arrived, wherever it has been and whoever it's for. Moves go
  first to long-uncollected boxes that are in the way, the largest of those first, and then to the
  oldest. So one that's in a compartment that's out of order can hold up the repair. One at the desk
  goes to the back room without using a move.
- Chilled goods keep their place in the fridge however old they are, and their household gets no
  reminder for them.
- The back room never fills up, and isn't an overflow for new parcels. Only chilled goods are
  brought back from it.

### Notices and files
- A household gets at most one notice in a run. Urgent notices come first.
- A saved day keeps its values, but is laid out afresh, and spells out defaults that were left out,
  such as `max_moves`.
- Changes set the date, take away the collected parcels and then add the arrivals. So an arrival may
  have the id or the place of a parcel that's collected in the same changes, but can't itself be
  collected in them.
- An unknown field is refused, in a day or in changes. Ids have to match exactly, including their
  case, and can't begin or end with a space.
