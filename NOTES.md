# Notes

## Open questions about the spec
- **What counts as a move?** Taken to be carrying a parcel that already has a location to another
  one. Putting away a new arrival isn't a move, or the limit would leave lockers empty.
- **Where do chilled goods wait when the refrigerator is full?** At the desk, flagged and listed as
  unplaced, and not in a warm locker where they could be forgotten.
- **Cold or reach?** If the only cold space is above a resident's reach, reach wins: the parcel
  stays at the desk, flagged for immediate pickup.
- **How far does the protection of a low door go?** Those residents' parcels rank ahead of others'
  whatever their value, but low doors aren't kept empty. Another's parcel gets a low locker if no
  higher one takes it, even when a shelf has room, and it then costs a move to get that door back.
- **Does a locker's owner or a waiting parcel come first?** Sometimes a parcel could be let in only
  by a chain of moves that sends another to a shelf and gives its locker to a lesser one. That isn't
  done, even if the parcel that waits is chilled or needs a low door. So milk can be left warm, and
  flagged, beside a fridge that the plan empties. The alternative is to let those two needs win.
- **Is a good plan enough, or must it be the best?** A good one. A parcel can be left waiting when a
  longer chain of moves, or a trade among three compartments, would have let it in. A household's
  arrivals can also stay in two lockers when a large one comes free and nobody is waiting for it.
- **Is turning a parcel a move?** No. The plan may count on a parcel that stays being turned, and
  says so only by the WxDxH in its row.
- **Does it matter what's on top?** The spec gives no weights, so a stack has no order, and a
  printer may be listed after the laptop that it shares a locker with.
- **Do chilled goods ever overstay?** No. They keep their place in the fridge however old they are,
  and their household gets no reminder for them.
- **Can the back room fill up?** The spec gives it no size, so it has none. It takes only
  long-uncollected boxes, and is not an overflow for new ones.

## Rules that must always hold
1. Nobody opens a locker and finds another household's parcel.
2. What I'm told to put in a compartment fits in it, along with what's already there.
3. My chilled goods are somewhere cold, or I'm told to collect them now.
4. Every parcel has exactly one location or is listed as unplaced, and one that had a location
   never loses it.
5. My parcel is never put behind a door that I can't reach.
6. I'm never asked for more moves than I allowed, and only long-uncollected boxes go to the back
   room.
7. No parcel is left at the desk while a compartment could take it.
8. I get a plan for any day whose records are sound.
9. A parcel is flagged as warm or out of reach when it is, and only then.

## Other rules that a user would notice
- Parcels rank by chilling, then need of a low door, then value, then age, then the order listed.
- Parcels in a locker are never side by side, and those on a shelf or in a fridge are never piled.
- A parcel is offered its household's locker, an empty one, one that can be cleared, and then a
  shelf. Failing those, the parcels in its way are moved to compartments that have room, or would
  once stale boxes and lesser arrivals left. Failing that, it trades its own place, or a locker of
  its household's, for that of one parcel or of all that are in one compartment. The stack in that
  locker goes along with it.
- Doors that fewer low-reach households can use are given out first, and then smaller compartments.
  If a higher one of the same kind comes free, a parcel or a whole stack that was being sent to a
  low one goes there instead. One that's staying isn't moved for this.
- A parcel loses its locker for a shelf only to one that outranks it, whose household may add lesser
  parcels to that locker.
- Only chilled goods are put in a fridge. Dry goods found there stay until the room is needed.
- A stored parcel that's warm or out of reach is moved at its rank, if room and moves allow.
  Otherwise it's flagged where it is.
- If room opens up after a waiting parcel's turn, the moves of lesser parcels are called off for it,
  unless that would put them back in a compartment that suits it, or leave a lesser parcel in a
  locker whose owner went to a shelf.
- A box is long-uncollected from `back_room_after_days` after it arrived, wherever it has been and
  whoever it's for. Chilled goods never are. Moves go first to boxes that are in the way, the
  largest of those first, and then to the oldest. One at the desk goes to the back room without
  using a move.
- Only chilled goods are brought back from the back room.
- A household gets one notice, listing all its parcels, if any is new, moved, unplaced, warm, out of
  reach or long-uncollected. Urgent notices come first.
- The whole day is refused for an unknown field, household or location, an id that's repeated in its
  list, an arrival after the day's date, a locker recorded with two households' parcels, or contents
  that couldn't fit. Ids have to match exactly, including their case, and can't begin or end with a
  space.
