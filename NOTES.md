# Notes

## Open questions about the spec
- **What counts as a move?** Taken to be carrying a parcel that already has a location to another
  one. Putting away a new arrival isn't a move, or the limit would leave lockers empty.
- **Where do chilled goods wait when the refrigerator is full?** At the desk, flagged and listed as
  unplaced, and not in a warm locker where they could be forgotten.
- **Cold or reach?** If the only cold space is above a resident's reach, reach wins: the parcel
  stays at the desk, flagged for immediate pickup.
- **How far does the protection of a low door go?** Those residents' parcels rank ahead of others'
  whatever their value, but low doors aren't kept empty while another parcel has nowhere to go.
- **Can the back room fill up?** The spec gives it no size, so it has none. It takes only
  long-uncollected boxes, and is not an overflow for new ones.

## Rules that must always hold
1. Nobody opens a locker and finds another household's parcel.
2. What I'm told to put in a compartment fits in it, along with what's already there.
3. My chilled goods are somewhere cold, or I'm told to collect them now.
4. Every parcel has exactly one location or is listed as unplaced, and one that had a location
   never loses it.
5. My parcel is never put behind a door that I can't reach.
6. I'm never asked for more moves than I allowed, and only long-uncollected boxes go to the back
   room.
7. No parcel is left at the desk while a compartment could take it.
