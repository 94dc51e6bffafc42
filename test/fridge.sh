#!/bin/sh
# Plans a day with the built program, $PROGRAM, on which parcels that are out of reach have very many
# ways to move in another's stead. A high fridge is full of envelopes, half of them for residents
# who can't reach it, and 50 chilled ones arrive. There are 50 moves, and 400 empty low lockers.
set -eu

awk '
  function item(i) { return i == 0 ? "" : "," }
  BEGIN {
    print "{\"date\": \"2027-01-07\", \"max_moves\": 50, \"compartments\": ["
    print "{\"id\": \"F\", \"kind\": \"fridge\", \"size\": \"200x30x30\", \"door_height\": 150}"
    for (i = 0; i < 400; i++) {
      printf ",{\"id\": \"L%d\", \"kind\": \"locker\", \"size\": \"30x30x2\", \"door_height\": 90}\n", i
    }
    print "], \"households\": ["
    for (i = 0; i < 250; i++) {
      printf "%s{\"id\": \"H%d\"%s}\n", item(i), i, i < 100 ? ", \"reach\": 110" : ""
    }
    print "], \"parcels\": ["
    for (i = 0; i < 250; i++) {
      printf "%s{\"id\": \"P%d\", \"household\": \"H%d\", \"size\": \"30x30x1\",", item(i), i, i
      printf " \"arrived\": \"2027-01-07\", %s}\n",
        i < 200 ? "\"location\": \"F\"" : "\"chilled\": true"
    }
    print "]}"
  }' > day.json

"$PROGRAM" day.json > out
head -1 out

# Every move goes to a parcel that was out of reach.
grep -qF '50 to move (limit 50), 50 to put away, 0 unplaced' out
[ "$(grep -c 'OUT OF REACH' out)" -eq 50 ]
