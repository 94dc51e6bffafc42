#!/bin/sh
# Plans a tower's worst day with the built program, $PROGRAM: a full room, and far more arrivals than
# fit. SCALE sets the number of compartments. There are twice as many households, and four times as
# many parcels.
set -eu
scale=${SCALE:-250}
moves=${MOVES:-100}

awk -v scale="$scale" -v moves="$moves" '
  function below(n) { seed = seed * 16807 % 2147483647; return seed % n }
  function item(i) { return i == 0 ? "" : "," }
  BEGIN {
    seed = 1
    printf "{\"date\": \"2027-01-20\", \"max_moves\": %d, \"compartments\": [\n", moves
    for (i = 0; i < scale; i++) {
      kind = i % 20 == 0 ? "fridge" : i % 10 == 1 ? "shelf" : "locker"
      size = kind == "locker" ? "45x50x" (30 + 15 * below(3)) : "90x45x40"
      printf "%s{\"id\": \"C%d\", \"kind\": \"%s\", \"size\": \"%s\", \"door_height\": %d}\n",
        item(i), i, kind, size, 60 + below(120)
    }
    print "], \"households\": ["
    for (i = 0; i < 2 * scale; i++) {
      printf "%s{\"id\": \"H%d\"%s}\n", item(i), i, i % 25 == 0 ? ", \"reach\": 110" : ""
    }
    print "], \"parcels\": ["
    for (i = 0; i < 4 * scale; i++) {
      is_stored = i < scale && i % 4 != 0
      printf "%s{\"id\": \"P%d\", \"household\": \"H%d\", \"size\": \"%dx%dx%d\", \"value\": %d,",
        item(i), i, below(2 * scale), 10 + below(35), 10 + below(30), 2 + below(28), below(500)
      printf " \"chilled\": %s, \"arrived\": \"2027-01-%02d\"%s}\n",
        below(12) == 0 ? "true" : "false", is_stored ? 19 - below(8) : 20,
        is_stored ? ", \"location\": \"C" i "\"" : ""
    }
    print "]}"
  }' > day.json

"$PROGRAM" day.json --save room.json > out
head -1 out

# Every parcel is in the placement list exactly once, and the moves are within the limit.
sed '/^PICKUP NOTICES/,$d' out | awk '/^  P[0-9]/ { print $1 }' > listed
[ "$(wc -l < listed)" -eq $((4 * scale)) ]
[ "$(sort -u listed | wc -l)" -eq $((4 * scale)) ]
[ "$(grep -c -- ' -> ' out)" -le "$moves" ]
grep -q '^UNPLACED' out

# The day is carried on to an afternoon run, which has only what's left of the date's moves.
first_moves=$(grep -c -- ' -> ' out)
cat > changes.json <<'END'
{"date": "2027-01-20", "collected": ["P1", "P2"],
 "arrivals": [{"id": "P9x", "household": "H1", "size": "9x9x9"}]}
END
"$PROGRAM" room.json --changes changes.json --save room.json > out
head -1 out
grep -qF "(limit $moves, $first_moves made earlier)" out
[ $((first_moves + $(grep -c -- ' -> ' out || true))) -le "$moves" ]
[ "$(grep -c '"id": "P' room.json)" -eq $((4 * scale - 1)) ]

# The first day again, with every compartment whose number ends in 0 or 7 out of order. That takes
# in all the fridges.
sed 's/"id": "C[0-9]*[07]", "kind"/"out_of_order": true, &/' day.json > broken.json
"$PROGRAM" broken.json > out
head -1 out
grep -q -- '7 -> C.* is out of order$' out
[ "$(grep -c -- ' -> ' out)" -le "$moves" ]
[ "$(grep -c -- '-> C[0-9]*[07] ' out)" -eq 0 ]
[ "$(sed -n '/^PUT AWAY/,/^$/p' out | grep -c ' C[0-9]*[07] ')" -eq 0 ]
[ "$(grep -c 'is out of order$' out)" -eq "$(grep -c '"location": "C[0-9]*[07]"' day.json)" ]
[ "$(grep -c 'NOT COLD' out)" -eq "$(grep -c '"chilled": true' day.json)" ]
