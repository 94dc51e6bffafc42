{
  "date": "2027-01-07",
  "max_moves": 3,
  "back_room_after_days": 7,
  "compartments": [
    {"id": "L1", "kind": "locker", "size": "40x45x30", "door_height": 170},
    {"id": "L2", "kind": "locker", "size": "40x45x60", "door_height": 140},
    {"id": "L3", "kind": "locker", "size": "40x45x30", "door_height": 90},
    {"id": "Fridge", "kind": "fridge", "size": "50x40x30", "door_height": 100},
    {"id": "Shelf", "kind": "shelf", "size": "60x40x40", "door_height": 150}
  ],
  "households": [{"id": "1A", "reach": 120}, {"id": "2B"}, {"id": "3C"}, {"id": "4D"}, {"id": "5E"}],
  "parcels": [
    {"id": "boots", "household": "4D", "size": "35x25x15", "arrived": "2026-12-22", "location": "L1"},
    {"id": "books", "household": "2B", "size": "30x22x12", "arrived": "2027-01-05", "location": "L3"},
    {"id": "lamp", "household": "5E", "size": "40x38x38", "arrived": "2027-01-06", "location": "Shelf"},
    {"id": "medicine", "household": "1A", "size": "15x10x8", "arrived": "2027-01-07", "chilled": true},
    {"id": "kettle", "household": "1A", "size": "28x26x24", "arrived": "2027-01-07", "value": 35},
    {"id": "laptop", "household": "3C", "size": "42x32x8", "arrived": "2027-01-07", "value": 1200},
    {"id": "printer", "household": "3C", "size": "44x40x35", "arrived": "2027-01-07", "value": 180},
    {"id": "steaks", "household": "5E", "size": "35x30x25", "arrived": "2027-01-07", "value": 90,
     "chilled": true},
    {"id": "meal-kit", "household": "2B", "size": "40x30x25", "arrived": "2027-01-07", "value": 60,
     "chilled": true, "upright": true},
    {"id": "skis", "household": "4D", "size": "180x20x12", "arrived": "2027-01-07", "value": 400}
  ]
}
