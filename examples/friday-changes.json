{
  "date": "2027-01-08",
  "collected": ["medicine", "kettle", "laptop", "printer", "steaks", "meal-kit"],
  "arrivals": [
    {"id": "toaster", "household": "3C", "size": "30x20x18", "location": "L2"},
    {"id": "cheese", "household": "1A", "size": "20x15x10", "chilled": true}
  ]
}
