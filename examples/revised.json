{
  "capacity": {"start": "2027-01-07 08:00", "per_hour": [3]},
  "flights": [
    {"id": "A1", "airline": "A", "scheduled": "2027-01-07 08:00"},
    {"id": "B1", "airline": "B", "scheduled": "2027-01-07 08:00"},
    {"id": "A2", "airline": "A", "scheduled": "2027-01-07 08:00"},
    {"id": "B2", "airline": "B", "scheduled": "2027-01-07 08:00"},
    {"id": "A3", "airline": "A", "scheduled": "2027-01-07 08:00"},
    {"id": "B3", "airline": "B", "scheduled": "2027-01-07 08:00"},
    {"id": "A4", "airline": "A", "scheduled": "2027-01-07 08:00"}
  ],
  "revisions": [
    {"at": "2027-01-07 08:30", "per_hour": [6, 12],
     "updates": [{"id": "A2", "earliest": "2027-01-07 09:30"}],
     "takeoffs": ["B3"], "swaps": [["A3", "A4"]], "cancellations": ["B2"]},
    {"at": "2027-01-07 08:45"}
  ]
}
