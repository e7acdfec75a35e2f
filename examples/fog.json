{
  "capacity": {"start": "2027-01-07 08:00", "per_hour": [6, 12]},
  "flights": [
    {"id": "AA1", "airline": "AA", "scheduled": "2027-01-07 08:00"},
    {"id": "UA1", "airline": "UA", "scheduled": "2027-01-07 08:05"},
    {"id": "DL1", "airline": "DL", "scheduled": "2027-01-07 08:10", "earliest": "2027-01-07 08:35"},
    {"id": "DL2", "airline": "DL", "scheduled": "2027-01-07 08:10"},
    {"id": "BA1", "airline": "BA", "scheduled": "2027-01-07 08:20", "airborne": true},
    {"id": "DL3", "airline": "DL", "scheduled": "2027-01-07 08:25"},
    {"id": "UA2", "airline": "UA", "scheduled": "2027-01-07 08:30"},
    {"id": "AA2", "airline": "AA", "scheduled": "2027-01-07 08:35"},
    {"id": "AA3", "airline": "AA", "scheduled": "2027-01-07 08:40"}
  ],
  "swaps": [["AA2", "AA3"]],
  "cancellations": ["UA1"]
}
