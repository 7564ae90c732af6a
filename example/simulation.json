{
  "winds": [{"start": "2027-01-07T09:35:00Z", "end": "2027-01-07T10:30:00Z", "speed": 8.5}],
  "faults": [{"start": "2027-01-07T09:05:00Z", "end": "2027-01-07T09:30:00Z", "turbine": "T02"}]
}
