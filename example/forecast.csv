hour,wind
2027-01-07T08:00:00Z,11.2
2027-01-07T09:00:00Z,4.5
2027-01-07T10:00:00Z,7.8
2027-01-07T11:00:00Z,3.9
