time,heading
2027-01-07T03:00:00Z,0
2027-01-07T04:00:00Z,110.5
2027-01-07T05:00:00Z,235.2
2027-01-07T06:00:00Z,340
2027-01-07T07:00:00Z,85.7
