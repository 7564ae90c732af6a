time,heading
2027-01-07T03:00:00Z,270
2027-01-07T04:00:00Z,320.1
2027-01-07T05:00:00Z,15.6
2027-01-07T06:00:00Z,80
2027-01-07T07:00:00Z,120.2
