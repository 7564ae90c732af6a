time,heading
2027-01-07T03:00:00Z,90
2027-01-07T04:00:00Z,45.5
2027-01-07T05:00:00Z,350
2027-01-07T06:00:00Z,300.4
2027-01-07T07:00:00Z,330
