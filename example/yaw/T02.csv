time,heading
2027-01-07T03:00:00Z,180
2027-01-07T04:00:00Z,150.3
2027-01-07T05:00:00Z,122
2027-01-07T06:00:00Z,160.8
2027-01-07T07:00:00Z,140
