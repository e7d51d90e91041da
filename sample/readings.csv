2027-01-07T22:00:00Z,tolerance,0.5
2027-01-07T21:59:55Z,60.0
2027-01-07T21:59:56Z,60.9
2027-01-07T21:59:57Z,60.2
2027-01-07T21:59:58Z,88.1
2027-01-07T21:59:59Z,61.0
2027-01-07T22:00:00Z,60.4
2027-01-07T22:00:01Z,60.7
2027-01-07T22:00:02Z,60.1
