time,lat,lon
2027-01-07T09:00:00Z,45.00000,-93.00150
2027-01-07T09:00:05Z,45.00000,-93.00060
2027-01-07T09:00:10Z,45.00000,-93.00000
2027-01-07T09:00:15Z,45.00003,-93.00004
2027-01-07T09:00:20Z,44.99998,-92.99997
2027-01-07T09:00:25Z,45.00900,-93.00400
2027-01-07T09:00:30Z,45.00002,-93.00001
2027-01-07T09:00:35Z,45.00025,-93.00000
2027-01-07T09:00:40Z,45.00050,-93.00000
2027-01-07T09:00:45Z,45.00025,-93.00000
2027-01-07T09:00:50Z,45.00000,-93.00000
2027-01-07T09:00:55Z,45.00000,-92.99930
