box,lat,lon
Oak 10,44.99990,-93.00100
Oak 12,44.99995,-93.00000
Oak 14,44.99995,-92.99990
Elm 1,45.00300,-93.00000
