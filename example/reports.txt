# A drill that begins at 14:00. Sallow Brook's gauge has gone quiet.
2027-01-07 12:45, Sallow Brook, 0.71
2027-01-07 13:00, Abbey Weir, 1.84
2027-01-07 13:00, Holm Bridge, 1.18
2027-01-07 13:00, Sallow Brook, 0.75
2027-01-07 13:15, Abbey Weir, 1.90
2027-01-07 13:15, Holm Bridge, 1.21
2027-01-07 13:15, Sallow Brook, 0.80
2027-01-07 13:30, Abbey Weir, 1.98
2027-01-07 13:30, Holm Bridge, 1.26
2027-01-07 13:45, Abbey Weir, 2.08
2027-01-07 13:45, Holm Bridge, 1.32
2027-01-07 13:52, Quarry Road, closed, landslip by the old kilns
2027-01-07 14:00, Abbey Weir, 2.19
2027-01-07 14:00, Holm Bridge, 1.39
2027-01-07 14:15, Abbey Weir, 2.33
2027-01-07 14:15, Holm Bridge, 1.48
