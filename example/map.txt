# The Wend valley. Heights are on the scale of the gauge that each road names.
gauge Abbey Weir, stale after 40 min, assume 0.20 m/h
gauge Holm Bridge, stale after 40 min, assume 0.15 m/h
gauge Sallow Brook, stale after 30 min, assume 0.30 m/h

shelter High School, holds 600
shelter Beacon Hall, holds 300

village Ashby, 240 people
village Eel Marsh, 45 people, gathers in 10 min
# Fenwick has a care home.
village Fenwick, 130 people, gathers in 60 min
village Kettle End, 30 people, gathers in 10 min
village Nether Holm, 85 people, gathers in 20 min
village Sallow, 60 people
village Thornhill, 150 people, gathers in 30 min
junction Gibbet Cross

road Mill Lane, from Ashby, to Gibbet Cross, 9 min, under at 2.60 m, on Abbey Weir, delay 20 min
road Abbey Ford, from Ashby, to High School, 7 min, under at 2.10 m, on Abbey Weir, delay 0 min
road The Causeway, from Eel Marsh, to Fenwick, 12 min, under at 2.20 m, on Abbey Weir, delay 35 min
road Drove Road, from Eel Marsh, to Nether Holm, 18 min, under at 1.40 m, on Holm Bridge, delay 10 min
road Fen Bank, from Fenwick, to Gibbet Cross, 14 min, under at 2.90 m, on Abbey Weir, delay 45 min
road Holm Bridge, from Nether Holm, to Thornhill, 11 min, under at 2.00 m, on Holm Bridge, delay 0 min
road Brook Street, from Sallow, to Kettle End, 6 min, under at 1.30 m, on Sallow Brook, delay 15 min
road Osier Track, from Sallow, to Ashby, 21 min, under at 2.30 m, on Abbey Weir, delay 10 min
road Quarry Road, from Kettle End, to Beacon Hall, 16 min
road School Hill, from Gibbet Cross, to High School, 8 min
road Ridgeway, from Thornhill, to Beacon Hall, 19 min
road Top Road, from Thornhill, to Gibbet Cross, 24 min
