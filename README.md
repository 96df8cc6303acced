# Last Dry Road Board

A full-screen flood board. It turns river reports into estimated road closures, and counts down to
each village's last usable way out, with the most urgent at the top.

    stet build
    tmp/main example/map.txt example/reports.txt tmp/drill --at "2027-01-07 14:00"

The arguments are the map, the file in which reports arrive, and a folder where the board keeps its
marks. Use a new folder for each flood or drill. `--at` runs a drill from that time, so leave it out
in a real flood.

```
 LAST DRY ROAD   1 cut off · 6 to leave · 0 cleared    DRILL  Thu 7 Jan 14:00:01
 STALE: Sallow Brook (45 min old)
╭ Villages ────────────────────────────────────────────────────────────────────╮
│Village          Time left       Leave by  Last dry road    Shelter           │
│Kettle End         CUT OFF STALE                                              │
│Sallow             0:03:58       14:03     Osier Track      High School       │
│Eel Marsh          0:14:20       14:24     The Causeway     High School       │
```

| Key | What it does |
|-|-|
| Up, Down, Home, End, Page Up, Page Down | Move in a list. Tab goes to the other list |
| `v` | Villages, with the selected one's route below. `b` books it, `c` clears it, and `u` undoes both |
| `r` | Roads, with their projected water. `l` marks one lost, and `u` unmarks it |
| `s` | Shelters, with their limits and people. `l` marks one lost, and `u` unmarks it |
| `g`, `w` | Gauges, and warnings such as report lines that can't be used |
| `q` | Quit |

Only the keys that move in the village list scroll it. When the order changes, the selection follows
its village, even out of sight, and the route below still names it. The next Up, Down, Page Up or
Page Down then only selects the first village in sight. While you've scrolled past the most urgent
village that isn't cleared, a line above the list gives its name, its time left and any STALE mark.

## Time to gather
A village's deadline is the time by which it must start gathering: its latest departure, less its
gathering time. Time left counts down to the deadline, and the list goes by it. "Leave by" gives the
departure, and the line above the route gives both if they differ. An open village stays open.

Once the deadline has passed, LATE replaces the countdown for as long as the departure is still to
come. The village keeps its route, but can only use it if it has begun to gather, or is quicker than
the map says. Gathering times change no route, and no choice of shelter. REBOOK, NO ROOM and `b` go
by departures alone, so `b` can make a village LATE, by moving it to a shelter that it has to leave
sooner for.

## Shelters and bookings
A shelter has room for a village if it isn't lost, and holds all of that village's people besides
the other villages' bookings. A booked village gets the latest departure for its own shelter. An
unbooked one gets the latest for any shelter with room, and counts as heading there until it's
cleared or that departure passes. Only bookings take up room. A route may pass through any shelter, even
a lost one.

With no such departure left, the first of these that applies replaces the countdown:

| Word | The village can still reach | The route shown |
|-|-|-|
| REBOOK | a shelter with room | the latest to such a shelter |
| NO ROOM | a shelter that isn't lost | the latest to such a shelter |
| CUT OFF | neither | none |

The Shelter column is where the route ends. Once any village is booked, a Booked column says where.

- `b` books the selected village into the shelter shown, if that has room. If it's booked there
  already, `b` moves it to the next shelter on the map that has room and that it can still reach,
  wrapping round. When `b` changes nothing, the board says why.
- `c` always clears, and books a village into the shelter that it was heading for, if any. If it
  really went elsewhere, `b` then steps through the shelters with room, reachable or not.

There's a warning while those booked and heading for a shelter exceed its limit, and while a lost
shelter has any village booked. A lowered limit cancels no booking. A village whose shelter has left
the map counts as unbooked until the shelter returns.

## The map
Each line is one thing, in any order, and `#` begins a comment line. Roads run both ways.

    gauge Abbey Weir, stale after 40 min, assume 0.20 m/h
    shelter High School, holds 600
    village Ashby, 240 people
    village Fenwick, 130 people, gathers in 60 min
    village Kettle End, gathers in 10 min
    junction Gibbet Cross
    road School Hill, from Gibbet Cross, to High School, 8 min
    road Mill Lane, from Ashby, to Gibbet Cross, 9 min, under at 2.60 m, on Abbey Weir, delay 20 min

Mill Lane goes under 20 minutes after Abbey Weir reads 2.60 m, and School Hill never floods. A road
upstream of its gauge can have a negative delay.

People and limits are whole numbers from 0 to 1000000, written without commas. A village with no
number counts as 0, and a shelter with none has no limit. A gathering time comes last on a village's
line, in whole minutes from 0 to 1000000. A village with none takes 0.

## The reports
Add lines to the file while the board runs. Times are local, unless they have an offset.

    2027-01-07 14:00, Abbey Weir, 2.19
    2027-01-07 14:05, Mill Lane, closed
    2027-01-07 14:10, Fen Bank, Closed - tree down
    2027-01-07 14:12, High School, closed - power cut
    2027-01-07 14:15, Ridgeway, closed, Osier Track, closed

A line is a closure if its third field begins with the word "closed", in any capitals, and no letter
comes straight after that word. The rest of the line is a remark. It closes the road or
the shelter that it names, or both if they share the name. No other word does: a line that says
`shut`, `closedown` or `not closed` is skipped, with a warning. So is one whose second field names
no road or shelter.

A whole field of the remark that names a road or a shelter closes it too, if the next field begins
with "closed" in the same way. That holds even if the line has run together. Anything else in a remark
is ignored, including a mistyped name. A comment or a skipped line closes nothing.

A no-break space (U+00A0), as in a pasted line, counts as an ordinary one anywhere in a report line.
A name matches the map's whichever of the two kinds of space either has.

End every line with a newline, or the next report runs on to it and may be lost. The board warns
that two lines seem to have run together if a line holds a date and time, a comma, the name of a
road, shelter or gauge, and another comma, with anything but `#` and spaces before that date. A
closure or a comment that only lacks its newline gets no warning. Nor does a report that runs on to
a bare `#`, or that runs on to a remark or a comment and has no date, or a mistyped time or name.

A reading that's dated ahead counts when its time comes. So a gauge whose clock is fast makes
countdowns too long, and its clock must be put right when the "dated ahead" warning shows.

In the hour of a clock change, a local time is in doubt, and the board goes by the order of the
lines. An offset, as in `2027-10-31 01:30+01:00`, isn't needed, but it removes the doubt.

If the file stops answering, as on a share that hangs, the board carries on from the reports that it
has, and warns after five seconds. It waits for that one read, so if it never comes back, restart
the board. Starting up does wait for the file.

## The saved marks
The board keeps its marks in board.json, in the folder. It looks at that file every second, and on the
way out, and saves them again if it has gone or been changed. So stop the board before you put another
copy there.

If a save fails, as when the folder has gone, the board warns that "Marks aren't being saved", and
keeps trying until one works. Quitting before then is a failure, with a message. Saving and quitting
wait for the folder, so keep it on a local disk.

## The forecast
The water at a road is its gauge's level one delay earlier. Past the newest reading, the steepest
recent rise carries on, and a fall is never counted on. A low road isn't used until its gauge has a
reading. These are estimates, with no safety margin added.

A recent rise is one to the newest reading, from any of these:
- the reading before it
- any reading within the gauge's `stale after` of it
- the latest reading that's well before it, which means at least 10 minutes older, or half of
  `stale after` if that's less

The river also rises at least at the map's `assume` rate if the gauge is stale, if no reading is well
before the newest, or if the latest such reading is more than `stale after` older than the newest.

A false low reading counts like any other, and can make every village "open". So while any of a
gauge's last five readings taken by now is 1 m or more below the one before it in time, that gauge's
first warning gives the latest such fall: "G fell from 2.00 m to 0.29 m at 14:05. Check both
readings." A smaller fall gets no warning, and nor does a gauge's first reading, however low.

A stale reading never gives time back, even when it's corrected. So a road can close earlier than it
would on a board that was started now in a new folder. Until that later closing has passed, the
road's gauge has the warning "earlier closings are kept until it has a fresh reading", unless the
road is lost or reported closed, or the gauge is already warned of because its roads aren't used.

## What's proved
These hold for any map, readings and time, but don't rule out a crash. They're about what the board
works out. Showing that on the screen, and which key does what, is only tested. src/river.stet has
the forecast as the proofs state it.

**Closings**
- The forecast's rise is the one that's described above, rounded up to a millimetre an hour.
- Unless its `assume` rate is 0, a river is only taken to be level if it was already as high well
  before its newest reading.
- Under that forecast, a low road is dry at every second from now to its closing. It's under water a
  second later, unless an earlier closing has been kept for want of fresh news. A low road with no
  reading isn't used.
- New reports and the passing of time make a road's closing later in only two ways:
  - Fresh news: its gauge isn't stale, and a fresh reading among that gauge's last five has been
    added, corrected or removed.
  - Readings that had left the file are back. A higher reading with the same time counts too, even
    if it's stale. This makes the closing no later than it was before they left.
- If neither happens to any road, no report and no passing of time makes a countdown end later. One
  that runs out may give way to LATE, or to REBOOK or NO ROOM with a later departure for another
  shelter.
- The board finds exactly the gauges whose earlier closings are kept, as described above. Warning of
  them, and that a new folder would give the later closing, is only tested.

**Routes**
- A village is CUT OFF only if no route at all can still reach a shelter that isn't lost, given the
  closings and the marks. Every other village is given a route, which ends at such a shelter. Each low
  road on it is dry under the forecast until it's fully crossed, for any departure from now to the
  village's latest.
- The deadline is exactly the latest departure less the gathering time. So a village that's still
  to leave gets across dry, under the forecast, if it starts gathering by its deadline and takes no
  longer than the map says.
- While a village that isn't cleared can still leave for a shelter that it may use, its Time left is
  "open" if the route never closes, the time to its deadline, or LATE once that has passed.
- The route of a countdown or a LATE ends at the village's own shelter, or at one with room if it's
  unbooked. A REBOOK's ends at another with room. A village has REBOOK or NO ROOM only if no route
  would give it a countdown or LATE, and NO ROOM only if none reaches a shelter with room.
- The departure is the latest there is: no route to a shelter that the village may use can leave
  later. For REBOOK that means any shelter with room, and for NO ROOM any that isn't lost.
- A road that's marked lost or reported closed is on no route. No forecast reopens a road or a
  shelter that's marked so.
- Every village is listed, and the cleared ones come last. The rest are in groups, each in order of
  deadline, and LATE and "open" go with the countdowns. The order of the groups is only tested:
  CUT OFF, then REBOOK and NO ROOM together, then the countdowns.

**Bookings**
- A key books a village only into a shelter that isn't lost, and whose bookings are then within its
  limit.
- No report and no passing of time changes a booking, and nor does marking a road or a shelter.
  Booking, clearing or unmarking a village changes no other village's.

**Closures**
- Once the reports file has been read, a road or a shelter is reported closed exactly when a line
  there is a closure of it, by its second field or in its remark. One that has run on to a comment or
  a skipped line doesn't count.
- Whenever a read of the file ends, the board's next update has the file's closures, or else a
  warning. It's only tested that reads and updates come every quarter of a second, that a change
  brings an update at once, and that a read which works gets no warning.
- The code that draws the screen and takes the keys reads no file, except to save. That a read which
  hangs holds nothing up, and is warned of after five seconds, is only tested.

**STALE**
- A gauge is marked STALE, and listed for the banner, exactly when it has reported but not within
  its limit. A road is marked exactly when its gauge is.
- A village that isn't cleared is marked exactly when its route has such a road. So if it has no
  mark, every low road on its route has a fresh reading. A village that's CUT OFF goes by the last
  route that it could have taken, if any.

**Restarts**
- What's written to the folder reads back as the board's marks, bookings and closings, and the board
  starts from what that file says. If a save fails while the board runs, it gets a warning to show.
- The board only quits without a failure if it has just saved, or has nothing new to save and has just
  seen that the file is unchanged. The rules below need the file to stay so until the restart.
- On the same map, a restart restores exactly the saved marks and bookings, and adds any new
  closures. On an edited map, each mark goes to whatever has its name, or else is kept. A village is
  booked only as a saved booking says, and a booking whose names aren't both there is kept.
- A restart makes a road's closing later only in the two ways under Closings, as long as the road
  keeps its name, gauge, height and delay. On the same map, if neither happens to any road, a restart
  makes no countdown end later.
- It's only tested that a change is saved within a quarter of a second, and then outlasts a kill or
  a power cut. So is reading the file back, and saving again when it changes under a running board.

## What's only tested
- Reading the map's numbers and the readings' times and heights from their text, and dating a
  reading at a clock change. The proofs begin with those values. They also take the library's word
  for which names are the same, and for what's a letter.
- That a no-break space counts as an ordinary one in a report's time, height or name.
- The warnings that two lines have run together, and that a gauge has fallen by 1 m or more.
- That a reports file which is caught half written leaves no trace, once its readings are all back.
  But if the half has a gauge's last five readings and lacks an earlier one, a closing that this brings
  forward is kept until the next fresh reading.
- Which shelter `b` picks, and that it books whenever it should. Also how ties go, the count of people
  heading for a shelter, and the shelters' warnings. src/booking_model.tests compares the screen with
  a plain model of bookings and gathering times, on drawn maps.
- That gathering times change no route, and that a map with none gives the same routes and order
  as before there were any. Also the colours, and the line above the route.
- The keys, the wording of times and the screen, with its naming of the most urgent village. Of the
  scrolling, only the arithmetic that keeps a moved selection among the rows in sight is proved.
  src/model.tests compares the screen with a plain model, through reports, corrections, half-written
  files, keys and restarts.
- Speed. test/run.py runs the built program on 5,000 villages and 500,000 readings, on 5,000
  villages and 50 shelters, and with a named pipe in place of the reports file. It prints how long
  each key and report takes to show, but fails only after 30 seconds.

A saved file's form and ranges are checked when it's read, and a damaged one stops the board.
