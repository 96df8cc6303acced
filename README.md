# Last Dry Road Board

This is a full-screen board for volunteers who are getting villages out ahead of a flood. You give it
a map, and add river readings to a file as they come in. It estimates when each low road will go
under, and counts down to each village's last way out to a shelter. The most urgent village is at the
top.

Its times are estimates, so read [Limits](#limits) before you rely on them.

## Run a drill
Run these in the project's folder, on a terminal of at least 80 columns by 24 rows:

    stet build
    tmp/main example/map.txt example/reports.txt tmp/drill --at "2027-01-07 14:00"

The arguments are the map, the reports file, and a folder where the board saves what you mark. It
makes that folder if it has to. `--at` makes this a drill, whose clock starts at that time. The top of
the screen looks like this:

```
 LAST DRY ROAD   1 cut off · 6 to leave · 0 cleared    DRILL  Thu 7 Jan 14:00:00
 STALE: Sallow Brook (45 min old)
╭ Villages ────────────────────────────────────────────────────────────────────╮
│Village          Time left       Leave by  Last dry road     Shelter          │
│Kettle End         CUT OFF STALE                                              │
│Sallow             0:03:59       14:03     Osier Track       High School      │
│Eel Marsh          0:14:21       14:24     The Causeway      High School      │
```

Eel Marsh has to leave by 14:24 to get over The Causeway on its way to the High School. Its people
take 10 minutes to gather, so they have about 14 minutes in which to start. The selected village's
whole route is in the lower half of the screen.

| Time left | What it means |
|-|-|
| a countdown | The village must start gathering before this runs out. |
| open | No closure is forecast on its route. |
| LATE | The time to start gathering has passed, but the village can still leave by the time shown. |
| REBOOK | The shelter that it's booked into is lost or out of reach, but it can reach another with room. |
| NO ROOM | It can reach a shelter, but none that has room for it. |
| CUT OFF | No route to a shelter stays open for long enough. |
| cleared | You've marked the village as evacuated. |

STALE beside one of these means that it rests on a gauge whose newest reading is too old.

| Key | What it does |
|-|-|
| Up, Down, Home, End, Page Up, Page Down | These move in a list. Tab goes to the other list. |
| `v` | This shows the selected village's route. `b` books it into a shelter, `c` clears it, and `u` undoes both. |
| `r` | This shows the roads and their projected water. `l` marks one lost, and `u` unmarks it. |
| `s` | This shows the shelters, their limits and their people. `l` marks one lost, and `u` unmarks it. |
| `g` | This shows the gauges and their newest readings. |
| `w` | This shows all the warnings, such as report lines that can't be used. |
| `q` | This quits. |

Try pressing `r` and then `l`, which marks Mill Lane lost and cuts Ashby off. Press `u` to bring it
back. The example also has readings for 14:15, which count when the drill's clock gets there. To start
the drill afresh, give it another folder in place of tmp/drill.

## Run a real flood
1. Write your valley's map in map.txt, and try it in a drill beforehand.
2. Make reports.txt, with the latest readings from every gauge. A low road isn't used until its gauge
   has a reading.
3. Check the computer's clock and time zone. Then start the board with a new folder on a local disk,
   and without `--at`:

       tmp/main map.txt reports.txt flood-2027-01-07

4. Add each reading or closure to the end of reports.txt as it comes in. The board sees it by itself.
5. Work down from the top of the list. Press `b` when a village has been given its shelter, and `c`
   when it has left. Press `w` whenever the banner shows a warning.

If the board stops, run the same command again. It carries on with your marks and bookings.

## The map
Each line describes one thing, in any order, and `#` begins a comment line. example/map.txt is a
whole valley.

    gauge Abbey Weir, stale after 40 min, assume 0.20 m/h
    shelter High School, holds 600
    village Ashby, 240 people
    village Fenwick, 130 people, gathers in 60 min
    village Kettle End, gathers in 10 min
    junction Gibbet Cross
    road School Hill, from Gibbet Cross, to High School, 8 min
    road Mill Lane, from Ashby, to Gibbet Cross, 9 min, under at 2.60 m, on Abbey Weir, delay 20 min

Abbey Weir is stale once its newest reading is more than 40 minutes old. The board then assumes that
it's rising by at least 0.20 m an hour.

Roads run both ways. Mill Lane takes 9 minutes to cross, and goes under 20 minutes after Abbey Weir
reads 2.60 m. School Hill never floods. A road upstream of its gauge can have a negative delay.

People and limits are whole numbers from 0 to 1000000, written without commas. A village with no
number counts as 0, and a shelter with none has no limit. A gathering time comes last on a village's
line, in whole minutes from 0 to 1000000. A village with none takes 0.

## The reports
A reading has a time, a gauge and a height in metres. A closure has a time, a road or a shelter, and
the word "closed", which a remark may follow. These lines suit the example's map:

    2027-01-07 14:00, Abbey Weir, 2.19
    2027-01-07 14:05, Mill Lane, closed
    2027-01-07 14:10, Fen Bank, Closed - tree down
    2027-01-07 14:12, High School, closed - power cut
    2027-01-07 14:15, Ridgeway, closed, Osier Track, closed

End every line with a newline. Times are local, unless they have an offset, as in
`2027-10-31 01:30+01:00`. A line that the board can't use is skipped, with a warning.

To correct a reading, edit or remove its line. A closure overrides the forecast, and counts at once,
whatever its time, even in a drill. To reopen the road or shelter, remove the line and then press `u`
on it.

## Limits
The board can mislead you in these ways, and it has no warning for most of them.

### In the forecast
- **No safety margin is added to any time.** If you want one, put it in the map's travel times.
- **"open" can turn straight into CUT OFF when a gauge goes stale.** The river is then assumed to have
  been rising since its last reading, and nothing counts down to that moment. Get each gauge read
  again within its `stale after`. If `r` shows water close to a road's limit, don't wait for a
  countdown.
- **A false low reading can make every village "open".** Only a fall of 1 m or more is warned of, and
  a gauge's first reading never is. Check any reading that ends the countdowns.

### In the reports
- **A reading that's misdated into the past may get no warning.** It's taken for history, however high
  it is. After you add a reading, press `g` and check the gauge's level and age.
- **A reading that's dated ahead isn't used until its time comes,** so a gauge whose clock is fast
  makes countdowns too long. When the "dated ahead" warning shows, correct the line and the clock.
- **Without offsets, a clock change can hide a rise.** A local time in that hour is in doubt, and the
  board can only go by the order of the lines. Give every time an offset on that night.
- **Readings that leave the file may get no warning, and can reopen roads.** So a new file forgets a
  crest that has passed a gauge and is still on its way to a road. Keep one file for the whole flood,
  and remove only lines that are wrong. If you have to start another, copy the old lines into it.
- **A stale reading can give time back if it has the time of one that was removed or lowered,** and
  is at least as high. It's taken for that reading's return. Get a fresh reading before you trust a
  STALE countdown that has come back.
- **A report that runs on to a line with no newline may be lost,** and isn't always warned of. Start
  each report on a new line, and check that it shows on the board.
- **A closure needs the map's name and the word "closed".** Otherwise the road stays in use, and a
  mistyped name in a remark gets no warning. Give each closure its own line, and check that `r` or `s`
  says REPORTED CLOSED.
- **If the reports file stops answering, no new report counts,** even from a file that replaces it.
  The board warns after five seconds, and carries on with what it has. Mark closures with `l`
  meanwhile. If the warning stays, restart with a file that answers, since starting waits for it.

### In the map and the folder
- **Editing the map while the board runs changes nothing, with no warning.** Quit, and start again
  with the same folder.
- **An old folder's marks are used without a word,** so a village that was cleared last month starts
  as cleared. Use a new folder for each flood or drill.
- **Editing a road, or starting once without it, can drop its kept closing.** That's an earlier
  closing which the board is holding to until there's a fresh reading, so a village can go from CUT
  OFF to a countdown. Get a fresh reading after the edit, or mark the road lost until you have one.
- **A lost shelter's mark goes quiet if its name becomes a junction's.** A lost road or shelter that's
  renamed is used again too, though that has a warning. After any edit to the map, look through `s`
  and `r`, and mark again whatever is still lost.
- **Saving and quitting wait for a folder that hangs.** Keep the folder on a local disk.

### At the screen
- **Clearing an unbooked village after its departure books it nowhere,** so its people are in no
  shelter's count. After `c`, press `b` until the Booked column says where they went.
- **`b` can make a village LATE,** by moving it to a shelter that it has to leave sooner for. Look at
  its Time left after each `b`, and press `b` again to move it on.
- **CUT OFF, REBOOK and NO ROOM rank above any countdown,** even one that's about to run out. Look
  below them for the first countdown.
- **The banner shows only the first warning.** Press `w` whenever its count changes.
- **Keys that are typed before the screen appears count,** so a stray `c` clears the most urgent
  village. Wait for the screen before you type, and undo a wrong mark with `u`.

## Fine points

### The forecast
The water at a road is its gauge's level one delay earlier. Past the newest reading, the steepest
recent rise carries on, and a fall is never counted on.

A recent rise is one to the newest reading, from any of these:
- the reading before it
- any reading within the gauge's `stale after` of it
- the latest reading that's well before it, which means at least 10 minutes older, or half of
  `stale after` if that's less

The river also rises at least at the map's `assume` rate if the gauge is stale, if no reading is well
before the newest, or if the latest such reading is more than `stale after` older than the newest.

A false low reading counts like any other. While any of a gauge's last five readings taken by now is
1 m or more below the one before it in time, that gauge's first warning gives the latest such fall:
"G fell from 2.00 m to 0.29 m at 14:05. Check both readings."

A stale reading gives no time back, even when it's corrected, unless it's taken for one that has
returned to the file. So a road can close earlier than it would on a board that was started now in a
new folder. Until that later closing has passed, the road's gauge has the warning "earlier closings
are kept until it has a fresh reading", unless the road is lost or reported closed, or the gauge is
already warned of because its roads aren't used.

### Time to gather
A village's deadline is the time by which it must start gathering: its latest departure, less its
gathering time. Time left counts down to the deadline, and the list goes by it. "Leave by" gives the
departure, and the line above the route gives both if they differ. A village whose route never closes
is "open", however long it takes to gather.

Once the deadline has passed, LATE replaces the countdown for as long as the departure is still to
come. The village keeps its route, but can only use it if it has begun to gather, or is quicker than
the map says. Gathering times change no route, and no choice of shelter. REBOOK, NO ROOM and `b` go
by departures alone.

### Shelters and bookings
A shelter has room for a village if it isn't lost, and holds all of that village's people besides
the other villages' bookings. A booked village gets the latest departure for its own shelter. An
unbooked one gets the latest for any shelter with room, and counts as heading there until it's
cleared or that departure passes. Only bookings take up room. A route may pass through any shelter, even
a lost one.

With no such departure left, the first of these that applies replaces the countdown:

| Word | The village can still reach | The route shown |
|-|-|-|
| REBOOK | a shelter with room | the latest to such a shelter |
| NO ROOM | a shelter that isn't lost | the latest to such a shelter |
| CUT OFF | neither | none |

The Shelter column is where the route ends. Once any village is booked, a Booked column says where.

- `b` books the selected village into the shelter shown, if that has room. If it's booked there
  already, `b` moves it to the next shelter on the map that has room and that it can still reach,
  wrapping round. When `b` changes nothing, the board says why.
- `c` always clears, and books a village into the shelter that it was heading for, if any. If it
  really went elsewhere, `b` then steps through the shelters with room, reachable or not.

There's a warning while those booked and heading for a shelter exceed its limit, and while a lost
shelter has any village booked. A lowered limit cancels no booking. A village whose shelter has left
the map counts as unbooked until the shelter returns.

### What counts as a closure
A line is a closure if its third field begins with the word "closed", in any capitals, and no letter
comes straight after that word. The rest of the line is a remark. It closes the road or the shelter
that it names, or both if they share the name. No other word does: a line that says `shut`,
`closedown` or `not closed` is skipped, with a warning. So is one whose second field names no road or
shelter.

A whole field of the remark that names a road or a shelter closes it too, if the next field begins
with "closed" in the same way. That holds even if the line has run together. Anything else in a remark
is ignored, including a mistyped name. A comment or a skipped line closes nothing.

### Lines that are pasted or run together
A no-break space (U+00A0), as in a pasted line, counts as an ordinary one anywhere in a report line.
A name matches the map's whichever of the two kinds of space either has.

The board warns that two lines seem to have run together if a line holds a date and time, a comma, the
name of a road, shelter or gauge, and another comma, with anything but `#` and spaces before that
date. A closure or a comment that only lacks its newline gets no warning. Nor does a report that runs
on to a bare `#`, or that runs on to a remark or a comment and has no date, or a mistyped time or name.

### Scrolling
Only the keys that move in the village list scroll it. When the order changes, the selection follows
its village, even out of sight, and the route below still names it. The next Up, Down, Page Up or
Page Down then only selects the first village in sight. While you've scrolled past the most urgent
village that isn't cleared, a line above the list gives its name, its time left and any STALE mark.

### The saved marks
The board saves its marks in board.json, in the folder, within about a quarter of a second and on the
way out. It looks at that file every second and as it quits, and saves them again if it has gone or
been changed. So stop the board before you put another copy there.

If a save fails, as when the folder has gone, the board warns that "Marks aren't being saved", and
keeps trying until one works. Quitting before then is a failure, with a message.

## What's proved
`stet prove` checks that the statements below hold for any map, readings and time. They don't rule
out a crash, or say that the river will follow the forecast. They're about what the board works out.
Showing that on the screen, and which key does what, is only tested. A road's closing is the last
second at which it may be used, and src/river.stet has the forecast as the proofs state it.

**Closings**
- The forecast's rise is the one that's described above, rounded up to a millimetre an hour.
- Unless its `assume` rate is 0, a river is only taken to be level if it was already as high well
  before its newest reading.
- Under that forecast, a low road is dry at every second from now to its closing. It's under water a
  second later, unless an earlier closing has been kept for want of fresh news. A low road with no
  reading isn't used.
- New reports and the passing of time make a road's closing later in only two ways:
  - Fresh news: its gauge isn't stale, and a fresh reading among that gauge's last five has been
    added, corrected or removed.
  - Readings that had left the file are back. A higher reading with the same time counts too, even
    if it's stale. This makes the closing no later than it was before they left.
- If neither happens to any road, no report and no passing of time makes a countdown end later. One
  that runs out may give way to LATE, or to REBOOK or NO ROOM with a later departure for another
  shelter.
- The board finds exactly the gauges whose earlier closings are kept, as described above. Warning of
  them, and that a new folder would give the later closing, is only tested.

**Routes**
- A village is CUT OFF only if no route at all can still reach a shelter that isn't lost, given the
  closings and the marks. Every other village is given a route, which ends at such a shelter. Each low
  road on it is dry under the forecast until it's fully crossed, for any departure from now to the
  village's latest.
- The deadline is exactly the latest departure less the gathering time. So a village that's still
  to leave gets across dry, under the forecast, if it starts gathering by its deadline and takes no
  longer than the map says.
- While a village that isn't cleared can still leave for a shelter that it may use, its Time left is
  "open" if the route never closes, the time to its deadline, or LATE once that has passed.
- The route of a countdown or a LATE ends at the village's own shelter, or at one with room if it's
  unbooked. A REBOOK's ends at another with room. A village has REBOOK or NO ROOM only if no route
  would give it a countdown or LATE, and NO ROOM only if none reaches a shelter with room.
- The departure is the latest there is: no route to a shelter that the village may use can leave
  later. For REBOOK that means any shelter with room, and for NO ROOM any that isn't lost.
- A road that's marked lost or reported closed is on no route. No forecast reopens a road or a
  shelter that's marked so.
- Every village is listed, and the cleared ones come last. The rest are in groups, each in order of
  deadline, and LATE and "open" go with the countdowns. The order of the groups is only tested:
  CUT OFF, then REBOOK and NO ROOM together, then the countdowns.

**Bookings**
- A key books a village only into a shelter that isn't lost, and whose bookings are then within its
  limit.
- No report and no passing of time changes a booking, and nor does marking a road or a shelter.
  Booking, clearing or unmarking a village changes no other village's.

**Closures**
- Once the reports file has been read, a road or a shelter is reported closed exactly when a line
  there is a closure of it, by its second field or in its remark. One that has run on to a comment or
  a skipped line doesn't count.
- Whenever a read of the file ends, the board's next update has the file's closures, or else a
  warning. It's only tested that reads and updates come every quarter of a second, that a change
  brings an update at once, and that a read which works gets no warning.
- The code that draws the screen and takes the keys reads no file, except to save. That a read which
  hangs holds nothing up, and is warned of after five seconds, is only tested.

**STALE**
- A gauge is marked STALE, and listed for the banner, exactly when it has reported but not within
  its limit. A road is marked exactly when its gauge is.
- A village that isn't cleared is marked exactly when its route has such a road. So if it has no
  mark, every low road on its route has a fresh reading. A village that's CUT OFF goes by the last
  route that it could have taken, if any.

**Restarts**
- What's written to the folder reads back as the board's marks, bookings and closings, and the board
  starts from what that file says. If a save fails while the board runs, it gets a warning to show.
- The board only quits without a failure if it has just saved, or has nothing new to save and has just
  seen that the file is unchanged. The rules below need the file to stay so until the restart.
- On the same map, a restart restores exactly the saved marks and bookings, and adds any new
  closures. On an edited map, each mark goes to whatever has its name, or else is kept. A village is
  booked only as a saved booking says, and a booking whose names aren't both there is kept.
- A restart makes a road's closing later only in the two ways under Closings, as long as the road
  keeps its name, gauge, height and delay. On the same map, if neither happens to any road, a restart
  makes no countdown end later.
- It's only tested that a change is saved within a quarter of a second, and then outlasts a kill or
  a power cut. So is reading the file back, and saving again when it changes under a running board.

## What's only tested
`stet test --scripts` tries these on chosen and randomly drawn cases, which can miss a mistake.

- Tests check that the map's numbers and the readings' times and heights are read from their text,
  and how a reading is dated at a clock change. The proofs begin with those values. They also take the
  library's word for which names are the same, and for what's a letter.
- Tests check that a no-break space counts as an ordinary one in a report's time, height or name.
- Tests check the order of the warnings, and the warnings that two lines have run together and that a
  gauge has fallen by 1 m or more.
- Tests check that a reports file which is caught half written leaves no trace, once its readings are
  all back. But if the half has a gauge's last five readings and lacks an earlier one, a closing that
  this brings forward is kept until the next fresh reading.
- src/booking_model.tests compares the screen with a plain model of bookings and gathering times, on
  drawn maps. That covers which shelter `b` picks, that it books whenever it should, and that gathering
  times change no route. How ties go, the count of people heading for a shelter and the shelters'
  warnings are only tested too.
- src/model.tests compares the screen with a plain model, through reports, corrections, half-written
  files, keys and restarts. The keys, the colours, the wording of times, the line above the route and
  the naming of the most urgent village are only tested. Of the scrolling, only the arithmetic that
  keeps a moved selection among the rows in sight is proved.
- Speed is only measured. test/run.py runs the built program on 5,000 villages and 500,000 readings,
  on 5,000 villages and 50 shelters, and with a named pipe in place of the reports file. It prints how
  long each key and report takes to show, but fails only after 30 seconds.

A saved file's form and ranges are checked when it's read, and a damaged one stops the board.
