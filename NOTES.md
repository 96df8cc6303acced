# Notes

## Rules that must always hold
1. If I leave by the time shown, every road on my route stays open under the forecast until I'm all
   the way across it, and the route ends at the shelter named, which isn't lost. The same goes if my
   village starts gathering before its countdown runs out, and takes no longer than the map says.
2. The time shown is the latest there is, for the shelters that the village may use. No village is
   called CUT OFF, or left without a route, while it can reach a shelter that isn't lost.
3. Nobody is sent down a road, or to a shelter, that's marked lost or that a report line closes,
   wherever on the line it's named, whatever the forecast says and whatever remark follows the word.
4. A stale reading never makes a countdown longer, and the screen says when one rests on it.
5. The most urgent village that isn't cleared is at the top of the list. On a terminal of 80 by 24 or
   larger, it's always named on the screen, with its time left or the word that replaces it.
6. What we've marked or booked is there after quitting and restarting, or the board has said that it
   wasn't saved.
7. No change in the order makes a key mark a village other than the one I selected.
8. A closure or reading that has run on to the end of another line is never lost without a warning,
   unless that line is a bare `#`, or it runs on to a remark or a comment and has no date, or a
   mistyped time or name.
9. The countdowns keep running, and my marks are kept, whatever the reports file does.
10. No warning changes a time or a route.
11. No key books a village into a shelter without room for it, and only my keys make, move or cancel
    a booking. A shelter has room if it isn't lost, and holds all of the village's people besides the
    other villages' bookings.
12. The forecast's rise is never less than the rise to the newest reading from the one before it, or
    from any within the gauge's `stale after` of it. Nor is it less than the `assume` rate, if the
    gauge is stale or has no other reading in that time.

## Other rules

### The map
- The map is read only at the start. A mark whose name has left it is kept, with a warning. Changing
  a road's name, height, gauge or delay drops its saved estimate, but a change of capitals doesn't.
- A booking is kept in the same way if its village is no longer a village on the map, or its shelter
  no longer a shelter. It takes up no room, and goes when a key books or unmarks that village.
- Names ignore capitals and can't contain commas.
- Heights are within 10,000 m, to the millimetre, and the map's times are whole minutes, up to
  1,000,000.
- The map can have two names that differ only in their kind of space. A report then means the one that
  it spells exactly, or else the one with ordinary spaces, or else the first.

### Readings and the forecast
- A road is under water once the level equals its height. No route waits for a road to come back up,
  and only a fresh reading reopens a flooded one.
- A gauge is taken to be level before its first reading, to move evenly between readings, and to
  rise in a straight line after the newest. Readings that are close together can make that steep.
- A stale gauge keeps its countdowns running, and doesn't close its roads at once.
- A stale reading can bring a closing forward. It counts as ordinary history once a fresh reading
  arrives or is corrected.
- Of two readings with one time, the higher counts.
- Correcting an `assume` rate, or a reading that's stale or isn't among its gauge's last five, can
  bring a closing forward at once. It gives no time back until the gauge's next fresh reading, and
  there's no key for it. Nor does an older reading outside the last five give time back by arriving
  or returning. The gauge has one warning that says so, however many of its roads are held back.
- While readings are out of the file, the board goes by those that are left. It goes back to its
  earlier estimates when the last five all return, none of them lower, unless a newer reading has
  come first. That holds even for a stale gauge, and keeps rule 4, since no countdown ends up longer
  than it was. Otherwise, any fresh readings that return count as new ones.
- If a running board finds a gauge with no reading, and then only with stale ones that it hadn't
  had, its roads stay unused, with a warning, until there's a fresh one.
- A reading that's dated ahead is warned of unless it's a drill, and is fresh when its time comes.
- A reading whose line has no newline yet waits for it, and is always warned of.
- A local time that a clock change leaves in doubt is taken as the earlier one. But a reading takes
  the later one if its gauge's newest reading between the two, on a line above it, is lower.

### Closures and bad lines
- The letters that can't follow "closed" are those of any script.
- A line whose second field isn't on the map closes nothing, whatever its remark says. So
  `14:05, Fjord, closed, Lane, closed` leaves Lane in use, and its warning names Fjord.
- If a line names a road or a shelter and no gauge, and says anything but "closed", its warning says
  which it is and that "closed" closes it, even before the line has its newline. If a gauge has that
  name too, the line is warned of as a bad reading.
- A line that has run together gets that warning in place of any other, and otherwise counts as it
  would have: a closure at its start still closes. Tabs before its date count as spaces.

### Routes and shelters
- Passing through another village takes no extra time.
- Of the routes that never close, the quickest is shown. Otherwise it's one with the latest
  departure, which may not be the quickest for someone who leaves earlier. Ties between shelters go
  as they would if those that the village may not use were junctions.
- A booked village that's LATE isn't told of another shelter that it has time to gather for.
- A village with REBOOK or NO ROOM isn't heading anywhere, so `c` leaves its booking as it is. The
  header counts it among those to leave.
- `l` and `u` mark only the road or the shelter that's selected, even if the two share a name.

### The screen
- Villages that are equally urgent keep the map's order.
- A village's Time left and the line above its route are coloured by its deadline.
- If marks or missing readings leave a village no route at any time, it has no STALE mark.
- The shelters' warnings are in the map's order, after the gauges' and before the report lines'. If
  the villages booked into a lost shelter come to 0 people, its warning counts the villages.
- A village list that's scrolled to its end shows earlier rows when it gains room, as when the
  terminal grows or a warning goes. When it loses room, it keeps its first row.
- A name that's too long for its place on the screen is cut short, and the time beside it isn't.
- With 5,000 villages and 50 shelters, a key or a report shows within a second.

### Files
- A bad map, a missing reports file, damaged marks or a folder that another board is using stops the
  board from starting. Later trouble with reading or saving is a warning, and the board carries on.
- While a read of the reports file hangs, gauges go stale, keys work, and `q` quits within two
  seconds. From five seconds on, that it isn't answering is the first warning, in place of any that
  it can't be read.
- If the saved file has gone, been changed or can't be read, it's saved again within five seconds. A
  running board doesn't make its folder again. It uses a new one of the same name, but while another
  board is using that, it's a failed save.
