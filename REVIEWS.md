# Reviews

## 7 January 2027, at 89d1bec
I read the code, and ran the built program on a terminal. I tried keys in every pane, pasting, sizes
down to 1 by 1, the edges of gathering times, odd text and dates, time zones and a clock change. I
doubled, emptied, cut, replaced, linked and hung the reports file. I restarted with edited maps and
damaged marks, and started a second board. The two 5,000-village valleys of test/run.py answered
each step within 0.6 s. I saw no panic, and no fault in routes, bookings or gathering times.

Unless it says otherwise, each case is a drill at `2027-01-07 14:05`, in a new folder, on this map:

    shelter Hall
    shelter School
    village Ash, gathers in 10 min
    village Elm, 80 people, gathers in 45 min
    village Oak, gathers in 30 min
    village Yew
    gauge G, stale after 30 min, assume 0.2 m/h
    road Ford, from Ash, to Hall, 10 min, under at 2.50 m, on G, delay 0 min
    road Lane, from Elm, to Hall, 15 min, under at 2.70 m, on G, delay 0 min
    road Hill, from Oak, to Hall, 5 min
    road Track, from Yew, to Elm, 5 min
    road Bridge, from Hall, to School, 20 min, under at 2.80 m, on G, delay 0 min

The reports begin with `2027-01-07 13:45, G, 1.90` and `2027-01-07 14:00, G, 2.00`.

### Bugs
1. **A dated closure that runs on is lost without a warning.**
   - Input: the reports end in `2027-01-07 14:02, Ford, closed`, with no newline. Append
     `07/01/2027 14:04, Lane, closed` and a newline. It's the same with `2027-01-07 9:04` or
     `2027-01-07` as the time, or after the comment `# rang Elm`.
   - Right: a warning. Rule 9 in NOTES.md excuses only a report with no date, or one after a bare
     `#`. On a line of its own, this closure counts, and Elm is CUT OFF.
   - Seen: no warning, and Elm is sent down Lane with 0:39:58 left.
   - README.md admits this gap, as "a mistyped time or name", but the owner's rule doesn't. With a
     good time, `Lnae, closed` and `Lane closed` are lost in the same way.
2. **Marks are lost without a warning if the saved file goes while the board runs.**
   - Input: press `c`, `r` and `l`, which clears Elm and marks Ford lost. After a second, rename the
     folder, or put an earlier copy of board.json in its place. Press `q` before anything else
     changes, and start again with the same arguments.
   - Right: the marks are there, or the board said that they weren't saved. NOTES.md has rule 6,
     says that marks are saved "on the way out", and makes trouble with saving a warning.
   - Seen: no warning, and exit code 0. After the restart, Elm isn't cleared or booked, and Ash is
     sent down Ford. If board.json is deleted, quitting leaves the folder empty.

### For the owner to decide
These follow README.md or NOTES.md, but could hurt. I saw each of them.

- **A repeated reading can end every countdown.** Take `stale after 60 min`, with 1.60 at 13:00 and
  2.00 at 14:00. Elm has 0:39:59. If a second volunteer reports 2.00 at 14:01, every village is
  "open", with no warning.
- **A clock change can hide a rise.** In Europe/London on 2027-10-31, the lines give 2.10 at 01:30,
  2.00 at 01:45, and then, after the change, 1.80 at 01:00 and 2.00 at 01:15. With `stale after
  40 min`, at 01:16 every village is "open", with no STALE mark or warning. With offsets, Elm is LATE
  and Ash has 0:16:29.
- **A reading that's misdated into the past gets no warning.** `2026-01-07 14:05, G, 2.90` leaves Elm
  with 0:39:58. With the right year, three villages are CUT OFF.
- **Readings that leave the file can reopen roads, with no warning.** Cutting off a last line of 2.90
  at 14:05 gives those three their countdowns back. And a new file forgets a crest on its way: with
  Ford's delay at 60 min, and 2.40, 2.90 and 2.00 at 13:00, 13:15 and 14:00, Ash is CUT OFF. Replace
  the file by one with only 1.95 at 14:05, and Ash has 3:24:58 by Ford, though the crest is due there
  at 14:15.
- **A closure that runs on with no date, or on to a bare `#`,** leaves its road in use, unwarned.
- **`b` can make a village LATE.** With `gathers in 82 min`, Elm has 0:02:59 for Hall. A second `b`
  moves it to School, for which it's LATE. NOTES.md asks about this.
- **REBOOK outranks any countdown.** Given a high road from Oak to School, and booked there, Oak goes
  to the top when School is lost, though its way to Hall never closes. It was above a village with
  0:00:58 left.
- **The banner can hide a skipped closure.** While it says "Hall: 130 people for 100 places.", a
  report of `Lane, shut` only changes "1 WARNING" to "2 WARNINGS".
- **A stale gauge can give time back in two ways.** At 14:31, with 2.00 at both 13:45 and 14:00,
  correct the first to 1.50, and three villages are CUT OFF. Then append 2.30 at 13:45, which the file
  never held. It counts as the old reading's return, and their countdowns are back. Also, while an
  earlier closing is kept, editing Ford's height from 2.50 m down to 2.49 m and restarting took Ash
  from CUT OFF to 0:21:29.
- **These have a warning, but leave a bad road in use:** a high reading that's dated ahead, a lost
  road that's renamed, and a closure in a good file that has replaced one whose read still hangs.

## 7 January 2027, at e2e7454
A second look, where the review above didn't go. Its two bugs aren't mended yet. I read the code, and
ran the built program on a terminal. I ended it by four signals, Ctrl-C and a closed terminal, and
made a save fail: marks were kept, or it said that they weren't. I tried keys that come early or
with Alt, a relinked folder above the reports, other encodings and line endings, odd spaces and
heights, a level river, late clearing, and maps edited during and between runs. With 5,000 villages,
50 shelters and 500,000 readings, keys and closures showed within half a second, even with reports
coming in, delays of a day, or every one of those lines bad. I saw no panic.

The cases use the drill, the map and the first two reports of the review above.

### Bugs
1. **A closure is skipped if a no-break space comes before "closed".**
   - Input: append `2027-01-07 14:05, Lane, closed`, with U+00A0 for its last space, as can come
     from pasting a mail or a web page.
   - Right: Lane is closed, and Elm and Yew are CUT OFF, by rule 3 in NOTES.md. The line looks just
     like any other closure, and the same space before `Lane` is accepted.
   - Seen: Elm is sent down Lane with 0:39:59 left. There's a warning, but it only asks for what the
     line seems to say already: `Lane is a road, and "closed" closes it`.

### For the owner to decide
These follow README.md or NOTES.md, or neither speaks of them, but they could hurt. I saw each.

- **One false low reading ends every countdown.** Append `2027-01-07 14:05, G, -9999`, as loggers
  write for "no value", or `.29` for 2.9. Every village is "open", with no warning.
- **"open" can turn straight into CUT OFF, with no new report.** With 2.45 at both 13:45 and 14:00,
  every village is "open" at 14:29:58. Four seconds later the gauge is stale, Ash is CUT OFF with a
  last departure of 14:04, and Elm is LATE. Nothing counts down to that moment.
- **A second closure on a line is taken as a remark.** `2027-01-07 14:05, Ford, closed, Lane, closed`
  closes only Ford. Elm is sent down Lane, with no warning.
- **A village that's cleared after its departure is in no shelter's count.** Let Hall hold 100, give
  Oak 90 people, and start at 15:31. Elm's 80 may have left for Hall by 15:29, but `c` books them
  nowhere, and says only "Elm is cleared." Then `b` books Oak into Hall, with no warning.
- **A lost shelter's mark goes quiet if its name stays on the map as something else.** Mark Hall lost.
  Make it `junction Hall`, with a road to a new `shelter Hall Gym`, and restart. Everyone is sent to
  Hall Gym, and "There's nothing to warn of." The mark does return with the old map.
- **Keys that are typed before the screen appears count.** With `cd ..` typed ahead, the board opens
  with Elm, the most urgent village, cleared and booked.
- **A map that's edited while the board runs gets no warning.** Lower Lane to 2.10 m, and Elm keeps
  its 40 minutes. NOTES.md says that the map is read only at the start, but README.md doesn't.
- **An old folder's marks are used without a word.** Clear Elm, and start again in that folder a month
  later, with new reports. Elm is at the bottom, cleared, and there's no warning.
- **One start without a road drops its kept closing.** With 1.50 at 13:45, Ash is CUT OFF at 14:31,
  and stays so when that's corrected to 2.00. Restart with Ford commented out, and then with it back.
  Ash has 1:36:59, with no fresh reading.
