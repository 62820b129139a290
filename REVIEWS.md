# Reviews

## 2027-01-08, of b863d3a

I found four small bugs, all in the controls or the drawing. I saw no wrong track, haul, verdict or total, and no panic.

### What I tried

- **The built site in Chromium,** by mouse, touch and keys, in both kinds of survey. That took in double clicks, a held Enter, zooming and panning, 25 quick changes of chart, and odd values of `?bay=`.
- **The night** in 13 windows from 320 by 320 to 1920 by 1080. The whole chart was in view as it opened, after a night drop, and after the last float.
- **Saves:** reloads, two real tabs dropping at once, a save that's cut short or empty, full storage, and three older releases in a second tab, two of them also as a rollback.
- **600 bays,** charts 1 to 300 and the last 300, with their tags in all three forms and 12 tries at a drop in each. The nursery's distance from the intake doesn't give it away: it's the farthest cove in 42 of them.

### Bugs, worst first

All are on chart 7, in a cove survey, with no save. Spots are in cells, east and then south.

1. **A double click on the night's last drop stops the night near its end.**
   - Input: at 1366 by 768, drop from the marks of Alder Haven, Beacon Hole, Curlew Pool and Dunlin Cove, and name Dunlin Cove. Choose Gorse Hole, and double-click Drop float.
   - Right: the night plays from tide 1, hour 0, as README.md says of every night drop. The page allows for a double click on that button elsewhere.
   - Seen: the float goes in, but the night is paused at tide 10, hour 2, with "349 of 400 at the intake". The player misses the ride until they wind back. It's the same at 1440 by 900, and at 1920 by 1080 (hour 5).
2. **On the log, a float hides an earlier one that arrived in the same hour.**
   - Input: at 1366 by 768, drop at (48, 30) at hour 6, and there again at hour 7. Both are listed with "Intake in tide 2, hour 9".
   - Right: the log shows that both arrived. It's where the player compares arrivals, and a float that isn't on it looks like one that never came.
   - Seen: the log shows only float 2, even while float 1 is singled out. A night drop from the nursery's mark hides the day's in the same way.
3. **A label's line strikes out the number of a float that shares a spot.**
   - Input: at 360 by 740, drop from Gorse Hole's mark at hours 0, 1, 2, 3 and 4, and wait for the reports.
   - Right: all five numbers can be read. The ticket asks that floats on one spot keep their numbers visible.
   - Seen: the line to float 4's label "1–2" runs through the middle of float 5's number, which is then hard to make out.
4. **On a large chart, zooming in doesn't do what How to play says.**
   - Input: at 1920 by 1080, make the same five drops, and zoom all the way in.
   - Right: "A crowded ring moves aside, on a line from its spot, until you zoom in." Float 5's report 2 is 0.6 cells from float 1's report 1, which is some 65 pixels at that zoom.
   - Seen: no label moves at any zoom, and that ring stays 1.6 cells from its spot. The rings just grow, from 23 pixels high to 182.

### For the owner to decide

1. **Should a float that's lost at once be refused?** On chart 7, a drop at (0.5, 25) at hour 9, in the flood, is taken and is "Lost at sea in tide 1" without moving. Nothing marks that strip of water. A drop that the intake would catch at once is refused.
2. **Should the view follow the keys' aim?** On chart 7, zoom in twice, and on the chart press Down three times and then Enter. A float is spent at (73.8, 30.2), though the aim was never on the screen.
3. **Should the page take a drop or an answer that it can't save?** With storage full it takes both, and says "Your changes couldn't be saved on this device." After two drops, a wrong answer and a reload, the chart had five floats and no answer. The ticket's must-hold says "whatever is reloaded".
4. **Should the night's deck fit a window under 640 pixels high?** A browser on a 1366 by 768 laptop often leaves less than that. At 1366 by 625, Drop float is below the window as the night begins.
5. **Is a rollback covered by the limit on older tabs?** An older release that was left open in a tab did no harm, since it said that it couldn't save, and didn't. Loading one afresh and dropping a float did. The release before night drops turned a verdict's "4 floats to spare" into 2, and the one before net surveys set aside a save with six stars, which left a total of 0.

README.md's limit on two tabs is real, and is settled: drops within about a millisecond lost one of the two, and drops over 20 milliseconds apart lost neither.

## 2027-01-08, a second look, of 9dd9e38

The code is the same as in the review above, whose findings stand. I looked where it didn't, and found three more small bugs. I saw no wrong track, verdict or total, and no panic.

### What I tried

- **What the browser may do to the page:** Back, a frozen tab, a lost canvas, going offline, a worker that won't load, and storage that's blocked or is cleared during play.
- **A player's own settings:** default fonts of 20 and 24 pixels, forced colors, reduced motion, and a processor slowed four times. Also scrolling and panning by touch, which was Chromium's emulation and not a real phone.
- **956 random actions in two tabs,** one of them a phone's, over 16 charts. They made 68 drops and six answers. After each, the floats, stars and night in both tabs agreed with the save.
- **1,500 more bays,** charts 301 to 1800. Each has its own stamp, some open water with a haul, and every tag nearest to its own mark. On 40 of them the built page agreed with `stet eval` on the stamp and on five floats' fates.
- **A save of 3,000 answered charts,** a redrawn chart among them, and the last chart's night.

### Bugs, worst first

All are on chart 7, in a cove survey, with no save.

1. **On a phone, scrolling the page can change the hour of the drop.**
   - Input: at 390 by 844, tap Gorse Hole, which sets hour 3. To scroll down to the log, put a finger on the dial's bar for hour 10 and swipe straight up. Tap Drop float.
   - Right: the swipe only scrolls, as it does when it starts on the chart. The float goes in at hour 3, and fits the log.
   - Seen: the page scrolls, and the hour becomes 10. The deck does say so, but a player who doesn't read it again spends a float from the nursery that's "Still adrift after 10 tides". It's the same at 360 by 640. At night, such a swipe from the Time slider paused the journey and jumped it to tide 9.
2. **If the browser resets its canvases, the chart stays blank.**
   - Input: open the chart at 1366 by 768, and end Chromium's GPU process, as a graphics driver's failure would. I used `Browser.crashGpuProcess` from the DevTools protocol.
   - Right: the chart comes back once the browser has restored the canvases, which it did. The game can't be played without it.
   - Seen: the land, water, marks and intake vanish, and leave the tags on a dark page with no message. Waiting, zooming and resizing don't bring them back, and a float can still be spent there. A reload mends it, and loses nothing.
3. **At 360 pixels wide, the deck jumps about as the night ends.**
   - Input: at 360 by 740, name Ember Cove and let the night play.
   - Right: Drop float stays put while the player is reaching for it.
   - Seen: it jumps 23 pixels down or up five times during tide 10, at hours 0, 1, 7, 9 and 10. It stayed put at eight other widths from 320 to 1366.

### For the owner to decide

1. **Should the view follow the focus too?** This goes with question 2 above. On chart 7, zoom in twice and press Tab from the chart. The focus goes through all eight tags, and none of them is brought into view.
2. **Should the hour's keys work with Option held?** Some Mac keyboards, such as the German, need it to type `[` and `]`. A simulated `]` with Option did nothing, though one with AltGr worked. The dial is still there to use.
3. **Should a tag keep off the intake's ring?** On chart 1148 at 1024 by 768, Chapel Cove's tag covers part of the ring and the end of the word INTAKE. The room for a tag meets the ring in 43 of the 1,500 bays at that size, and in one on a large chart.
4. **Are these two of README.md's limits on saves acceptable?** Both are real, and the page says nothing of either.
   - A browser that was killed a second after two drops and a wrong answer came back with five floats and no answer. Killed after ten seconds, it had kept them.
   - An unanswered survey with no stamp, which I wrote by hand for the redrawn chart 38, opened over the new bay with a float spent and three coves ruled out. A player would take those for their own findings about this bay.
