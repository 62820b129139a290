# Reviews

## 2027-01-08, of b863d3a

I found four small bugs, all in the controls or the drawing. I saw no wrong track, haul, verdict or total, and no panic.

### What I tried

- **The built site in Chromium,** by mouse, touch and keys, in both kinds of survey. That took in double clicks, a held Enter, zooming and panning, 25 quick changes of chart, and odd values of `?bay=`.
- **The night** in 13 windows from 320 by 320 to 1920 by 1080. The whole chart was in view as it opened, after a night drop, and after the last float.
- **Saves:** reloads, two real tabs dropping at once, a save that's cut short or empty, full storage, and three older releases in a second tab, two of them also as a rollback.
- **600 bays,** charts 1 to 300 and the last 300, with their tags in all three forms and 12 tries at a drop in each. The nursery's distance from the intake doesn't give it away: it's the farthest cove in 42 of them.

### Bugs, worst first

All are on chart 7, in a cove survey, with no save. Spots are in cells, east and then south.

1. **A double click on the night's last drop stops the night near its end.**
   - Input: at 1366 by 768, drop from the marks of Alder Haven, Beacon Hole, Curlew Pool and Dunlin Cove, and name Dunlin Cove. Choose Gorse Hole, and double-click Drop float.
   - Right: the night plays from tide 1, hour 0, as README.md says of every night drop. The page allows for a double click on that button elsewhere.
   - Seen: the float goes in, but the night is paused at tide 10, hour 2, with "349 of 400 at the intake". The player misses the ride until they wind back. It's the same at 1440 by 900, and at 1920 by 1080 (hour 5).
2. **On the log, a float hides an earlier one that arrived in the same hour.**
   - Input: at 1366 by 768, drop at (48, 30) at hour 6, and there again at hour 7. Both are listed with "Intake in tide 2, hour 9".
   - Right: the log shows that both arrived. It's where the player compares arrivals, and a float that isn't on it looks like one that never came.
   - Seen: the log shows only float 2, even while float 1 is singled out. A night drop from the nursery's mark hides the day's in the same way.
3. **A label's line strikes out the number of a float that shares a spot.**
   - Input: at 360 by 740, drop from Gorse Hole's mark at hours 0, 1, 2, 3 and 4, and wait for the reports.
   - Right: all five numbers can be read. The ticket asks that floats on one spot keep their numbers visible.
   - Seen: the line to float 4's label "1–2" runs through the middle of float 5's number, which is then hard to make out.
4. **On a large chart, zooming in doesn't do what How to play says.**
   - Input: at 1920 by 1080, make the same five drops, and zoom all the way in.
   - Right: "A crowded ring moves aside, on a line from its spot, until you zoom in." Float 5's report 2 is 0.6 cells from float 1's report 1, which is some 65 pixels at that zoom.
   - Seen: no label moves at any zoom, and that ring stays 1.6 cells from its spot. The rings just grow, from 23 pixels high to 182.

### For the owner to decide

1. **Should a float that's lost at once be refused?** On chart 7, a drop at (0.5, 25) at hour 9, in the flood, is taken and is "Lost at sea in tide 1" without moving. Nothing marks that strip of water. A drop that the intake would catch at once is refused.
2. **Should the view follow the keys' aim?** On chart 7, zoom in twice, and on the chart press Down three times and then Enter. A float is spent at (73.8, 30.2), though the aim was never on the screen.
3. **Should the page take a drop or an answer that it can't save?** With storage full it takes both, and says "Your changes couldn't be saved on this device." After two drops, a wrong answer and a reload, the chart had five floats and no answer. The ticket's must-hold says "whatever is reloaded".
4. **Should the night's deck fit a window under 640 pixels high?** A browser on a 1366 by 768 laptop often leaves less than that. At 1366 by 625, Drop float is below the window as the night begins.
5. **Is a rollback covered by the limit on older tabs?** An older release that was left open in a tab did no harm, since it said that it couldn't save, and didn't. Loading one afresh and dropping a float did. The release before night drops turned a verdict's "4 floats to spare" into 2, and the one before net surveys set aside a save with six stars, which left a total of 0.

README.md's limit on two tabs is real, and is settled: drops within about a millisecond lost one of the two, and drops over 20 milliseconds apart lost neither.
