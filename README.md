# Where the Jellyfish Start

This is a puzzle game for the browser. Jellyfish keep clogging a power station's intake at the same stage of the tide, and they all come from one of eight coves. You're the harbor biologist, with five floats and a chart that shows no currents. You drop the floats to learn how the water moves, name the cove, and then watch the glowing swarm make its journey.

## Play a chart

You need Stet, and Node 22.15 or later. Run this in the project's folder:

    stet run --watch

1. Open http://127.0.0.1:8080/?bay=7 in a browser that hasn't played it yet. The page is headed "Chart 7 · Pilgrim Sound", and says that most of the swarm came within "hours 8–10" of "tides 4–6".
2. Click **Ember Cove** on the chart, and then **Drop float**. After about five seconds, the list of your floats says "Intake in tide 7, hour 9" and "Too late".
3. Click **Gorse Hole**, and then **Drop float**. This one ends with "Intake in tide 4, hour 9" and "Fits the log".
4. Click **This is the nursery**, and then **Name it**. Night falls, and the page says "Yes, it's Gorse Hole!" and "You traced the swarm with 3 floats to spare." You have three stars.

Click **Next bay** to try one by yourself. There aren't enough floats for every cove, so think about the coves that each float passes.

## The rules

### The bay

Each *chart* has a number, and shows a *bay* that's made from that number, so its address gives a friend the same puzzle. Distances are straight lines in *cells*, and a chart is 96 cells by 64. A *tide* lasts twelve hours from high water, which is hour 0, and a journey has ten tides.

Each cove has a *mark*, which is the ringed dot in its water, and a *tag*, which is the button with its name. Its jellyfish start round the mark in tide 1, at the cove's own hour. The *nursery* is the cove that the *swarm* of 400 comes from.

The *intake* catches whatever enters its pink ring. Its *log* counts every arrival of the swarm, with a bubble for each hour. The log's pink box is the *clog*, which is the busiest three hours of three tides running. Each cove also lets a *trial* of 20 jellyfish go, and *matches* the log if over half of them arrive during the clog.

1. **Floats and jellyfish ride exactly the same currents.** The way that one goes is its *track*, and how that ends is its *fate*. It ends just when it reaches the intake, is lost at sea at the chart's edge, or is still adrift as tide 10 ends. Nothing moves over a cell each way in a ten-minute step.
2. **They never cross land.**
3. **Only the nursery matches the log.** At least four more of its trial arrive during the clog than of any other cove's.
4. **Over 200 of the swarm come during the clog,** on at least two of its tides. The log's biggest bubble is in the clog, though one outside may tie, and the clog needn't fill its box.
5. **No mark is within six cells of water where a float is lost at sea.**
6. **A float from a cove's mark, at that cove's hour, arrives during the clog just if the cove is the nursery.** From any other spot or hour, it may fit the log or miss it by chance.

### Floats

Your *survey* of a chart is the floats that you've dropped, the coves that you've ruled out, and your *answer*, which is the cove that you name. It's *day* until you answer, and then *night*. You choose a cove by its tag or its mark. The *aim* is where the next float will go in, and you set it by choosing a cove or any spot of water. The *deck* is the panel under the chart, with the dial for the hour and the Drop float button.

7. **Each drop uses exactly one of its chart's five floats,** and nothing else spends one.
8. **A refused drop uses none.** A drop is refused on land, in the intake's ring, when no float is left, and under rules 11, 12 and 21. One on the chart's very edge is taken, and lost at once.
9. **A float *reports* where it is once a tide,** at high water, for as long as it lasts, and is timed if it reaches the intake. The dotted line between its reports is a guess and not its track.
10. **A float tells nothing before its time.** It has a clock of its own, which another drop or a reload runs to its end.

### The two kinds of survey

A *cove survey* needs only the rules above. In a *net survey* you follow the swarm's trail from open water, under rules 12 to 14 as well.

11. **The first drop fixes the kind.** Ruling out doesn't, and an answer with no drop fixes it as a cove survey. Until it's fixed, a chart shows the kind that you last chose since the page loaded, at first a cove survey, and switching takes the aim away. If another tab fixes the other kind, this tab follows, and refuses a drop that was aimed before then.
12. **The coves are closed.** No float goes in within eight cells of a mark, where the water is hatched, and exactly eight is closed. Choosing a cove lets you name it or rule it out, takes the aim away and leaves the hour alone.
13. **The hour sets the reports.** A float reports six hours after its drop, and then every twelve.
14. **Each report has a *haul*.** That's the earliest tide in which any of the swarm was within three cells of it, or else an empty net. Exactly three cells counts, and so does a jellyfish's starting place, but the instant at which tide 10 ends doesn't. A flag beside the report shows T and the tide, or a dash. The lowest so far is gold, and so is any that ties with it.

### The answer and the night

15. **Nothing shows the currents or gives the nursery away by day.**
16. **A cove is named only after you confirm, and that answer stands** unless rule 22 applies. The *verdict* says whether it was right.
17. **Only a right answer earns stars.** It earns one, two with a float to spare as it's given, and three with three. A net survey earns twice as many. The total for all your charts never falls.
18. **The night shows the currents and the swarm's journey,** which you can wind to and fro with the Time slider. Nightfall takes the aim away. Choosing a cove then shows its trial, and in a cove survey also aims at its mark, at its hour.
19. **A spare float can be dropped at night, and goes as it would have by day.** It changes neither the stars nor the verdict. Closed water stays hatched while a float is left. With none left the deck goes, and neither a click on the chart nor its keys aim. A tab that hasn't heard of another's answer makes a night drop too.
20. **The night begins with the whole chart in view,** in any window of at least 320 pixels each way. A night drop begins it again, in the tab that made it. The list and the log tell of that float at the day's pace, which is ahead of the night's, and pausing doesn't hold them up. While a float is left, the chart shrinks to make room for the deck, in a window that has the log beside it and is at least 640 pixels high.

### The save

The *save* is your surveys and stars, which are kept in the browser. A chart is *redrawn* when a new release makes another bay from its number. A survey knows its bay by a *stamp*, which is a hash of the water, the intake, the marks, the nursery and where the trials end up.

21. **A survey that has a stamp is never shown over another bay, or added to there.** A drop, a ruling out or an answer records the stamp. A saved net survey with a drop in closed water, which the page never writes, counts as another bay's.
22. **A redrawn chart starts afresh as it opens, and its stars stay in the total.** It has five floats, no answer and nothing ruled out. Nothing else gives a float back, or changes a fixed kind, an answer or its stars.
23. **Only dropping, ruling out, naming or a redrawing changes the save,** and each changes only its own chart.
24. **An older save still opens.** A survey from before net surveys is a cove survey, and one from before night drops can drop its spare floats. A saved float that's in the intake's ring stays spent and listed. So does one that's now on land, which is listed as aground.

### What the page draws

25. **No tag covers a mark or another tag,** from 320 pixels wide up. A tag is nearest to its own mark, and keeps out of the coves' mouths where there's room.
26. **By day, a float that would overlap an earlier one is drawn beside it,** on a line from its spot. At night each is drawn where it really is, over the swarm.
27. **Each report has a dot, and a *label* with its number in a ring.** Numbers and hauls are at least 12 pixels on any screen. A label that would cover another, a tag, a mark or a float moves aside on a line, and the lowest hauls choose their places first.
28. **Consecutive reports of one float share a label,** such as "2–10", if each one's own label would meet the next one's, and they have the same haul or none. So more of them share on a small chart, until you zoom in. A shared label is on a line from its first report, and leaves their dots clear.
29. **Every float that has reached the intake can be read on the log, at its own tide and hour.** It's a diamond if it has that hour to itself. Floats that share an hour get a block of numbered tiles, in the middle of that hour's square.
30. **None of the chart's depth figures is under the compass rose.**
31. **If the browser loses its canvases, the chart comes back as it restores them,** with the same aim, zoom and night.

### The controls

While the chart has the focus, the arrows move the aim, `[` and `]` change the hour, and Enter drops a float. The arrows can cross the intake's ring.

32. **The chart follows the keys.** After an arrow on the chart, or Enter on a tag, it pans just far enough to show the aim, at the same zoom. It does the same for a tag that Tab reaches. It stays still if that's already a tenth of the way in from every edge of the view, and the page scrolls too if the window is too short. A click, the hour's keys and a drop by day don't move it, so you can pan away from your aim and drop.
33. **Scrolling the page never changes the aim, the hour or the night.** A finger sets the dial or the Time slider when it lifts from a tap, or once it's plainly dragging sideways.
34. **A double click or tap on a button does nothing to a slider that moves into its place,** as one may at nightfall or after a night drop.

## What is proved, and what is only tested

The proofs stop short of the screen. They're about calls that return, so they don't rule out a panic.

**Rules 18, 20, 24, 26, 27, 30, 31, 33 and 34 are only tested.** So is all of this, whatever the rule:

- The controls, the clocks, the wording and the drawing work. That includes passing on the chart, cove, spot and hour that you chose, and making one drop for one click.
- The save is kept across reloads and between tabs.
- The floats are worked out from your survey's own drops and kind.

| Rules | This is proved | This is also only tested |
|-|-|-|
| 1, currents | A track depends only on the bay and on where and when it starts, and it ends as the rule says. | It follows the currents closely. |
| 2, land | All of every track is in water, which is worked out from the ground that's drawn. | |
| 3 to 6, a fair bay | Every bay that you get keeps them, and its log and clog are true of its swarm. | The search ever finds one, with well shaped coasts and currents. Jellyfish start round their mark. |
| 7 and 8, drops | Both hold by day and by night. A drop is recorded with its spot and hour, and is refused for no other reason. | |
| 9, 10 and 13, reports | A float makes every report that it lasts to, from where it really was, and its fate is its track's. None is given out before its time. The dotted line is made from just the drop, the reports, the arrival and the land. | |
| 11, kinds | The first drop, or an answer with none, fixes the kind as the rule says. | The page shows that kind. |
| 12, closed water | No drop is taken there, and a saved net survey that has one is never shown. | |
| 14, hauls | Every haul is true of the bay's own swarm. A net survey's reports all have one, and nothing else does. | |
| 15, secrets | The night is painted only after an answer. Bays with the same land, marks, station and intake have the same printed chart to draw. A current is worked out only to make a bay, carry a float or paint the night. | Nothing else shows a current or the swarm's route. The nursery's mark, tag and sentences are like the other coves', on charts 1 and 7. |
| 16 and 17, the answer | Both hold as they're written. | |
| 19, night drops | Answering first changes neither whether a drop of the survey's own kind is taken, nor any float's track, reports, hauls or fate. It costs no stars. | |
| 21, stamps | The rule holds for the stamp that a bay is given. | Another bay gets another stamp. |
| 22, redrawing | Only a survey of another bay is redrawn, and the rule then holds. | It happens just once, as the chart opens. |
| 23, the save | The rule holds. Only the deck and the chart's keys drop a float, only the "Name the nursery" panel names or rules out, and only opening a chart redraws it. | Each saves its own change and no more. |
| 25, tags | The room left for each tag is over a cell from every mark, and meets no other tag's. | There's always room, near the mark, and a tag stays within it. |
| 28, shared labels | A float's reports are split into groups that hold each exactly once, and all in a group have the same haul. | A label shows its group's numbers and haul. |
| 29, the log | A float is logged with the time that it was given, and floats that share an hour take different places in its block. | None is drawn over another's number. |
| 32, panning | In one direction and in whole numbers, a view that's moved then holds whatever fits in it, and isn't moved for what's well inside. | That becomes a pan or a scroll. |

## Limits

### Browsers and the screen

- Stet's pages are experimental. The game has been tried only in Chromium, and touch only in its emulation of a phone.
- Making a bay usually takes a second or two, and sometimes five or more.
- A symbol or a glow can overlap the shore. A pond that's too small to hold a whole cell is drawn blue, but counts as land.
- A tag may touch the intake's ring. On a chart between 513 and 751 pixels wide, about one tag in 250 finds no place near its mark that's clear of the mouths, and takes the nearest that's free.
- A label's line may cross a float's number, and a float that's on its own spot can hide a dot.
- With dozens of reports on a phone, some labels go far from their dots, and on a full chart they overlap until you zoom in. Zooming doesn't uncrowd them on a large chart.
- The chart can't pan past its edge, so a tag or an aim in its bottom right corner may be partly under the zoom buttons. At the highest zoom, a long tag is wider than the view.
- The night's deck may need a scroll in a short window.
- On a narrow phone the deck can jump up and down by a line as the night plays, when the time above it wraps. It has been seen at 320 to 340 pixels wide, and once at 360.
- The hour's keys don't work with Option held.

### Losing a save

- If any of a save is damaged, as when a chart's floats don't add up to five, the page says so, sets it all aside and starts every chart afresh. Clearing the browser's storage starts them afresh with no word.
- If the browser can't save, as when its storage is full, the page says so and plays on. A reload then gives back the floats and the answer that weren't saved.
- A browser that's killed can lose a minute of play, and two tabs that save within milliseconds can lose one change.

### Other releases

- A chart is found to be redrawn only when it's opened. Until then its old answer counts, when the page looks for an unanswered chart to start on.
- A survey from before there were stamps is taken as redrawn only if its stars aren't what its answer would earn in today's bay. So one with no answer, or with one that scores the same in both bays, is shown over the new bay. It gets a stamp when it's next changed.
- If another tab saves a survey of a different bay, this tab can't tell which is newer. It hides that chart and asks for a reload.
- An older release can harm the save, whether it's still running in a tab or you roll back to it:
  - One from before stamps drops them when it saves, along with the stars from redrawn charts.
  - One from before net surveys saves them as cove surveys, and takes a save in which one chart has over three stars to be damaged.
  - One from before night drops saves them as the day's. The floats stay spent and the total stays, but that chart's verdict may then show fewer stars.

## The code

| In site/src | What it has |
|-|-|
| rules/ | The chart, the tide, drifting, the log, the bay, surveys, reports, hauls and the save, with their claims |
| making/ | Random coasts, the solver that steers water round them, and the search for a fair puzzle |
| placing/ | Where the tags, floats and labels go on the chart, how much they're enlarged, and how far to pan |
| drawing/ | Painting on a canvas, by day and by night, and where a float goes on the log |
| app | The page, and the claims about all its handlers |
| game, aiming, float_clock, night | The page's state: the survey, the aim, what the floats have told, and the night's clock |
| frames, keys, double_press | The clocks' frame loop, the chart's keys, and the watch for double presses |
| views/, wording | The markup and its sentences. chart_table stacks the chart's layers, and viewport zooms and pans them |

Tests are in the .tests files beside the code. The page's tests share the steps in playing.tests, and those of the save are in saves.tests.

The page uses Stet's look, icons, dialog, toasts, tooltips, shortcuts, zoomable and data_table. The log isn't a data_table, since it's a plot with floats laid over it. Nor is the list of floats, which is the chart's key and has to stay in the order of the drops. The kind of survey is chosen with segmented buttons and not with tabs, since it has no panel of its own. The two sliders are the browser's own, since widgets/range_slider has two thumbs.

### Checking it

The tests need Chromium.

    stet prove          # proves the claims
    stet test           # runs the tests, in about five minutes
    stet test --scripts # also runs the script in test/
    slow/charts.sh      # checks that charts 1 to 300 have the stamps in slow/stamps.txt

The script in test/ starts a Chromium of its own, and ends its GPU process to make it lose the canvases. **When it's run as root, it starts that Chromium without its sandbox.**

A save holds a chart's number and stamp, and not the bay. So a change to making/ or to the physics redraws charts, and may change the figures that the page's tests expect. The tests pin some bays and slow/charts.sh pins 300, so that such a change is noticed. It's proved that `Bay.keep`, and the checks of the nursery's lead, the biggest bubble and the sea, refuse no bay that keeps their rules.
