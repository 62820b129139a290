# Where the Jellyfish Start

Jellyfish keep clogging a power station's intake at the same stage of the tide. You're the harbor biologist, with eight coves to suspect, five floats, and a chart that shows no currents.

1. **Read the intake's log.** Its pink box is the *clog*: the three hours of three tides running in which most of the swarm came.
2. **Drop a float.** Choose a cove or any spot of water, and an hour. The float reports where it is at each high water, and is timed if it reaches the intake. There aren't enough to try every cove, so think about the ones that each float passes.
3. **Name the nursery.** Night falls, the currents show, and 400 glowing jellyfish make the journey. You can wind it to and fro, see where any other cove's would have gone, and [drop your spare floats](#night-drops).

Spare floats earn stars. Each bay is made from its number, so `?bay=7` is the same puzzle for a friend. Making one usually takes a second or two, and sometimes five or more. Your surveys are kept in the browser.

That's a *cove survey*. Each chart can be played as a [net survey](#net-surveys) instead, in which you follow the swarm's trail from open water.

It's written in Stet, whose pages are experimental, and it has been tried only in Chromium.

    stet run --watch    # serves it at http://127.0.0.1:8080
    stet test           # needs Node 22.15 or later, and Chromium
    stet test --scripts # also runs test/, which ends a Chromium's GPU process to lose the canvases
    stet prove
    slow/charts.sh      # checks that no chart up to 300 has been redrawn by mistake

## Net surveys

- **The first drop fixes the kind,** until the chart is redrawn. Ruling out doesn't, and an answer with no drop counts as a cove survey's. A chart with no drop or answer shows the kind that you last chose since the page loaded, at first a cove survey. Switching takes the aim away.
- **If another tab fixes the other kind, this tab follows.** A drop that was aimed before then is refused, and has to be aimed again.
- **The coves are closed.** No float goes in within eight cells of a mark, in a straight line, and exactly eight is closed. Choosing a cove, by its tag or its mark, lets you name it or rule it out. It takes the aim away and leaves the hour alone.
- **The hour sets the reports.** A float reports six hours after its drop, and then every twelve while it lasts.
- **Each report has a haul:** the earliest tide in which any of the swarm was within three cells of it, or else an empty net. Exactly three counts, and so does a jellyfish's starting place. The instant at which tide 10 ends doesn't, since the log would call that tide 11.
- **Stars are doubled:** two for a right answer, four with a float to spare, and six with three.

On the chart a report's number is in a ring, and its haul is on a flag beside it: T and the tide, or a dash for an empty net. The lowest so far is gold, and so is any that ties with it.

## Night drops

- **A spare float can be dropped at night,** by pointer or keys, as by day. It's refused for the same reasons, and a net survey's closed water stays hatched while a float is left. A tab that hasn't heard of another's answer makes a night drop too.
- **It costs no stars.** The stars and the verdict count the floats that were spare when you named the cove. An answer with no drop stays a cove survey's, and so its night drops are too.
- **Nightfall takes the aim away.** Choosing a cove, by its tag or its mark, then shows its trial. In a cove survey it also aims at the mark, at that cove's hour.
- **A drop plays the night from its start,** with the whole chart in view, in the tab that made it. The list and the log tell of the float at the day's pace, which is ahead of the night's clock, and pausing doesn't hold them up.
- **While a float is left, the chart shrinks to make room for the deck,** in a window that has the log beside it and is at least 640 pixels high. With none left the deck goes, and neither a click on the chart nor its keys aim.

## Crowded floats and reports

- **By day, a float that would overlap an earlier one is drawn beside it,** on a line from its spot. At night each is drawn where it really is.
- **Consecutive reports of one float share a label,** such as "2–10", if each one's own label would meet the next one's, and they have the same haul or none. So more of them share on a small chart, until you zoom in. A shared label is on a line from its first report, and each report keeps its dot.
- **On the intake's log, floats that arrive in the same hour share a block of numbered tiles,** in the middle of that hour's cell. A float that has its hour to itself is a diamond.

## The controls

- **Scrolling the page never changes the aim, the hour or the night.** A finger sets the hour dial or the Time slider when it lifts from a tap, or once it's plainly dragging sideways.
- **A double click or tap on a button does nothing to a slider that moves into its place,** as one may when night falls or a float is dropped at night.
- **The chart follows the keys.** After an arrow on the chart, or Enter on a tag, it pans just far enough to show the aim, at the same zoom. It does the same for a tag that Tab reaches. It stays still if that's already a tenth of the frame from every edge, and the page scrolls too if the window is too short. A click, the hour's keys and a drop by day don't move it, so you can pan away from your aim and drop.
- **If the browser loses its canvases, the chart comes back as it restores them,** with the same aim, zoom and night.

## Known limits

- A label's line may cross a float's number.
- A tag may touch the intake's ring.
- Zooming doesn't uncrowd labels on a large chart.
- The hour's keys don't work with Option held.
- The night's deck may need a scroll in a short window.
- The chart can't pan past its edge, so a tag or an aim in its bottom right corner may be partly under the zoom buttons. At the highest zoom, a long tag is wider than the frame.

## The rules, and what's proved

The proofs are about the game's rules, and stop short of the screen. These gaps are shared by all the rules below:

- **The controls, the clock, the wording and the drawing are only tested.** That includes passing on the chart, cove, spot and hour that you chose, and making one drop for one click.
- **Keeping the save is only tested,** across reloads and between tabs. [Saves](#saves) lists the ways in which it can be lost.
- **The step from a survey to its floats is only tested.** A float's track, reports and hauls are proved for any drop and kind of survey, but not that they're worked out for your survey's own drops and kind.
- **A panic isn't ruled out.** The proofs are about calls that return.

### The water

- **Floats and jellyfish ride exactly the same currents.** It's proved that a track depends only on the bay and on where and when it starts, so a float that starts with a jellyfish stays with it. It's proved that a track ends just when it reaches the intake, the chart's edge or the end of tide 10. How closely it follows the currents is only tested, and nothing moves over a cell each way in a ten-minute step.
- **They never cross land.** It's proved that all of every track is in water, and that the water is worked out from the ground that's drawn. A symbol or a glow can overlap the shore, and the dotted line between reports is a guess and not a track. A pond that's too small to hold a whole cell is drawn blue, but counts as land.

### The bay

Each random bay is checked as it's made, and thrown away if it fails. It's proved that every bay that you get keeps the rules below. That the search ever finds one is only tested, as are the shapes of bays and their currents.

- **Just one cove matches the log, and it's the nursery.** Each of the eight coves lets a *trial* of 20 jellyfish go, and *matches* if over half reach the intake during the clog. That they start round their cove's mark is only tested.
- **The nursery wins clearly.** At least four more of its trial arrive during the clog than of any other cove's.
- **Most of the swarm comes during the clog.** The log counts every arrival of the swarm's 400 jellyfish. Over 200 come during the clog, on at least two of its tides, and no other three hours of three tides are busier.
- **The log's biggest bubble is in the clog.** One outside it may tie, and the clog needn't fill its box.
- **No cove is right beside the sea.** No mark is within six cells, in a straight line, of water where a float is lost at sea.
- **A float from a cove's mark, at that cove's hour, doesn't mislead.** It arrives during the clog just if the cove is the nursery. From any other spot or hour, a float may fit the log or miss it by chance.

### Floats

- **Each drop uses exactly one float.** It's proved that a drop, by day or night, takes one of its own chart's five floats and is recorded with its spot and hour, and that nothing else spends one.
- **A refused drop uses none.** It's proved that a drop is refused just when it's on land, in the intake's ring or in closed water, when no float is left, or when the survey is of another bay or the other kind. A drop on the chart's very edge is taken, and lost at once.
- **A float reports once a tide.** It's proved that it makes every report that it lasts to, from where it really was, and that its fate is its track's. It's proved that the dotted line is made from just the drop, the reports, the arrival and the land.
- **Every haul is true of the swarm.** It's proved that a haul is the earliest tide in which any of the bay's own swarm came within three cells of the report, and is empty just when none did in tides 1 to 10. It's proved that a net survey's reports all have hauls, and that nothing else has one.
- **A haul comes with its report, and never before.** It's proved that no report, haul or fate is given out before its time on the float's clock. Another drop or a reload runs that clock to its end.
- **A night drop goes as it would have by day.** It's proved that naming a cove first changes neither whether a drop is taken, nor any float's track, reports, hauls or fate. That's for a drop of the survey's own kind: once you've answered with no drop, you can't start a net survey.

### Surveys and stars

A chart is *redrawn* when a new release makes another bay from its number. A survey knows its bay by a *stamp*, which is a hash of the water, the landmarks, the nursery and where the trials end up.

- **A survey keeps the kind of its first drop.** It's proved that only a redrawing changes that, and that an answer with no drop counts as a cove survey's.
- **A net survey never holds a drop in closed water.** It's proved that none is taken within eight cells of a mark, and that a saved net survey which has one is never shown.
- **The first answer stands.** It's proved that a cove is named only after you confirm, and that only a redrawing then alters the chart's answer or stars.
- **Only a right answer earns stars.** It's proved that it earns one, two with a float to spare as it's given, and three with three, or twice that in a net survey. It's proved that no change to a survey lowers the total.
- **A survey that has a stamp is never shown over another bay.** It's proved that a drop, a ruling out or an answer records the stamp, and changes no other chart. It's proved that the survey is then shown or added to only for that stamp. That another bay gets another stamp is only tested.
- **A redrawn chart starts afresh, and its stars stay in the total.** It's proved that only a survey of another bay is redrawn, and that it then has five floats, no answer and nothing ruled out, with every other chart as it was. It's proved that no other change to a survey gives a float back. That it happens just once, as the chart opens, is only tested.
- **Only dropping, ruling out, naming or a redrawing changes the save.** The compiler checks that, and that only the deck and the chart's keys drop a float, only the naming panel names or rules out a cove, and only opening a chart redraws it. That each saves its own change and no more is only tested.

### What the chart shows

- **It shows no currents until a cove is named.** The compiler checks that a current is worked out only to make a bay, carry a float or paint the night, and it's proved that the night is painted only after an answer. That nothing else on the day's chart shows a current or the swarm's route is only tested.
- **Nothing gives the nursery away until then.** It's proved that two bays with the same land, marks, station and intake have the same printed chart to draw, whatever their currents and nurseries. That the nursery's mark, tag and sentences are like the other coves' is only tested, on charts 1 and 7.
- **No tag covers a mark,** from 320 pixels wide up. It's proved that the room left for each tag is over a cell from every mark, and meets no other tag's. That there's always room, that a tag stays within it, and that its nearest mark is its own, are only tested.
- **A shared label is true of its reports.** It's proved that a float's reports are split into groups that hold each exactly once, and that all in a group have the same haul. That each label shows its group's numbers and haul, and leaves its dots clear, is only tested.
- **Every float that has reached the intake can be read on the log, at its own tide and hour.** It's proved that a float's mark has the time that it was given, and that floats which share an hour take different places in its block. Where those places are drawn, and that no mark covers another's number, is only tested.
- **The chart pans to what the keys reach.** It's proved of one direction, in whole numbers, that a view which is moved then holds whatever fits in it, and that it isn't moved for what's well inside. Turning that into a pan or a scroll is only tested.

These are only tested:

- **All else under [The controls](#the-controls).** Touch has been tried only in Chromium's emulation, and not on a real phone.
- **The night begins with the whole chart in view,** in any window of at least 320 pixels each way. Floats are drawn over the swarm.
- **Tags keep out of the coves' mouths where there's room.** On a chart between 513 and 751 pixels wide, about one tag in 250 finds no such place near its mark, and takes the nearest that's free.
- **Report numbers and hauls are at least 12 pixels on any screen.** A label that would cover another, a tag, a mark or a float moves aside on a line, and the lowest hauls choose their places first. With dozens of reports on a phone some go far, and if the chart is full they overlap, so zoom in. A float that's on its own spot can hide a dot that's under it.
- **The arrow keys cross the intake's ring,** and a float that was saved inside it stays spent and listed.
- **No sounding is under the compass rose.**

## Saves

What's said here of a tab that's still running an older release goes for a rollback to that release too.

- **A survey from before there were stamps can't say which bay it's from.** It's taken as redrawn only if its stars aren't what its answer would earn in the bay that's there now. So one with no answer, or with an answer that scores the same in both bays, is shown over the new bay. A float of its that's now on land stays spent, and is listed as aground. It gets a stamp when it's next changed.
- **A chart is found to be redrawn only when it's opened.** Until then it counts as answered, when the page picks a chart to start on.
- **If another tab saves a survey of a different bay, this tab hides that chart and asks for a reload.** It can't tell which of the two bays is newer.
- **A tab that's still running the release before stamps drops them when it saves,** along with the stars from redrawn charts.
- **A survey from before there were net surveys is a cove survey.** A tab that's still running such a release doesn't understand the new kind. When it saves it turns net surveys into cove surveys, and it takes a save in which one chart has over three stars to be damaged.
- **A survey from before there were night drops has none,** and its spare floats can be dropped. A tab that's still running such a release counts night drops as the day's, and saves them so. The floats stay spent and the total stays, but that chart's verdict may then show fewer stars.
- **A saved net survey with a drop in closed water is taken to be of another bay,** and starts afresh. The page never writes one.
- **A damaged save is set aside whole.** If any of it is damaged, as when a bay's floats don't add up to five, the page says so and starts every bay afresh. So does clearing the browser's storage, with no word.
- **If the browser can't save,** as when its storage is full, the page says so and plays on. A reload then gives back the floats and the answer that weren't saved.
- A browser that's killed can lose a minute of play, and two tabs that save within milliseconds can lose one change.

## The code

| In site/src | What it has |
|-|-|
| rules/ | The chart, the tide, drifting, the log, the bay, the survey and its kinds, reports and hauls, with their claims |
| making/ | Random coasts, the solver that steers water round them, the search for a fair puzzle, and what of it may be printed |
| app | The page, and the claims about all its handlers |
| game, launch, night, keys, double_press | The page's state, and what changes it |
| drawing/ | The canvas, by day and by night, where the tags, the floats, the reports' labels and the log's marks go, and how far to pan |
| views/, wording | The markup and its sentences |

A save holds a bay's number and stamp, and not the bay. So a change to making/ or to the physics redraws charts, and may change the figures that the page tests expect of charts 1 and 2. A test pins nine bays, so that such a change is noticed. It's proved that `Bay.keep`, and the checks of the nursery's lead, the biggest bubble and the sea, refuse no bay that keeps their rules.

The page uses Stet's look, icons, dialog, toasts, tooltips, shortcuts, zoomable and data_table. Two things that look like tables don't use data_table. The intake's log is a plot with marks laid over it, so it's SVG. The floats are a short list that doubles as the chart's key, and has to stay in the order of the drops. The kind of survey is chosen with the look's segmented buttons and not with tabs, since it has no panel of its own to show. The two sliders are the browser's own, since widgets/range_slider has two thumbs.
