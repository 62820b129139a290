# Where the Jellyfish Start

Jellyfish keep clogging a power station's intake at the same stage of the tide. You're the harbor biologist, with eight coves to suspect, five floats, and a chart that shows no currents.

1. **Read the intake's log.** Its pink box is the *clog*: the three hours of three tides running in which most of the swarm came.
2. **Drop a float.** Choose a cove or any spot of water, and an hour. The float reports where it is at each high water, and is timed if it reaches the intake. There aren't enough to try every cove, so think about the ones that each float passes.
3. **Name the nursery.** Night falls, the currents show, and 400 glowing jellyfish make the journey. You can wind it to and fro, see where any other cove's would have gone, and [drop your spare floats](#night-drops).

Spare floats earn stars. Each bay is made from its number, so `?bay=7` is the same puzzle for a friend. Making one usually takes a second or two, and sometimes five or more. Your surveys are kept in the browser.

That's a *cove survey*. Each chart can be played as a [net survey](#net-surveys) instead, in which you follow the swarm's trail from open water.

It's written in Stet, whose pages are experimental, and it has been tried only in Chromium.

    stet run --watch    # serves it at http://127.0.0.1:8080
    stet test           # needs Node 22.15 or later, and Chromium
    stet prove
    slow/charts.sh      # checks that no chart up to 300 has been redrawn by mistake

## Net surveys

- **The first drop fixes the kind,** until the chart is redrawn. Ruling out doesn't, and an answer with no drop counts as a cove survey's. A chart with no drop or answer shows the kind that you last chose since the page loaded, at first a cove survey. Switching takes the aim away.
- **If another tab fixes the other kind, this tab follows.** A drop that was aimed before then is refused, and has to be aimed again.
- **The coves are closed.** No float goes in within eight cells of a mark, in a straight line, and exactly eight is closed. Choosing a cove, by its tag or its mark, lets you name it or rule it out. It takes the aim away and leaves the hour alone.
- **The hour sets the reports.** A float reports six hours after its drop, and then every twelve while it lasts.
- **Each report has a haul:** the earliest tide in which any of the swarm was within three cells of it, or else an empty net. Exactly three counts, and so does a jellyfish's starting place. The instant at which tide 10 ends doesn't, since the log would call that tide 11.
- **Stars are doubled:** two for a right answer, four with a float to spare, and six with three.

On the chart a report's number is in a ring, and its haul is on a flag beside it: T and the tide, or a dash for an empty net. The lowest so far is gold, and so is any that ties with it.

## Night drops

- **A spare float can be dropped at night,** by pointer or keys, as by day. It's refused for the same reasons, and a net survey's closed water stays hatched while a float is left. A tab that hasn't heard of another's answer makes a night drop too.
- **It costs no stars.** The stars and the verdict count the floats that were spare when you named the cove. An answer with no drop stays a cove survey's, and so its night drops are too.
- **Nightfall takes the aim away.** Choosing a cove, by its tag or its mark, then shows its trial. In a cove survey it also aims at the mark, at that cove's hour.
- **A drop plays the night from its start,** with the whole chart in view, in the tab that made it. The list and the log tell of the float at the day's pace, which is ahead of the night's clock, and pausing doesn't hold them up.
- **While a float is left, the chart shrinks to make room for the deck,** in a window that has the log beside it and is at least 640 pixels high. With none left the deck goes, and neither a click on the chart nor its keys aim.

## Crowded floats and reports

- **By day, a float that would overlap an earlier one is drawn beside it,** on a line from its spot. At night each is drawn where it really is.
- **Consecutive reports of one float share a label,** such as "2–10", if each one's own label would meet the next one's, and they have the same haul or none. So more of them share on a small chart, until you zoom in. A shared label is on a line from its first report, and each report keeps its dot.

## The rules, and what's proved

- **Floats and jellyfish ride exactly the same currents.** It's proved that every track, whether of a float, the swarm or a trial, is what one function makes of its starting place and hour. A float that starts with one of the swarm stays with it to the end, and a track ends just when it reaches the intake, the chart's edge or the end of the tenth tide. That each step follows the currents accurately is only tested, and the fastest water carries things at most a cell each way in a step.
- **They never cross land.** It's proved that every position on a track is in water, and so is everything between one position and the next, whatever the currents are. It's proved that the water is worked out from the ground that's drawn, and only tested that the drawn shore keeps out of it. A symbol or a glow can overlap the shore, and the dotted line between two reports is a guess and not a track. A pond that's too small to hold a whole cell is drawn blue, but counts as land.
- **A bay is kept only if a single cove matches the log.** A cove *matches* if more than half of its trial release reaches the intake during the clog. It's proved that every bay has eight coves and a trial of 20 jellyfish from each, and that the nursery's is the only one that matches. That the jellyfish start round their cove's mark is only tested.
- **Most of the swarm comes during the clog.** It's proved that the swarm has 400 jellyfish, that the log holds and counts their arrivals, that over 200 come during the clog, on at least two of its tides, and that no other three hours of three tides on the log are busier.
- **The nursery wins clearly.** It's proved that at least four more of its trial fit the log than of any other cove's.
- **The log's biggest bubble is in the clog.** It's proved that no hour outside the clog is busier than the busiest inside it. A tie is fine, and the clog needn't fill its box.
- **No cove is right beside the sea.** It's proved that no mark is within six cells of water where a float is lost at sea. That's measured in a straight line, over land or water, to the nearest spot of it.
- **A float doesn't mislead.** It's proved that one that's dropped on a cove's mark, at that cove's hour, arrives during the clog if and only if the cove is the nursery.
- **A float reports once a tide.** It's proved that it has one report for each high water that it lasts to, or in a net survey for six hours after its drop and every twelve after that, and that's where it really was. Its dotted line has a leg to each report, and one to the intake if it gets there, each made from just its two ends and the chart. No leg or fate is told before its time, and the fate that's told is the track's. The page's clock, and how it draws and words these, are only tested.
- **Every haul is true of the swarm.** It's proved that each report of a net survey has a haul, and that no arrival or cove survey's report does. It's proved that some jellyfish of the bay's own swarm was within three cells of the report in that tide and none in an earlier one, and that the net is empty just when none came that near in tides 1 to 10. That the night draws that swarm, and that the page words and flags each haul rightly, are only tested.
- **A haul comes with its report, and never before.** The compiler checks that a haul is worked out only for a float's reports. The page can get one only by asking what has been heard by some time, and it's proved that this gives no report that isn't yet due. That the page asks with its clock's time, and picks the lowest from just those hauls, is only tested.
- **A survey keeps the kind of its first drop.** It's proved that a drop gives the survey the kind that it was aimed under, that nothing but a redrawing changes that, and that a survey with no drop by day counts as a cove survey. Which kind a fresh chart shows, and that a tab follows another, are only tested.
- **A net survey never holds a drop in closed water.** It's proved that none is taken within eight cells of a mark, and that whatever was saved, a net survey that has one is never given out for that bay. The hatching on the chart is only tested.
- **Each drop uses exactly one float.** It's proved that a drop, by day or night, takes one of its own bay's five floats, is recorded with its spot and hour, and changes no other bay. It's refused just when it's on land, the intake would catch it at once, no float is left, the survey is of another bay or the other kind, or the water is closed, and then it takes none. Nothing else that's done to a survey spends a float. That one click makes one drop, where it was aimed, and that a reload or a second tab gives none back, are only tested. So is that the arrow keys cross the intake's ring, and that a float which was saved inside it stays spent and listed.
- **A night drop goes as it would have by day.** It's proved that naming a cove first changes neither whether a drop of the survey's kind is taken, nor any float's track, reports, hauls or fate. The night's controls, its beginning again, and what the list and the log say of the float are only tested.
- **The first answer stands.** It's proved that the page names a cove only after you confirm, that nothing but a redrawing alters a survey's answer or its stars, not even a night drop, and that naming or ruling out a cove changes no other bay. Only a right answer earns stars: one, two with a float to spare when it's given, and three with three, or twice that in a net survey. That the page passes on the bay and cove that you chose, and shows the total, is only tested.
- **A survey that remembers its bay is never shown over another.** It's proved that a drop, a ruling out or an answer records its bay's *stamp*, and that the survey is then given out or added to only for that stamp. The stamp is a hash of the water, the landmarks, the nursery and where the trials end up. That another bay gets another stamp, and that the page asks for the bay that it shows, are only tested.
- **A redrawn chart starts afresh, and its stars stay.** It's proved that no change to a survey lowers the total, and that only a redrawing gives a float back or takes an answer away. It's proved that only a survey of another bay is redrawn, and that this leaves five floats, no answer, nothing ruled out, the new stamp, the same total and every other chart as it was. That the page does so as the chart opens, says so, and doesn't repeat it after a reload or in another tab, is only tested.
- **Only dropping, ruling out, naming or a redrawing changes the save.** The compiler checks that one function writes to storage, and that only those four call it. It checks that only the deck and the chart's keys drop a float, only the naming panel names or rules out a cove, and only opening a chart redraws it. That each of the four saves its own change and no more is only tested.
- **The chart shows no currents until a cove is named.** The compiler checks that the page works out a current only to make a bay, carry a float or paint the night, and it's proved that the night is painted only for a survey that has an answer. That wouldn't stop new code from drawing a flow's or a track's raw numbers, so tests read a pixel in each cell of water, and expect nothing over the sheet but the floats' legs and the aim. They also count the reports' labels.
- **Nothing gives the nursery away until a cove is named.** The sheet is drawn from the land, the marks, the station and the kind of survey alone, and it's proved that two bays which share those give it the same input, whatever their currents and nurseries. That the nursery's mark, tag and sentences are like the other coves' is only tested, on chart 1, and its tag and sentences in a net survey of chart 7. So is that the hauls you've heard are all that the chart shows of the swarm's route.
- **The night begins with the whole chart in view,** in any window of at least 320 pixels each way. The chart zooms out, shrinks to fit a short window, and is scrolled to. That's only tested.
- **No tag covers a mark,** from 320 pixels wide up. It's proved that the room left for each tag is over a cell from every mark, and meets no other tag's. That there's always room, that a tag stays within it, and that its nearest mark is its own, are only tested.
- **Tags keep out of the coves' mouths where there's room.** That's only tested. On a chart between 513 and 751 pixels wide, about one tag in 250 finds no such place near its mark, and takes the nearest that's free.
- **A shared label is true of its reports.** It's proved that a float's reports are cut into runs that have each report exactly once, and that all in a run have the same haul. That the cuts are where the crowding stops, that each run's label shows its numbers and haul and leaves its dots clear, and that floats on one spot are drawn apart, are only tested. A float that's on its own spot can hide a dot that's under it.
- **Report numbers and hauls are at least 12 pixels on any screen.** A label that would cover another, a tag, a mark or a float moves aside on a line, and the lowest hauls choose their places first. With dozens of reports on a phone some go far, and if the chart is full they overlap, so zoom in. That's only tested, and so is that no sounding is under the compass rose, and that floats are drawn over the swarm.

The rules about coves, the clog and the honest float hold because each random bay is checked as it's made, and thrown away if it fails. It's proved that `Bay.keep`, and the checks of the lead, the bubble and the sea, refuse no bay that keeps their rules. That the search ever finds one is only tested. So are the shapes of bays, the flow of their water, and the rest of what the page draws and says.

The proofs are about calls that return, and don't rule out a panic.

## Saves

- **A survey from before there were stamps can't say which bay it's from.** It's taken as redrawn only if its stars aren't what its answer would earn in the bay that's there now. So one with no answer, or with an answer that scores the same in both bays, is shown over the new bay. A float of its that's now on land stays spent, and is listed as aground. It gets a stamp when it's next changed.
- **A chart is found to be redrawn only when it's opened.** Until then it counts as answered, when the page picks a chart to start on.
- **If another tab saves a survey of a different bay, this tab hides that chart and asks for a reload.** It can't tell which of the two bays is newer.
- **A tab that's still running the release before stamps drops them when it saves,** along with the stars from redrawn charts.
- **A survey from before there were net surveys is a cove survey.** A tab that's still running such a release doesn't understand the new kind. When it saves it turns net surveys into cove surveys, and it takes a save in which one chart has over three stars to be damaged.
- **A survey from before there were night drops has none,** and its spare floats can be dropped. A tab that's still running such a release counts night drops as the day's, and saves them so. The floats stay spent and the total stays, but that chart's verdict may then show fewer stars.
- **A saved net survey with a drop in closed water is taken to be of another bay,** and starts afresh. The page never writes one.
- **A damaged save is set aside whole.** If any of it is damaged, as when a bay's floats don't add up to five, the page says so and starts every bay afresh. So does clearing the browser's storage, with no word.
- A browser that's killed can lose a minute of play, and two tabs that save within milliseconds can lose one change.

## The code

| In site/src | What it has |
|-|-|
| rules/ | The chart, the tide, drifting, the log, the bay, the survey and its kinds, reports and hauls, with their claims |
| making/ | Random coasts, the solver that steers water round them, the search for a fair puzzle, and what of it may be printed |
| app | The page, and the claims about all its handlers |
| game, launch, night, keys | The page's state, and what changes it |
| drawing/ | The canvas, by day and by night, and where the tags, the floats and the reports' labels go |
| views/, wording | The markup and its sentences |

A save holds a bay's number and stamp, and not the bay. So a change to making/ or to the physics redraws charts, and may change the figures that the page tests expect of charts 1 and 2. A test pins nine bays, so that such a change is noticed.

The page uses Stet's look, icons, dialog, toasts, tooltips, shortcuts, zoomable and data_table. Two things that look like tables don't use data_table. The intake's log is a plot with marks laid over it, so it's SVG. The floats are a short list that doubles as the chart's key, and has to stay in the order of the drops. The kind of survey is chosen with the look's segmented buttons and not with tabs, since it has no panel of its own to show.
