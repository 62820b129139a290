# Where the Jellyfish Start

Jellyfish keep clogging a power station's intake at the same stage of the tide. You're the harbor biologist, with eight coves to suspect, five floats, and a chart that shows no currents.

1. **Read the intake's log.** Its pink box is the *clog*: the three hours of three tides running in which most of the swarm came.
2. **Drop a float.** Choose a cove or any spot of water, and an hour. The float reports where it is at each high water, and is timed if it reaches the intake. There aren't enough to try every cove, so think about the ones that each float passes.
3. **Name the nursery.** Night falls, the currents show, and 400 glowing jellyfish make the journey. You can wind it to and fro, and see where any other cove's would have gone.

Spare floats earn stars. Each bay is made from its number, so `?bay=7` is the same puzzle for a friend. Making one usually takes a second or two, and sometimes five or more. Your surveys are kept in the browser.

It's written in Stet, whose pages are experimental, and it has been tried only in Chromium.

    stet run --watch    # serves it at http://127.0.0.1:8080
    stet test           # needs Node 22.15 or later, and Chromium
    stet prove

## The rules, and what's proved

- **Floats and jellyfish ride exactly the same currents.** It's proved that every track, whether of a float, the swarm or a trial, is what one function makes of its starting place and hour. A float that starts with one of the swarm stays with it to the end. That this function follows the currents accurately is only tested.
- **They never cross land.** It's proved that every position on a track is in water, and so is everything between one position and the next, whatever the currents are. That the drawn shore keeps out of that water is only tested. A symbol or a glow can overlap the shore, and the dotted line between two reports is a guess and not a track.
- **A bay is kept only if a single cove matches the log.** A cove *matches* if more than half of its trial release reaches the intake during the clog. It's proved that every bay has a trial from each cove, that the nursery's is the only one that matches, and that the log holds the arrivals of the swarm that you watch. Finding the log's busiest hours is only tested.
- **Each drop uses exactly one float.** It's proved that a drop takes one float from its own bay and none from another, and that a refused drop takes none. A drop is refused just when it's on land, no float is left, or a cove has been named. That one click makes one drop, and that a reload or a second tab gives none back, are only tested.

Three more things are proved.

- A float has one report for each high water that it lasts to, and that's where it really was.
- A float that's dropped on a cove's mark, at that cove's hour, arrives during the clog if and only if the cove is the nursery.
- A survey keeps the first cove that's named.

The single match and the honest float hold because each random bay is checked, and thrown away if it fails. That the search ever finds one is only tested. So are the shapes of bays, the flow of their water, the stars, and all that the page draws and says.

## The code

| In site/src | What it has |
|-|-|
| rules/ | The chart, the tide, drifting, the log, the bay and the survey, with their claims |
| making/ | Random coasts, the solver that steers water round them, and the search for a fair puzzle |
| game, launch, night, keys | The page's state, and what changes it |
| drawing/ | The canvas, by day and by night |
| views/, wording | The markup and its sentences |

A save holds a bay's number and not the bay. So a change to making/ or to the physics puts new bays under old saves, and changes the figures that the page tests expect of charts 1 and 2.

The page uses Stet's look, icons, dialog, toasts, tooltips, shortcuts, zoomable and data_table. Two things that look like tables don't use data_table. The intake's log is a plot with marks laid over it, so it's SVG. The floats are a short list that doubles as the chart's key, and has to stay in the order of the drops.
