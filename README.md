# The Dog's Railway Timetable

A puzzle in a web page. Fly, a farm collie, wants to race every train on the branch line, but can't
read the timetable. Work it out for her from the few trains that she sees.

1. **Watch.** Each day, pick one place and one hour. Whatever comes by goes in the notebook and on a
   time-and-distance chart.
2. **Draw.** Click a sighting to draw its train, or rule one across the paper. Drag a train to retime
   it, and pull its handles apart to make it wait at a siding. Buttons do all of this too.
3. **Show the stationmaster.** He inks in each train that's exactly right.
4. **Plan Fly's perfect day,** with a mile of racing beside every train, and watch her run it.

There are three sizes of puzzle, with 999 timetables of each. The game is saved in the browser.

    stet run --watch    # serves the page, and needs Node 22.15 or later
    stet test           # runs the tests, some of which need Chromium
    stet prove          # proves the claims
    stet release        # writes the site to site/dist

It's written in Stet, whose pages are experimental. It has only been tried in Chromium.

## The rules

The brief leaves these details open, so they were chosen here.

- The line is 12 miles long, with a siding every 3. A mile takes an express 3 minutes, a local 5 and
  a goods 7. Every train runs from one end to the other. The player is told how many of each there are.
- A stretch of single track holds one train, even if two are going the same way. It goes to the train
  that asks first, and the next may enter in the very minute that it clears.
- A watch from 10:00 includes 10:00, and not 11:00. Replaying a watch costs nothing.
- A drawn train is flagged if it would have been seen during a watch, and wasn't seen doing just
  that. The flag gives that watch's most similar sighting, or says that nothing came.
- Showing the stationmaster costs a day, unless the chart is complete. Par earns three bones, up to
  twice par earns two, and any more earns one.
- On her perfect day, Fly leaves the farm when the line opens and is home by the time it closes. She
  pants for 5 minutes after a race, trots at 8 minutes a mile, and never races on the same mile twice.

## What's proved

These are claims in site/src/rules. They cover the calls that return, and don't rule out a panic.

- A train takes the same time over every mile, and waits only at sidings.
- The scheduler runs every train that's booked, none of them early, and never puts two on a stretch
  at once. Trains that don't share a stretch can't meet or pass at a place inside it.
- A watch notes just the trains that are at its place in its hour, with their true times.
- A drawn train gets a flag from a watch exactly when it would have been seen there and the notebook
  has no such sighting. The flag names one of that watch's sightings, if there are any. A train that's
  right never gets one. Which of several sightings it names is only tested.
- A clash is found exactly when some two drawn trains share a stretch. Which pair and which stretch
  it names is only tested.
- A train that's drawn through a sighting fits it. Moving one side of a wait leaves the other side's
  times alone, and keeps the train within the line's hours.
- The stationmaster inks only real trains, and calls the chart complete exactly when all are drawn.
- A list of races is accepted exactly when Fly can get to each and home in time, with no mile used
  twice. Working out the races' times from the trains is only tested.

Each puzzle is checked as it's made, to see that its trains fit the line's hours and that it has a
perfect day. Times are whole minutes by their type. The timetable repeats because the code that says
what Fly sees isn't told which day it is.

## What's only tested

- A train is held no longer than it has to be. The scheduler is compared with a minute-by-minute model.
- All 2,997 puzzles get made. For a sample of them, the departures alone give the whole timetable,
  and every wait has a train that explains it.
- Snapping, the clues, the hints, and the buttons that hold a train or move it to fit.
- Everything that the page draws or says, and its dragging, touch, undo, saving and second tabs.

## The code

In site/src, rules/ has the railway and the game, with no vars or views. state/ has the saved game and
what's in progress. chart/, scene/ and panels/ draw the page. A saved game holds its puzzle's season
and number and not its trains, so a change to how puzzles are made would spoil saved games.

The page uses Stet's look, icons, dialog, toasts, tabs, tooltips, shortcuts, extra/data_table and
extra/undo. It leaves out extra/zoomable, which pans by dragging, because a drag on the chart draws or
moves a train. On a phone the chart scrolls sideways instead.
