# The Dog's Railway Timetable

A puzzle in a web page. Fly, a farm collie, wants to race every train on the branch line, but can't
read the timetable. Work it out for her from the few trains that she sees.

1. **Watch.** Each day, pick one place and one hour. Whatever comes by goes in the notebook and on a
   time-and-distance chart.
2. **Draw.** Click a sighting to draw its train, or rule one across the paper. Drag a train to retime
   it, and pull its handles apart to make it wait at a siding. Buttons do all of this too. Ink a train
   that you've finished with, so that it can't be knocked. If you're stuck, ask the signalman what's certain.
3. **Show the stationmaster.** He inks in each train that's exactly right.
4. **Plan Fly's perfect day,** with a mile of racing beside every train, and watch her run it.

There are three sizes of puzzle, with 999 timetables of each. The game is saved in the browser, whose
crash can lose the last minute of play.

    stet run --watch    # serves the page, and needs Node 22.15 or later
    stet test           # runs the tests, some of which need Chromium
    stet prove          # proves the claims
    stet release        # writes the site to site/dist

It's written in Stet, whose pages are experimental. It has only been tried in Chromium.

## The rules

The brief leaves these details open, so they were chosen here.

- The line is 12 miles long, with a siding every 3. A mile takes an express 3 minutes, a local 5 and
  a goods 7. Every train runs from one end to the other. The player is told how many of each there are.
- A stretch of single track holds one train, even if two are going the same way. It goes to the train
  that asks first, and the next may enter in the very minute that it clears. A train only ever waits for
  one other, which entered the stretch ahead before the wait began and clears it as the wait ends.
- A watch from 10:00 includes 10:00, and not 11:00. Replaying a watch costs nothing.
  A watch or a perfect day that's playing waits while a dialog is open.
- A pencilled train gets one flag at most from each watch, for the first of these reasons that holds.
  A watch's flags are held back while it plays.
  1. It would have been seen during the watch, and wasn't seen doing just that. The flag gives that
     watch's most similar sighting, or says that nothing came.
  2. Just one train of its kind isn't yet in ink, so a sighting of that kind that no inked train fits
     must be of that one, and the pencilled train doesn't fit it. A copy of an inked train is let off.
  3. It's on a stretch while a train that Fly saw had it, whether or not that one is drawn. A sighting
     between sidings shows when its train entered and cleared that stretch. At a siding or an end of the
     line, an arrival shows this for the stretch behind, and a departure for the stretch ahead. A train
     of the same kind and direction that enters in the same minute is let off.

  For the last two, the flag gives the first such sighting on the page, and the stretch behind before
  the one ahead. Nothing that takes longer reasoning is flagged, such as putting two watches together,
  following a train past a siding or working out who was waited for. So a train with no flag may still
  be one that the notebook rules out.
- The chart shades the track that a sighting shows to be taken, as in the third reason. The finished
  chart, on which the perfect day is planned, has no shading and no key.
- A train's departure time is written at the end where it sets out, and a short stroke joins the two.
  Times that would run together move apart, and stay in order and on the paper.
- A flag offers "Move it to fit" if moving the whole train, or one side of just one siding, would put it
  on the flag's sighting (see Limits). It doesn't if another drawn train already fits that sighting.
- Neither that button nor a clash's "Hold" is offered unless the train would still fit each sighting that it
  fits now. Another from the same watch won't do. The card stays.
- Showing the stationmaster costs a day, unless the chart is complete. Par earns three bones, up to
  twice par earns two, and any more earns one. A game in which the signalman has ever been on earns two
  at most, and its score says why.
- On her perfect day, Fly leaves the farm when the line opens and is home by the time it closes. She
  pants for 5 minutes after a race, trots at 8 minutes a mile, and never races on the same mile twice.
- Where several of the player's trains are within reach of a click, tap or drag, the nearest line gets it,
  and lights up under the pointer. In the margin, a train's departure time and its stroke count as its
  line. Of two in pencil that lie on each other, the later drawn gets it. A hollow dot comes before any
  line, and a press goes through the stationmaster's ink.
- A handle gets a press on its triangle. Beside the triangle, it gets one only if no other train of the
  player's is nearer, and otherwise the nearest line does.
- A click on the finished chart goes to the nearest train's nearest mile, which is the one that lights up
  and is named under the pointer. A click out along a wait picks no race, and nor does one that slides off
  its mile. A tap counts where the finger landed.
- A hint plans one more race. It moves one of the player's only if no perfect day has them all, and
  then says so. The plan has no Undo.
- A saved game that can't be read gives way to a new one, and a notice says so until it's dismissed or
  the player makes a move, such as a watch or a drawn train. The save is only replaced by a move, so a
  reload before then brings the notice back. Its text is then kept in the browser, under `game.unread`.
- A saved game that has inked a train that doesn't run, inked one twice or refused one that does run,
  loses just those marks.
- Every tab plays the same game. One that has missed another's save drops the player's next change,
  shows the newest game and says so.
- A second finger that lands anywhere on the page before the first has begun to drag makes a pinch. It zooms
  the page, and is no step for Undo. A drag that's already under way stays with its finger.
- On a phone, the chart scrolls to keep the picked hour in view, and a row of the notebook takes two lines.

These must always hold:

- A press right on one of the player's trains, or on a mile of the finished chart, never changes another
  train or its race, unless that one's line or handle is drawn there too.
- A card's button never takes a train off a sighting that it fitted.
- A pinch never changes a train.

## Limits

- "Move it to fit" moves a train only to a time that Fly saw, so it won't supply the unseen end of a wait.
- A wait that begins in the minute that another train enters the track ahead gets no card.
- A hint may move more races than it has to.
- One damaged train loses the whole save.
- A click that makes the window's scroll bar appear can nudge a train, which Undo takes back.

## The player's own ink

"Ink it", in a pencilled train's panel, draws over the pencil. "Back to pencil" takes the ink off again.
Each is one step for Undo and Redo, and the ink is saved with the game. New games and old saves have none.

- The train is drawn solid like the stationmaster's, but with small ticks across it, and it has no handles.
  No drag, key, button or card moves it, turns it round or rubs it out. Its cards stay, without their buttons.
- A click on it, or on its name in the Timetable tab, opens its panel. A swipe that starts on it scrolls the
  chart, and opens nothing. Where a pencilled train crosses it or lies on it, a press goes to the pencilled one.
- It's still a guess. **In every other rule here, it counts as pencilled, and "ink" means the stationmaster's.**
  So it gets flags and the signalman's marks, makes nothing certain, and doesn't complete the chart.
- When the advice is to change a train, and none that it could mean is in pencil, it says what's wrong and to
  press "Back to pencil" first. It could mean any flagged train, either train of any clash, any of a kind that
  has too many, or any that the signalman has ruled out.
- Any pencilled train can be inked, even one that's flagged or refused. Of two that are just alike, only
  the one whose panel is open is inked.
- The stationmaster makes it his if it's right, and otherwise puts it back in pencil, so a visit leaves none
  of the player's ink. Copies of a right train become his one train, as they do in pencil.
- The save keeps an inked train among the pencilled ones, so an older build would show it in pencil.

These must always hold:

- A train in the player's ink keeps its times, and stays on the chart, until it's back in pencil or the
  game is replaced.
- Inking a train never changes the days or the bones.

## The signalman

"Ask the signalman" is a switch that's offered until the chart is complete. It costs no day. The first
time in a game, it warns of the bone that it costs, and the player may cancel. The switch and its cost
are saved with the game. A new game starts with neither, even of the same timetable, and so does an old save.

A run is a train's trip over one stretch: its kind, direction and entering minute. He starts with every
train that keeps to the line's hours and would get no flag, and strikes trains out until nothing changes.
A train is certain if it's in ink, or is the only one left that fits some sighting. A run is known if a
certain train makes it, or if every train left that fits some sighting does. A train is struck out if:

1. it shares a stretch with another train that's certain, or with a known run that it doesn't make; or
2. some stretch has as many known runs of its kind as there are trains of that kind, and it makes none
   of them; or
3. it has a wait, and no train left enters the stretch ahead before that wait begins and clears it as
   the wait ends.

**He goes no further.** He never supposes a train to see what would follow, or tries to put a whole
timetable together, and the pencil and the stationmaster's refusals play no part. So a train that he
calls possible may be in no timetable that fits the notebook, and open track may be sure to be empty.

While he's on:

- Each minute of each stretch is taken if a known run has it, or else open if a train left is on it, or
  else empty. The chart shows which, and the Track tab lists the times. A span includes its first minute
  and not its last, and those that touch are joined.
- Each pencilled train is marked "certain", "possible" or "ruled out". It's ruled out if it isn't among
  those left, or the stationmaster has refused it.
- "Where next?" picks the unwatched place and hour at which the trains left that aren't certain could give
  the most different sightings. Ties go to the earliest hour, then the place nearest Market Wagging. It's
  disabled once every train is certain. Like any pick, it ends a watch that's playing, which then counts.
- The page says how many trains are certain. Where the advice would suggest the stationmaster but a
  pencilled train isn't certain, it says to move one that's ruled out, or else to watch again.

A new watch counts for none of this, nor for the shading, until it stops playing. One that's being
replayed goes on counting.

These must always hold:

- He's never wrong. No real train is ruled out, a certain train is real, taken track has a train on it,
  and empty track has none.
- He and the shading give away nothing beyond the notebook, the stationmaster's marks and the number of
  each kind.
- A game that has had his help never earns three bones.

## What's proved

These are claims in site/src/rules. They cover the calls that return, and don't rule out a panic. They
stop at the rules: that the page passes them the right trains and days, and draws all that they
answer, is only tested. Here, "ink" is the stationmaster's, unless it's called the player's.

- **Trains.** A train takes the same time over every mile, and waits only at sidings. Times are whole
  minutes by their type.
- **The scheduler** runs every train that's booked, none of them early, and never puts two on a stretch
  at once. Trains that don't share a stretch can't meet or pass at a place inside it. A stretch goes to
  the train that asks first. Who wins a tie is only tested.
- **Waits.** In every puzzle, a train waits at a siding only while the stretch ahead is taken, and
  leaves in the minute that another train clears it. A drawn wait gets question marks exactly when no
  drawn train clears the stretch as it ends. If a drawn train stands while no drawn train is on the
  stretch ahead, the first minute of that is found.
- **The advice** to show the stationmaster is given only when:
  - there are just as many drawn trains of each kind as really run, and every sighting has one that fits it;
  - they share no stretch, and wait only while the track ahead is taken;
  - no pencilled one is flagged or refused, and with the signalman on, each is certain.

  Without the signalman, such a chart may still be wrong. That the right chart gets the advice is only tested.
- **The advice to change a train** that's flagged, clashing, one too many or ruled out is given only if such a
  train is free of the player's ink. It's to press "Back to pencil" first only if none is. That either is
  given when it should be, and the words for it, are only tested.
- **A watch** notes just the trains that are at its place in its hour, once each, in order and with
  their true times. While it plays, its page shows no time that's still to come, and at the end it's whole.
- **The notebook** has one page for each day's watch, with that day's number. The same watch shows the
  same trains on every day. Watching an hour again costs nothing, and changes nothing.
- **Flags.** A train that's right never gets one, whatever has been watched or inked. Two timetables
  that give the same notebook and the same number of each kind give the same flags, with the same ink.
  A train gets one at most from each page, which gives that page's day and watch, and names a sighting
  on it, or none if nothing came. It does get one:
  - if it would have been seen, and the page has no such sighting. That reason comes first, and gives
    what the train would have been seen doing and the most similar sighting.
  - if just one real train of its kind is left to ink, and it misses a sighting of that one. A copy of an
    inked train is let off, and a sighting that an inked train fits doesn't count.
  - if it shares a stretch with a train that Fly saw enter it, clear it or go along it, unless they have
    the same kind and direction and enter together. The times that a sighting gives for a stretch are true.

  It's only tested that a wrong train gets no other flags, which of the last two reasons and which
  sighting they give, and how similarity is measured.
- **The signalman is never wrong,** in any puzzle, with any pages of its notebook and any true marks. He
  rules out no real train, and a train that he calls certain is real. Taken track has a train on it, and
  track that's neither taken nor open has none. The track that's shaded without him has a train on it too.
  "Where next?" picks only an unwatched hour in which the line is open.

  It's only tested that he strikes out all that his rules say and no more, and so finds each train that
  they make certain, that the shading misses no sighting, and that "Where next?" picks the best watch.
- **He gives nothing away.** He's told only the season, the notebook, the ink and the number of each kind,
  and two timetables with the same numbers tell him the same. His marks also use the refusals, and the
  shading without him uses only the notebook. Holding back a watch that's playing is only tested.
- **The cost of his help.** A game earns three bones exactly when it's within par and has had no help. He's
  on only in a game that has had help. No use of the switch, watch, visit to the stationmaster or check of a
  save takes that back. That it lasts through a reload and reaches other tabs is only tested.
- **Clashes.** Each pair of drawn trains that share a stretch is listed once, at the first stretch
  where they do, and no other pair is.
- **Drawing.** A train that's drawn through a sighting fits it. A move keeps the train's kind and
  direction, leaves the other side of a wait alone, and goes the whole way unless the wait or the
  line's hours run out.
- **The cards' buttons.** "Move it to fit" puts the train on its flag's sighting, and isn't offered if a drawn
  train already fits that one. "Hold" makes the train leave as the other clears, and is found whenever a wait
  at the siding before would do. After either, the train still fits each sighting that it did. That "Move it
  to fit" is offered when it should be is only tested.
- **The player's ink.** When any train is drawn, moved or rubbed out, those in the player's ink keep their
  times and their ink. That rests on a rule that's checked on every change, including Undo and Redo. The rule
  never stops ink from going on or coming off, or a step from being undone. Drawing and inking change nothing
  else in the game, such as the days or the bones. A visit to the stationmaster leaves each train that was in
  the player's ink on the chart, in his ink or in pencil.

  It's only tested that "Ink it" and "Back to pencil" change just the chosen train, that the other trains can
  still be changed, and that the page offers no way to move one that's in the player's ink.
- **The stationmaster** inks every right train that's drawn and no other, and leaves the wrong ones in
  pencil, refused. He calls the chart complete exactly when all are drawn, and otherwise takes a day.
  A chart counts as new, and so worth showing him, exactly when he'd ink or refuse another train.
- **A save,** once it's opened, keeps the ink on each real train, has none on any other, and has no real
  train marked as refused. Its chart is complete exactly when every real train was in ink.
- **The perfect day.** A plan is accepted exactly when it races every train on a mile of its own, and
  by the trains' real times, Fly can get from the farm to each race, from each to the next, and home.

## What's checked as it runs

A puzzle is made again until it has its season's number of trains, they fit the line's hours, each
wait is for one train, and it has a perfect day. So no puzzle lacks those, but that the search ends is only
tested. A saved game is checked as it's read, for trains that go too fast and pencilled ones outside the
line's hours. Each change is checked against the newest save before it's made, and the compiler allows no
other way to save. A change that would move or rub out a train in the player's ink is refused.

## What's only tested

- All 2,997 puzzles get made, each has all three kinds of train, and its departures alone give its whole
  timetable. A fingerprint of each season pins every train's times, natively and as JavaScript.
- The scheduler and the flags each agree with a minute-by-minute model.
- The signalman and "Where next?" agree with a model that lists every train, in twelve games that leave
  few enough to list.
- His speed. In the hardest Harvest games that a search found, he took under 0.4 seconds in Chromium on a
  desktop machine, and so did "Where next?". The gate fails only if the two take 5 seconds. Drawing and
  dragging don't make him reason again, which was checked by hand with `stet profile`.
- The figures in the rules above, such as the trains' speeds, par and the bones.
- The page agrees with a plain model of the player's ink, over random steps with Undo, Redo and reloads.
- Which train, handle or mile gets a press, and lights up or is named. The page agrees with a plain model of
  what's nearest, at random points on crowded charts. Every mile of generated puzzles can be picked.
- No pinch changes the game, whatever its fingers land on. That it zooms was checked by hand, and so was
  how far from a lone train a finger can land. Touch has only been tried in Chromium's emulation.
- Departure times keep apart, in order and on the paper, for generated charts.
- Snapping, the hints and the rest of the advice.
- Everything that the page draws or says, including the chart's scale in each season, and its dragging,
  touch, undo, saving, second tabs and the notice of a save that can't be read.

## The code

In site/src, rules/ has the railway and the game, with no vars or views. state/ has the saved game and
what's in progress. chart/, scene/ and panels/ draw the page. The browser says whether a press is within
reach of a train, and chart/aim.stet says which is nearest. A saved game holds its puzzle's season and
number and not its trains, so a change to how puzzles are made would spoil saved games. The
fingerprints in rules/puzzle.tests are there to stop one.

The page uses Stet's look, icons, dialog, toasts, tabs, tooltips, shortcuts, extra/data_table and
extra/undo. It leaves out extra/zoomable, which pans by dragging, because a drag on the chart draws or
moves a train. On a phone the chart scrolls sideways instead. The signalman's warning is a dialog like the
others and not `dialog.confirm`, so that it pauses a watch, and closes if another tab changes the game.
