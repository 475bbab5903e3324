# The Dog's Railway Timetable

This is a puzzle in a web page, for people who like railways and deduction. Fly, a farm collie, wants to
race every train on the branch line, but she can't read the timetable. You work it out for her from the
few trains that she sees, and then plan a day on which she races them all.

## Starting it

The game is written in Stet, whose pages are experimental, and it needs Node 22.15 or later. Run the first
of these commands in this folder, and open the address that it prints.

    stet run --watch    # serves the page
    stet test           # runs the tests, some of which need Chromium
    stet prove          # proves the claims
    stet release        # writes the site to site/dist

There are three sizes of puzzle, called Spring, Summer and Harvest, with 999 timetables of each.
"New timetable" chooses one. The game is saved in the browser.

## How to play

Time runs across the chart, and the line runs down it from Market Wagging to Port Biscuit. A down train
goes that way, and an up train goes the other. The track from one siding or end to the next is a stretch.

1. **Watch.** Each day, pick one place and one hour. Each train that comes by is a sighting, which goes
   in the notebook and is a hollow dot on the chart.
2. **Draw.** Click a dot to draw its train in pencil, or rule one across the paper. Drag a train to retime
   it, and pull its ◁ ▷ handles apart to make it wait at a siding. Buttons do all of this too. Cards beside
   the chart say what's wrong, and a line of advice above it says what to try next. "Ink it" puts a train
   in the player's ink, so that you can't knock it. If you're stuck, ask the signalman what's certain.
3. **Show the stationmaster.** Each train that's exactly right goes into the stationmaster's ink. The
   fewer days you take to find them all, the more bones you earn.
4. **Plan Fly's perfect day,** with a mile of racing beside every train, and watch her run it.

### An example

The first game is Spring No. 6, which has two expresses, a local and a goods. If you've played before,
press "New timetable", choose Spring, enter 6 and press "Start".

1. Set "Wait at" to Houndsley Siding and "during" to 10:00–11:00, and press "Watch the line". Let the
   hour play, or press "Skip to the end". Fly's notebook, under the chart, now has an up express that
   waited from 10:42 to 10:55, and a down local that passed at 10:55.
2. Press "Draw it" beside the express, and a card asks "What is it waiting for?" Press "Draw it" beside
   the local, and the card goes, because the express was waiting for that train.
3. Watch Home Farm during 11:00–12:00. The express that passed at 11:07 is already drawn, so draw the
   goods that passed at 11:40. A card says "Two trains on one track". Press its button, "Hold the up
   express until 11:26". You've now found a wait that Fly never saw.
4. Watch Market Wagging during 12:00–13:00, and draw the down express that set out at 12:21.
5. Press "Show the stationmaster". You earn three bones, and the score says "You charted 4 trains in
   3 days. Par is 5."
6. Press "Plan her perfect day", and choose these races from the lists beside the chart.

   | Train              | Race                 |
   |--------------------|----------------------|
   | 10:10 down local   | 10:40 Fetcham Siding |
   | 10:33 up express   | 11:04 Fetcham Siding |
   | 11:05 down goods   | 11:33 Badger Wood    |
   | 12:21 down express | 12:45 Cider Orchard  |

7. Press "Run the day". At its end, the page says "Fly raced all 4 trains, covered 14 miles, and was home
   at 13:25."

## The rules that must always hold

The first four come from SPEC.md.

- The timetable repeats exactly each day, in whole minutes.
- Trains keep steady speeds, and pass each other only at sidings.
- The scheduler holds trains at sidings, so that two never share a stretch, even going the same way.
- A drawn train that contradicts a sighting is flagged with that sighting.
- A press right on one of the player's trains, or on a mile of the finished chart, never changes another
  train or its race, unless that one's line or handle is drawn there too.
- A pinch never changes a train.
- A card's button never takes a train off a sighting that it fitted, even for another from the same watch.
  If "Move it to fit" or a clash's "Hold" would do that, the card is shown without it.
- A train in the player's ink keeps its times, and stays on the chart, until it's back in pencil or the
  game is replaced. No drag, key, button or card moves it, turns it round or rubs it out.
- Putting a train in the player's ink never changes the days or the bones.
- The signalman is never wrong. No real train is ruled out, a certain train is real, taken track has a
  train on it, and empty track has none.
- The signalman and the shading give away nothing beyond the notebook, the stationmaster's marks and the
  number of each kind.
- A game in which the signalman has ever been on never earns three bones.

## The other rules

SPEC.md leaves these details open, so they were chosen here.

### The railway

- The line is 12 miles long, with a siding every 3. A mile takes an express 3 minutes, a local 5 and
  a goods 7. Every train runs from one end to the other. The player is told how many of each there are.
- A stretch goes to the train that asks first, and the next may enter in the very minute that it clears.
- A train only ever waits for one other, which entered the stretch ahead before the wait began and clears
  it as the wait ends.

### Watching

- A watch from 10:00 includes 10:00, and not 11:00. Replaying a watch costs nothing.
- A watch or a perfect day that's playing waits while a dialog is open. Picking a place or an hour ends a
  watch that's playing, which then counts.
- A watch's flags are held back whenever it plays. The shading and the signalman leave out a new watch
  until it stops playing, but not one that's being replayed.
- A sighting between sidings shows when its train entered and cleared that stretch. At a siding or an end
  of the line, an arrival shows this for the stretch behind, and a departure for the stretch ahead. The
  chart shades that track as taken.

### Pencil and the two inks

The player's trains are those in pencil or in the player's ink. Both are guesses, so both get flags and
the signalman's marks, and neither makes anything certain or completes the chart.

- "Ink it", in a train's panel, puts the train in the player's ink, and "Back to pencil" takes it out.
  Each is one step for Undo and Redo. Any train in pencil can be put in the player's ink, even one that's
  flagged or refused. Of two that are just alike, only the one whose panel is open changes.
- The stationmaster's ink is a solid line, and the player's ink is a solid line with small ticks across it.
- A train in the player's ink has no handles, and its cards are shown without the buttons that would move
  it. A click on it, or on its name in the Timetable tab, opens its panel.
- A train's departure time is written at the end where it sets out, and a short stroke joins the two.
  Times that would run together move apart, and stay in order and on the paper.

### Presses on the chart

- Where several of the player's trains are within reach of a click, tap or drag, the nearest line gets it,
  and lights up under the pointer. In the margin, a departure time and its stroke count as the train's line.
- Where a train in pencil crosses or lies on one in the player's ink, the one in pencil gets the press. Of
  two in pencil that lie on each other, the later drawn gets it.
- A hollow dot comes before any line, and a press goes through the stationmaster's ink.
- A handle gets a press on its triangle. Beside the triangle, it gets one only if no other train of the
  player's is nearer, and otherwise the nearest line does.
- A click on the finished chart goes to the nearest train's nearest mile, which lights up and is named
  under the pointer. A click out along a wait picks no race, and nor does one that slides off its mile. A
  tap counts where the finger landed.

### On a phone

- The chart scrolls to keep the picked hour in view, and a row of the notebook takes two lines.
- A swipe that starts on the player's ink scrolls the chart, and opens nothing.
- A second finger that lands anywhere on the page before the first has begun to drag makes a pinch. It
  zooms the page, and is no step for Undo. A drag that's already under way stays with its finger.

### Flags and advice

Each of the player's trains gets one flag at most from each watch, for the first of these reasons that holds.

1. It would have been seen during the watch, and wasn't seen doing just that. The flag gives that watch's
   most similar sighting, or says that nothing came.
2. Just one train of its kind isn't yet in the stationmaster's ink, so a sighting of that kind that none of
   his trains fits must be of that one, and the player's train doesn't fit it. A copy of one of his is
   let off.
3. It's on a stretch that a sighting shows to be taken, whether or not the train that Fly saw is drawn. A
   train of the same kind and direction that enters in the same minute is let off.

For the last two, the flag gives the first such sighting on the notebook's page, and the stretch behind
before the one ahead. Nothing that takes longer reasoning is flagged, such as putting two watches together,
following a train past a siding or working out who was waited for. So a train with no flag may still be one
that the notebook rules out.

- A flag's card offers "Move it to fit" if moving the whole train, or one side of just one siding, would put
  it on the flag's sighting and lose it no other (see Limits). It doesn't if another drawn train already
  fits that sighting.
- When the advice is to change a train, and none that it could mean is in pencil, it says what's wrong and
  to press "Back to pencil" first. It could mean any flagged train, either train of any clash, any of a kind
  that has too many, or any that the signalman has ruled out.
- With the signalman on, the advice doesn't suggest the stationmaster while one of the player's trains
  isn't certain. It says instead to move one that's ruled out, or else to watch again.

### The stationmaster and the bones

- He puts each right train in the stationmaster's ink, and copies of it become that one train. He refuses
  each wrong train and leaves it in pencil, so a visit leaves none of the player's ink.
- A visit costs a day, unless the chart is complete.
- Par earns three bones, up to twice par earns two, and any more earns one. After the signalman's help, the
  score says why the game earns two at most.

### The signalman

"Ask the signalman" is a switch that's offered until the chart is complete. It costs no day. The first
time in a game, it warns of the bone that it costs, and the player may cancel.

A run is a train's trip over one stretch: its kind, direction and entering minute. He starts with every
train that keeps to the line's hours and would get no flag, and strikes trains out until nothing changes.
A train is certain if it's in the stationmaster's ink, or is the only one left that fits some sighting. A run
is known if a certain train makes it, or if every train left that fits some sighting does. A train is struck
out if:

1. it shares a stretch with another train that's certain, or with a known run that it doesn't make; or
2. some stretch has as many known runs of its kind as there are trains of that kind, and it makes none
   of them; or
3. it has a wait, and no train left enters the stretch ahead before that wait begins and clears it as
   the wait ends.

He goes no further. He never supposes a train to see what would follow, or tries to put a whole timetable
together, and the player's trains and the stationmaster's refusals play no part. So a train that he calls
possible may be in no timetable that fits the notebook, and open track may be sure to be empty.

While he's on, the page says how many trains are certain, and he helps in three ways.

- Each minute of each stretch is taken if a known run has it, or else open if a train left is on it, or
  else empty. The chart shows which, and the Track tab lists the times. A span includes its first minute
  and not its last, and those that touch are joined.
- Each of the player's trains is marked "certain", "possible" or "ruled out". It's ruled out if it isn't
  among those left, or the stationmaster has refused it.
- "Where next?" picks the unwatched place and hour at which the trains left that aren't certain could give
  the most different sightings. Ties go to the earliest hour, then the place nearest Market Wagging. It's
  disabled once every train is certain.

### The perfect day

- It's planned on the finished chart, which has no shading and no key. The plan has no Undo.
- Fly leaves Home Farm when the line opens, and is home by the time it closes. She pants for 5 minutes
  after a race, trots at 8 minutes a mile, and never races on the same mile twice.
- A hint plans one more race. It moves one of the player's races only if no perfect day has them all, and
  then says so.

### Saves and tabs

- The player's ink, the signalman's switch and its cost are saved with the game. A new game has none of
  them, even if it's of the same timetable, and nor has a save from before they existed.
- A save that can't be read gives way to a new game, and a notice says so until it's dismissed or the
  player makes a move, such as a watch or a drawn train. The save is only replaced by a move, so a reload
  before then brings the notice back. Its text is then kept in the browser, under `game.unread`.
- A save loses any mark that the stationmaster couldn't have made, and nothing else. That's his ink on a
  train that doesn't run, his ink twice on one train, or a refusal of one that does run.
- Every tab plays the same game. One that has missed another's save drops the player's next change, shows
  the newest game and says so.

## Limits

- The game has only been tried in Chromium, and touch only in its emulation.
- "Move it to fit" moves a train only to a time that Fly saw, so it won't supply the unseen end of a wait.
- A wait that begins in the minute that another train enters the track ahead gets no card, though no real
  wait does that. So the advice may say that everything fits, and the visit to the stationmaster costs a day.
- A hint may move more races than it has to.
- A click that makes the window's scroll bar appear can nudge a train, which Undo takes back.
- One damaged train loses the whole save. The page has no way to get a game back after that, or after
  "New timetable", which does warn first.
- A browser that crashes can lose the last minute of play, with no notice.
- A build from before the player's ink shows those trains in pencil, and drops the player's ink from the
  save at the first move, with no notice.

## What's proved

These are claims in site/src/rules. They cover the calls that return, and don't rule out a panic. They
stop at the rules, so it's only tested that the page passes them the right trains and days, and draws all
that they answer.

- **Trains** take the same time over every mile, and wait only at sidings. Times are whole minutes by
  their type.
- **The scheduler** runs every train that's booked, none of them early, and never puts two on a stretch
  at once. Trains that don't share a stretch can't meet or pass at a place inside it. A stretch goes to
  the train that asks first. Who wins a tie is only tested.
- **A wait,** in every puzzle, lasts only while the stretch ahead is taken, and ends in the minute that
  another train clears it. A drawn wait gets question marks exactly when no drawn train clears the stretch
  as it ends. If a drawn train stands while no drawn train is on the stretch ahead, the first minute of
  that is found.
- **A watch** notes just the trains that are at its place in its hour, once each, in order and with
  their true times. While it plays, its page shows no time that's still to come, and at the end it's whole.
- **The notebook** has one page for each day's watch, with that day's number. The same watch shows the
  same trains on every day. Watching an hour again costs nothing, and changes nothing.
- **A train that's drawn** through a sighting fits it. A move keeps the train's kind and direction, leaves
  the other side of a wait alone, and goes the whole way unless the wait or the line's hours run out.
- **Trains in the player's ink** stay in it, with their times, when any train is drawn, moved or rubbed out.
  That rests on a rule that's checked on every change, including Undo and Redo. The rule never stops the
  player's ink from going on or coming off, or a step from being undone. None of these changes touches the
  rest of the game, such as the days or the bones.

  It's only tested that "Ink it" and "Back to pencil" change just the chosen train, that the other trains can
  still be changed, and that the page offers no way to move one that's in the player's ink.
- **A flag** is never put on a train that's right, whatever has been watched or is in the stationmaster's
  ink. Two timetables get the same flags if the notebook, the number of each kind and the stationmaster's ink
  are the same. A train gets one at most from each page, which gives that page's day and watch, and names a
  sighting on it, or none if nothing came. A train does get one:
  - if it would have been seen, and the page has no such sighting. That reason comes first, and gives
    what the train would have been seen doing and the most similar sighting.
  - if just one real train of its kind isn't in the stationmaster's ink, and it misses a sighting of that
    one. A copy of one of his trains is let off, and a sighting that one of them fits doesn't count.
  - if it shares a stretch with a train that Fly saw enter it, clear it or go along it, unless they have
    the same kind and direction and enter together. The times that a sighting gives for a stretch are true.

  It's only tested that a wrong train gets no other flags, which of the last two reasons and which
  sighting they give, and how similarity is measured.
- **A clash** is listed once for each pair of drawn trains that share a stretch, at the first stretch
  where they do, and for no other pair.
- **A card's button** leaves the train fitting each sighting that it did. "Move it to fit" puts the train on
  its flag's sighting, and isn't offered if a drawn train already fits that one. "Hold" makes the train leave
  as the other clears, and is found whenever a wait at the siding before would do. That "Move it to fit" is
  offered when it should be is only tested.
- **The advice to change a train** that's flagged, clashing, one too many or ruled out is given only if such
  a train is in pencil. It says to press "Back to pencil" first only if none is. That either is given when it
  should be, and the words for it, are only tested.
- **The advice to show the stationmaster** is given only when:
  - there are just as many drawn trains of each kind as really run, and every sighting has one that fits it;
  - they share no stretch, and wait only while the track ahead is taken;
  - none of the player's trains is flagged or refused, and with the signalman on, each is certain.

  Without the signalman, such a chart may still be wrong. That the right chart gets the advice is only tested.
- **The stationmaster's ink** goes on every right train that's drawn, and on no other. He leaves the wrong
  ones in pencil, refused, so no train leaves the chart. He calls the chart complete exactly when all are
  drawn, and otherwise takes a day. A chart counts as new, and so worth showing him, exactly when he'd add
  to his ink or his refusals.
- **The signalman is never wrong,** in any puzzle, with any pages of its notebook and any true marks. He
  rules out no real train, and a train that he calls certain is real. Taken track has a train on it, and
  track that's neither taken nor open has none. The track that's shaded without him has a train on it too.
  "Where next?" picks only an unwatched hour in which the line is open.

  It's only tested that he strikes out all that his rules say and no more, and so finds each train that
  they make certain, that the shading misses no sighting, and that "Where next?" picks the best watch.
- **The signalman gives nothing away.** He's told only the season, the notebook, the stationmaster's ink and
  the number of each kind, and two timetables with the same numbers tell him the same. His marks also use
  the refusals, and the shading without him uses only the notebook. Holding back a watch that's playing is
  only tested.
- **Three bones** are earned exactly when a game is within par and has had no help. The signalman is on only
  in a game that has had help. No use of the switch, watch, visit to the stationmaster or check of a save
  takes that back. That it lasts through a reload and reaches other tabs is only tested.
- **A plan** is accepted as a perfect day exactly when it races every train on a mile of its own, and by
  the trains' real times, Fly can get from the farm to each race, from each to the next, and home.
- **A save,** once it's opened, keeps the stationmaster's ink on each real train, has it on no other, and
  has no real train marked as refused. Its chart is complete exactly when every real train was in his ink.

## What's checked as it runs

- A puzzle is made again until it has its season's number of trains, they fit the line's hours, each wait
  is for one train, and it has a perfect day. So no puzzle lacks those, but that the search ends is
  only tested.
- A save is checked as it's read, for trains that go too fast, and for any of the player's trains that are
  outside the line's hours.
- Each change is checked against the newest save before it's made, and the compiler allows no other way to
  save. A change that would move or rub out a train in the player's ink is refused.

## What's only tested

The list of what's proved says where each proof stops. The rest of the game is only tested.

- All 2,997 puzzles get made, each has all three kinds of train, and its departures alone give its whole
  timetable. A fingerprint of each season pins every train's times, natively and as JavaScript.
- The scheduler and the flags each agree with a minute-by-minute model.
- The signalman and "Where next?" agree with a model that lists every train, in twelve games that leave
  few enough to list.
- In the hardest Harvest games that a search found, the signalman took under 0.4 seconds in Chromium on a
  desktop machine, and so did "Where next?". The tests fail only if the two take 5 seconds. Drawing and
  dragging don't make him reason again, which was checked by hand with `stet profile`.
- The page agrees with a plain model of the player's ink, over random steps with Undo, Redo and reloads.
- The page agrees with a plain model of which train, handle or mile gets a press, and lights up or is
  named, at random points on crowded charts. Every mile of generated puzzles can be picked.
- No pinch changes the game, whatever its fingers land on. That it zooms was checked by hand, and so was
  how far from a lone train a finger can land.
- Departure times keep apart, in order and on the paper, for generated charts.
- Tests cover snapping, the hints, the rest of the advice, and the figures in the rules, such as the trains'
  speeds, par and the bones.
- Page tests read back what the page draws and says, including the chart's scale in each season, dragging,
  touch, Undo, saving, second tabs and the notice of a save that can't be read. One plays the example above.

## The code

In site/src, rules/ has the railway and the game, with no vars or views. state/ has the saved game and
what's in progress. chart/, scene/ and panels/ draw the page. A module's tests are beside it, and the page's
tests are in site/src itself, in a file for each subject. helpers.tests has what they share.

To follow a press, start at chart/gesture.stet. The browser says whether it's within reach of a train, and
chart/hover.stet asks chart/aim.stet which is nearest. state/press.stet holds it until it's let go, and
state/drawing.stet then saves the change.

A save holds its puzzle's season and number and not its trains, so a change to how puzzles are made would
spoil saved games. The fingerprints in rules/puzzle.tests are there to stop one. A save's text has the
player's trains under `pencil`, the positions of those in the player's ink under `own_ink`, and the
stationmaster's ink under `inked`.

The page uses Stet's look, icons, dialog, toasts, tabs, tooltips, shortcuts, extra/data_table and
extra/undo. It leaves out extra/zoomable, which pans by dragging, because a drag on the chart draws or
moves a train. On a phone the chart scrolls sideways instead. The signalman's warning is a dialog and not
`dialog.confirm`, so that it pauses a watch, and closes if another tab changes the game.
