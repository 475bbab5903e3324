# Reviews

## 2027-01-08, of commit 55ae2aa

### What was tried

In Chromium: nine games across the three seasons, from a saved right chart to the end of the perfect day;
double clicks; keys behind each dialog; Undo with two tabs; full storage; damaged saves; odd timetable
numbers; ten crowded trains; swipes at a phone's size; and 300 random steps. On the rules alone: hints for
ten random plans in each Harvest puzzle, "Where next?" followed to the end in 120 puzzles, and a search of
the cards' moves. Each bug below was then seen on the page. Undo takes back what the first two do.

### Bugs, worst first

1. **"Move it to fit" and "Hold" can take a train off a sighting that it had.**
   - Input: in Harvest No. 1, watch Fetcham Siding at 14:00, and draw the down local that passed at 14:36.
     That's the 14:06. Watch Long Pasture at 14:00, and it's flagged with the local that passed at 14:22.
   - Right answer: no "Move it to fit". README.md offers it only if it would "lose it no other" sighting,
     and it called that proved. The 14:06 is a real train, which lacks only its wait at Houndsley.
   - What it did: it offered the button, which made the train the 13:32. The 14:36 sighting went from
     "Drawn" back to "Draw it", with no warning.
   - The same with "Hold": in Summer No. 148, draw a down local that sets out at 11:35 and waits at Barkham
     until 11:57. Watch Market Wagging at 12:00, and draw the up express that arrived at 12:20. "Hold the up
     express until 12:12" is offered, and moves it off that sighting and onto the one at 12:30.
   - Two watches and one "Draw it" can bring this about in 10, 20 and 30 of the first 100 puzzles of Spring,
     Summer and Harvest.

2. **A swipe that starts on a train in the player's ink can retime another train.**
   - Input: on a 390 by 800 touch screen, in Harvest No. 1, have a 09:32 down local in the player's ink and a
     09:50 down express in pencil, neither with a wait. Tap the express. Put a finger on the local's line just
     above Barkham Siding, where it is at 09:45, and swipe left by half an hour's width.
   - Right answer: the chart scrolls, as the ticket and README.md say. The only exception is where a pencilled
     train crosses the ink. The express is 13 minutes away there, and the finger is beside its ◁ and not on it.
   - What it did: the chart stayed still, and the express became the 09:19, with a 31-minute wait at Barkham.

3. **"Move it to fit" is missing when the train has to wait past the end of the watch.**
   - Input: in Summer No. 1, watch Market Wagging at 12:00, and draw the down express that set out at 12:41.
     Watch Barkham Siding at 12:00, where it "stopped at 12:50 and stayed".
   - Right answer: the flag offers the button. README.md says that it does if moving one side of just one
     siding would fit, and ten presses of "Leave Barkham Siding later" do fit both sightings.
   - What it did: the card had no button. If that's meant, because the wait's end wasn't seen, then
     README.md's rule needs the exception.

### Known gaps, for the owner to decide

- **The advice can send a chart that can't be right to the stationmaster.** In Spring No. 6, watch Home Farm
  at 10:00, 11:00 and 12:00. Draw the real trains, but start the up express at 10:31, still leaving Houndsley
  at 10:55. Its wait begins in the minute that the local enters the track ahead, which How to play rules out.
  There's no card, the advice is "Everything fits", and the visit costs a day. Should that wait get a card?
- **The advice can ask for a move that the ink forbids.** Ink a flagged train, and it still says "Move it, or
  pull its ◁ ▷ handles". Should it mention "Back to pencil"?
- **One damaged train loses the whole saved game,** with its days and its notebook. There's a notice, but the
  page has no way to get the game back. Nor has it after "New timetable", which does warn first.
- **An older build drops the player's ink** at the first move, with no notice. The trains stay, in pencil.

## 2027-01-08, a second look, of commit 2065711

The code is as it was for the review above, so its bugs and gaps still stand.

### What was tried

In Chromium: which train gets a click on each mile of 300 finished charts; windows from 320 to 2,560 wide,
with real scroll bars; a pinch; a drag that ends off the chart; keys with the focus on each kind of control;
drawing and editing by keyboard; a notebook of all 104 Harvest watches, with 155 cards; storage that's
cleared or refused; a killed browser; and the released site, served from a subfolder. In 150 random games,
the page's notebook and Track tab agreed with a separate model, and no real train was flagged or ruled out.
Hints stayed quick on the hardest one-race plan that a search of every Harvest puzzle found. Touch was emulated.

### Bugs, worst first

1. **A click right on one train's line can go to another train, and spoil a plan that has no Undo.**
   - Input: chart Harvest No. 1, and press "Let Fly pick one" ten times, for a perfect day. Click the line of
     the 12:03 up local, halfway between Badger Wood and Barkham Siding. A tap on a phone does the same.
   - Right answer: the local is raced on that mile, and no other race changes. The page says "Click one mile
     of each train to race it there", and the pointer is on the local's line and not on any other.
   - What it did: the local's race stayed, and the 12:42 down express's moved from "13:02 Badger Wood" to
     "12:59 Barkham Siding". A second click there removed the express's race altogether.
   - In Harvest No. 6, no part of the 08:37 down express's line from Cider Orchard to Houndsley Siding can be
     picked. Every click on it races the 08:47 up express. The race card's lists do work.
   - The middle of some mile goes to the wrong train in 4, 60 and 99 of the first 100 puzzles of Spring,
     Summer and Harvest.
   - The same in pencil: with Harvest No. 1's ten trains drawn in order, a drag to the left from that spot on
     the local made the 12:42 express the 12:24. Undo takes that one back.

2. **A click that only selects a train can retime it, if it makes the window's scroll bar appear.**
   - Input: in a window whose inside is 960 by 1410, with scroll bars that take up room, start Harvest No. 1.
     Watch Home Farm at 10:00, draw the down express, and press Escape. The page just fits the window. Click the
     express between Windmill Hill and St Bernard's, with the mouse slipping one pixel down before it's let go.
   - Right answer: its panel opens, and it's still the 09:50, as it is in a window 1400 or 1425 high. The mouse
     didn't move sideways at all.
   - What it did: the chart shifted under the pointer, and the express, which was right, was saved as the 09:54.
   - It's rare: it needs a window within about 20 pixels of the page's height, which changes as the game goes
     on. Undo takes it back.

### Known gaps, for the owner to decide

- **Hints can take apart a plan that has one wrong race.** From the perfect day in bug 1, move the 08:28 up
  local to "09:03 Home Farm". Putting that one back would do, but "Let Fly pick one" takes seven presses, and
  moves seven races. README.md's rule allows it, and the plan has no Undo. Should a hint move as few as it can?
- **A pinch to zoom retimes a pencilled train that's under the first finger.** On a phone, it made Harvest
  No. 1's 09:50 express the 09:16, and didn't zoom. With that train in the player's ink, it zoomed. Should a
  second finger put the train back?
- **A browser that's killed loses the latest moves,** as README.md warns. Killed a second after a watch and a
  drawn train, it came back at day 1, with no notice.
