# Reviews

## 2027-01-08, of commit 55ae2aa

### What was tried

In Chromium: nine games across the three seasons, from a saved right chart to the end of the perfect day;
double clicks; keys behind each dialog; Undo with two tabs; full storage; damaged saves; odd timetable
numbers; ten crowded trains; swipes at a phone's size; and 300 random steps. On the rules alone: hints for
ten random plans in each Harvest puzzle, "Where next?" followed to the end in 120 puzzles, and a search of
the cards' moves. Each bug below was then seen on the page. Undo takes back what the first two do.

### Bugs, worst first

1. **"Move it to fit" and "Hold" can take a train off a sighting that it had.**
   - Input: in Harvest No. 1, watch Fetcham Siding at 14:00, and draw the down local that passed at 14:36.
     That's the 14:06. Watch Long Pasture at 14:00, and it's flagged with the local that passed at 14:22.
   - Right answer: no "Move it to fit". README.md offers it only if it would "lose it no other" sighting,
     and it called that proved. The 14:06 is a real train, which lacks only its wait at Houndsley.
   - What it did: it offered the button, which made the train the 13:32. The 14:36 sighting went from
     "Drawn" back to "Draw it", with no warning.
   - The same with "Hold": in Summer No. 148, draw a down local that sets out at 11:35 and waits at Barkham
     until 11:57. Watch Market Wagging at 12:00, and draw the up express that arrived at 12:20. "Hold the up
     express until 12:12" is offered, and moves it off that sighting and onto the one at 12:30.
   - Two watches and one "Draw it" can bring this about in 10, 20 and 30 of the first 100 puzzles of Spring,
     Summer and Harvest.

2. **A swipe that starts on a train in the player's ink can retime another train.**
   - Input: on a 390 by 800 touch screen, in Harvest No. 1, have a 09:32 down local in the player's ink and a
     09:50 down express in pencil, neither with a wait. Tap the express. Put a finger on the local's line just
     above Barkham Siding, where it is at 09:45, and swipe left by half an hour's width.
   - Right answer: the chart scrolls, as the ticket and README.md say. The only exception is where a pencilled
     train crosses the ink. The express is 13 minutes away there, and the finger is beside its ◁ and not on it.
   - What it did: the chart stayed still, and the express became the 09:19, with a 31-minute wait at Barkham.

3. **"Move it to fit" is missing when the train has to wait past the end of the watch.**
   - Input: in Summer No. 1, watch Market Wagging at 12:00, and draw the down express that set out at 12:41.
     Watch Barkham Siding at 12:00, where it "stopped at 12:50 and stayed".
   - Right answer: the flag offers the button. README.md says that it does if moving one side of just one
     siding would fit, and ten presses of "Leave Barkham Siding later" do fit both sightings.
   - What it did: the card had no button. If that's meant, because the wait's end wasn't seen, then
     README.md's rule needs the exception.

### Known gaps, for the owner to decide

- **The advice can send a chart that can't be right to the stationmaster.** In Spring No. 6, watch Home Farm
  at 10:00, 11:00 and 12:00. Draw the real trains, but start the up express at 10:31, still leaving Houndsley
  at 10:55. Its wait begins in the minute that the local enters the track ahead, which How to play rules out.
  There's no card, the advice is "Everything fits", and the visit costs a day. Should that wait get a card?
- **The advice can ask for a move that the ink forbids.** Ink a flagged train, and it still says "Move it, or
  pull its ◁ ▷ handles". Should it mention "Back to pencil"?
- **One damaged train loses the whole saved game,** with its days and its notebook. There's a notice, but the
  page has no way to get the game back. Nor has it after "New timetable", which does warn first.
- **An older build drops the player's ink** at the first move, with no notice. The trains stay, in pencil.
