# Reviews

The five bugs below have been mended since. README.md says what holds today.

## 2027-01-09, of 8c066ee

The built page was driven in Chromium. Unless it says otherwise, an example uses the ticket's 45 m
tower with three legs, its wind, and its dishes: Link (0.6 m) and Large (1.2 m), aimed at 60°, with
heights 30 to 40. The wide tower is that of its case 6.

**Tried, with nothing wrong found.** On 210 generated plans with agreed mounts, the CSV's mounts,
verdicts, cables and worst loads (2,247 rows) and the result of Fit all matched a model that was
written for this review, from the same formulas. Also tried: odd numbers and names in the forms;
a typed height followed by a press elsewhere; keys during a drag; two tabs; replacing a plan and
undoing that; files that were cut short, doubled or broke a rule; damaged storage; and scrolling and
printing long tables. With 212 antennas, Fit all and the sheet took about a second each. The ways to
make room were read, but hardly run.

### Bugs

1. **Undo silently forgets earlier changes, so a deleted antenna can't be got back.**
   - Input: Link is on B at 10, and Old (1.2 m, aimed at 240°) is installed on C at 30. Delete Old.
     In the side view, hold Up until Link is at 30, which takes a few seconds. Then Undo as far as it
     goes.
   - Right: Old comes back. The page says "Deleted Old. Undo brings it back.", and README.md says
     that Undo lasts until the page is reloaded or another tab changes the plan.
   - Seen: after 200 Undos, Link is on B at 10, Undo is disabled, and Old is gone for good. With Link
     raised only to 29.9, Old does come back.
2. **The edge of the side view cuts names short, with no sign that it has.**
   - Input: "MTN LAGOS MW 01" and "MTN LAGOS MW 02" (1.2 m, aimed at 240°) are installed on C at 35
     and 28, and "Link to Ogbomosho" on C at 20. Open the review sheet in a 1440 by 900 window.
   - Right: each name is whole, or ends in "…" as longer ones do. The ticket asks for readable names.
   - Seen: both of the first two read "MTN LAGOS MW 0", and the third "Link to Ogbomosh". Such names
     are also cut in the print styles, on a phone, and on the wide tower's Plan screen.

### For the owner to decide

The ticket or README.md allows each of these, but a user could be misled.

- **Fit all can pass over an agreed mount that works, and doesn't say so.** Link is marked on B at 33
  and moved to A at 35. Large is on A at 38. Fixed (0.6 m, aimed at 0°, heights 30 to 30) is on A at
  30. Fit all leaves Link on A at 35 and reports success, though B at 33 heads its table before and
  after. Something like it happened in 21 of the 210 generated plans.
- **Another newcomer's overload can cost a link its agreed mount.** The allowance is 75. Link is on
  its agreed mount, A at 30. Large is on B at 40, which overloads the tower, and its own agreed
  mount, C at 33, is obstructed. Fit all gives A at 30 to Large, moves Link to B at 30 and reports
  success. Link on A and Large on B would have worked too.
- **The sheet is green while a newcomer is off its agreed mount.** Only that newcomer's own section
  shows the difference.
- **Mark as agreed goes ahead after a refused height.** With Link on B at 33, type "35,5" and press
  it. The field shows its error, and B at 33 is recorded as agreed.
- **Names on the wide tower can be far from their dishes, or hidden.** Link, aimed at 0°, is on A at
  30. With 1.8 m dishes (270°, 1 m arms) on D every 2.5 m from 22.5 to 30, all five names are stacked
  above 31 m, and the one touching the top dish is the bottom dish's. With such dishes from 20 to 40,
  the zoom buttons cover the lowest one's name and height, though that side has only ten names.
- **Between the steps.** A newcomer with heights 31.02 to 31.08 is told that no leg has room for its
  bracket, though it works on A at 31.02. From 30.25, Up goes to 30.4, and skips 30.3.

## 2027-01-09, second review, of ef7f388

This looks where the review above didn't, with the same tower and dishes. That review's two bugs are
still open, since no code has changed. The built page was driven in Chromium.

**Tried, with nothing wrong found.** For a stuck newcomer on each of 300 generated plans, the ways to
make room matched a model that makes each change in turn, using the same shapes and formulas. Use
and then Undo were right all 77 times. With 210 antennas on a 150 m tower, the ways, Fit all and the
sheet each took about half a second. Also tried: 500 random presses, drags and keys; touch, with a
second finger and a cancelled drag; double clicks; Save and add another; shrinking a tower under an
agreed mount; the equipment table's filters; formulas as names in the CSV; printing in dark mode;
full storage; going Back after another tab's change; and killing the browser a second after a change.

### Bugs

1. **A beam is called clear with the dish's own arm in front of its face.**
   - Input: Link is aimed at 135°, with the form's default arm of 0.9 m. Choose Fit all.
   - Right: A isn't workable, and Link goes on B. SPEC.md has the page check for steel in the beam,
     and another antenna's arm counts. README.md's "clear" names only other arms, but nothing tells
     the engineer that its own is left out, not even the sheet's "Not checked".
   - Seen: A at 30 heads the table, and Fit all takes it. The page says "Its beam is clear", and the
     sheet is green.
   - The ways lead to it too. Link is aimed at 150°, with heights 38 to 38. Dishes of 0.6 m are
     installed at 38 on B (120°) and C (240°). The first way is a 2.4 m arm on A, and after Use the
     sheet is green. That arm comes out through the dish's face, 0.17 m from its middle, and the top
     view draws it across the green beam. Of the 20 arms that were offered on the generated plans,
     11 were in their own beams, and 5 of those were in front of the face.
2. **A newcomer that's dropped on one leg's green stretch can land on another leg.**
   - Input: the tower has four legs. Link is aimed at 30°, with a 0.9 m arm, and isn't placed. In the
     side view, drag it from its box, and let go on the middle of leg B's green stripe at 38 m.
   - Right: it's on B at 38, where it works. The page says "Drag it onto a leg" and "Drag the
     newcomer to a green stretch".
   - Seen: it's on C at 38, and "Has a problem", with steel in its beam. The same happens if it's
     dragged from A. Dropped on D's stripe, it goes on A. With three legs, a bearing of 180° and a
     1.2 m arm, both green stripes put it on A, which is obstructed.
3. **The top view doesn't show a dish that's on a long arm.**
   - Input: Link is on A at 38, aimed at 0°, with a 2.8 m arm. The form and the ways go up to 3 m.
   - Right: the top view shows the dish, its aim and its beam, as it does with a shorter arm.
   - Seen: a bare arm runs to the compass ring, and none of the three is drawn. The top view has no
     zoom. It's the same with a 2.6 m arm, aimed straight out from B.

### For the owner to decide

README.md allows each of these, or doesn't speak of it, but a user could be misled.

- **A way can name an antenna that can't be told from another.** Link has heights 30 to 30. Two
  0.6 m dishes (0°), both called "MW dish", await removal on A at 30 and at 20, and a third (120°) is
  installed on B at 30. The way is "Removing this antenna: MW dish (Op)", with no leg or height.
  Only the one at 30 would do.
- **After Use, the sheet doesn't show that a height still needs agreeing.** In that plan, use the
  highest height of 31 m, for which "The link's planner must agree". The sheet is then green, and
  says "It's within its height range". Neither it nor the CSV gives the range.
- **The allowance to ask for may not be enough for the job.** With an allowance of 50 and two
  unplaced Larges, the sheet asks the owner for 54.6 under each. Once that's granted, Fit all places
  one, and the other asks for 109.2. Likewise, with an allowance of 13 and Link on its agreed mount,
  B at 33, the way is 13.7. That only opens 30 m, and the agreed mount needs 15.4.
- **Fit all can miss a simple arrangement, and its ways then ask for a needless change.** Link is
  aimed at 0°, with heights 30 to 30, and neither it nor Large is placed. Fit all puts Large on A and
  leaves Link down, offering another arm or a greater height. Link on A and Large on B both work.
- **The owner can be asked for more removals than are needed.** Take the ticket's case 7, with an
  allowance of 100, four Lows (0.5 m brackets, at 9, 9.7, 10.4 and 11.1) and eight Highs (every 2 m
  from 26 to 40). The way names six Highs, though the four Lows would do. The page doesn't say that
  fewer might.
