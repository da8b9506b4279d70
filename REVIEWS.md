# Reviews

## 2027-01-09, of 8c066ee

The built page was driven in Chromium. Unless it says otherwise, an example uses the ticket's 45 m
tower with three legs, its wind, and its dishes: Link (0.6 m) and Large (1.2 m), aimed at 60°, with
heights 30 to 40. The wide tower is that of its case 6.

**Tried, with nothing wrong found.** On 210 generated plans with agreed mounts, the CSV's mounts,
verdicts, cables and worst loads (2,247 rows) and the result of Fit all matched a model that was
written for this review, from the same formulas. Also tried: odd numbers and names in the forms;
a typed height followed by a press elsewhere; keys during a drag; two tabs; replacing a plan and
undoing that; files that were cut short, doubled or broke a rule; damaged storage; and scrolling and
printing long tables. With 212 antennas, Fit all and the sheet took about a second each. The ways to
make room were read, but hardly run.

### Bugs

1. **Undo silently forgets earlier changes, so a deleted antenna can't be got back.**
   - Input: Link is on B at 10, and Old (1.2 m, aimed at 240°) is installed on C at 30. Delete Old.
     In the side view, hold Up until Link is at 30, which takes a few seconds. Then Undo as far as it
     goes.
   - Right: Old comes back. The page says "Deleted Old. Undo brings it back.", and README.md says
     that Undo lasts until the page is reloaded or another tab changes the plan.
   - Seen: after 200 Undos, Link is on B at 10, Undo is disabled, and Old is gone for good. With Link
     raised only to 29.9, Old does come back.
2. **The edge of the side view cuts names short, with no sign that it has.**
   - Input: "MTN LAGOS MW 01" and "MTN LAGOS MW 02" (1.2 m, aimed at 240°) are installed on C at 35
     and 28, and "Link to Ogbomosho" on C at 20. Open the review sheet in a 1440 by 900 window.
   - Right: each name is whole, or ends in "…" as longer ones do. The ticket asks for readable names.
   - Seen: both of the first two read "MTN LAGOS MW 0", and the third "Link to Ogbomosh". Such names
     are also cut in the print styles, on a phone, and on the wide tower's Plan screen.

### For the owner to decide

The ticket or README.md allows each of these, but a user could be misled.

- **Fit all can pass over an agreed mount that works, and doesn't say so.** Link is marked on B at 33
  and moved to A at 35. Large is on A at 38. Fixed (0.6 m, aimed at 0°, heights 30 to 30) is on A at
  30. Fit all leaves Link on A at 35 and reports success, though B at 33 heads its table before and
  after. Something like it happened in 21 of the 210 generated plans.
- **Another newcomer's overload can cost a link its agreed mount.** The allowance is 75. Link is on
  its agreed mount, A at 30. Large is on B at 40, which overloads the tower, and its own agreed
  mount, C at 33, is obstructed. Fit all gives A at 30 to Large, moves Link to B at 30 and reports
  success. Link on A and Large on B would have worked too.
- **The sheet is green while a newcomer is off its agreed mount.** Only that newcomer's own section
  shows the difference.
- **Mark as agreed goes ahead after a refused height.** With Link on B at 33, type "35,5" and press
  it. The field shows its error, and B at 33 is recorded as agreed.
- **Names on the wide tower can be far from their dishes, or hidden.** Link, aimed at 0°, is on A at
  30. With 1.8 m dishes (270°, 1 m arms) on D every 2.5 m from 22.5 to 30, all five names are stacked
  above 31 m, and the one touching the top dish is the bottom dish's. With such dishes from 20 to 40,
  the zoom buttons cover the lowest one's name and height, though that side has only ten names.
- **Between the steps.** A newcomer with heights 31.02 to 31.08 is told that no leg has room for its
  bracket, though it works on A at 31.02. From 30.25, Up goes to 30.4, and skips 30.3.
