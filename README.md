# Tower Antenna Space Planner

This web page helps a field engineer find room for another operator's antennas on a crowded lattice
tower. It checks that each beam is clear, totals the wind's leverage against the owner's allowance,
and lists the mounts that work, with their cable lengths, for an engineer to review. It has no
server, and keeps the plan in the browser.

## Start it

The page is written in Stet, whose pages are experimental. It has only been tried in Chromium.

    stet run --watch    # serves it at http://127.0.0.1:8080, and needs Node 22.15 or later
    stet test
    stet prove
    stet release        # writes the site to site/dist

Your first visit shows a made-up tower with three *newcomers*, which are the antennas that need
room. Choose **Fit all**, and the page says "Every newcomer has a workable mount." Now choose
**Review sheet**. It's green, with a worst load of 821.4 of 835.0 kN·m, and proposes these mounts.

| Newcomer | Leg | Height | Cable |
|-|-|-|-|
| Link to Abeokuta | B | 32.0 m | 46 m |
| Link to Oyo | A | 36.8 m | 47 m |
| Link to Ife | A | 38.1 m | 49 m |

## Plan your own tower

1. Choose **File**, then **Start a new site**, and enter the tower, its design wind and the
   allowance.
2. Under **Equipment**, enter what's on the tower, including anything that's awaiting removal.
3. Under **Plan**, add each newcomer, with its bearing and the heights that its link can use.
4. Drag it in either drawing, choose a row of **Workable mounts**, or choose **Fit all**. Green
   stretches of a leg work, and the lanes beside the tower show why the rest don't.
5. If no mount works, read **Ways to make room**.
6. Print the **Review sheet**, or download its mounts as CSV. To keep several sites, save each to a
   file.

## What's proved, and what's only tested

Each subject below starts with the rules that are **proved** for every plan. Its other rules are
**only tested**, or are choices that the brief left open. The proofs all stop at the same places.

- They take as given the load of one antenna in one wind, the shapes of the antennas, beams and
  steel, and the test of whether two shapes meet. Those and the cable lengths are tested against
  figures that were worked out separately.
- They start from the plan, so it's only tested that a form, a button or a drag makes the right
  change to the right antenna, and that it's saved and read back.
- They end at the answers, so the tables, drawings, sheet and CSV are only tested. The tests read
  those back, but don't check colours or the bracing.

The tests also compare Fit all, the ways to make room, the CSV's heights and the meeting of shapes
with slow, plain models. Speed, and a real crash of the browser, were only tried by hand.

## The rules

Four words have fixed meanings.

- An antenna is *clear* if the ground, the steel, the other antennas and every arm, its own
  included, are out of its beam, it's out of the others' beams, and it strikes neither the steel nor
  another antenna or its arm.
- A newcomer *works* if it's placed, clear and in its range of heights, and the whole tower's load
  is within the allowance in all 24 tested winds, which are 15° apart. So while the tower is
  overloaded, no newcomer works.
- A *step* is a height on a leg that's a multiple of 0.1 m. The searches try only steps.
- A newcomer is *stuck* if it doesn't work where it is, and wouldn't on any step.

### Moving and editing

These rules are proved. The second relies on Stet's experimental model of pages.

- A move changes one newcomer's mount and nothing else, so it never changes a bearing.
- Only the edit form changes a bearing, only Delete removes equipment, and only the site's form
  changes the allowance. The exceptions are Undo, Redo, another tab, and opening or starting a plan.
- No two brackets share a length of a leg, though they may meet end to end, and each is wholly on a
  leg that the tower has. Moving a newcomer or adding an antenna is refused only where it would
  break that, so a newcomer may be left where it has a problem.
- Adding an antenna never panics, and never displaces another.

These aren't proved.

- A newcomer that's dragged, or sent to another leg, goes to the nearest room on that leg.
- In the side view, Up and Down move it by 0.1 m from the nearest step, or by 1 m with Shift, and
  Left and Right change its leg. Escape cancels a drag, and Ctrl+Z undoes a change.
- A drag in the side view ends on the leg that's drawn nearest the pointer, whatever the arm. But
  one that has never strayed sideways by over a fiftieth of the view's width keeps its leg, so to
  reach a leg that's straight behind a dish, go aside and come back. A shorter move onto a leg
  counts too, if it's mostly sideways or over halfway to the next leg.
- A form changes nothing that wasn't typed. Adding, editing or deleting is refused if another tab
  has changed what the form shows, or the site's name or tower. It's proved only that each of them
  checks this first.

### Beams and loads

These rules are proved.

- Every antenna on the tower, and its arm, is checked against every other's beam. The obstructions
  that are listed are just those whose shapes meet, except an antenna and its own arm.
- No arm is in a beam that's called clear, and a clear antenna's lower edge is at least 0.2 m above
  the ground.
- Equipment awaiting removal still counts. It keeps its bracket, and that status changes no load, no
  obstruction, and no step that's suggested.
- A newcomer's badge says "Works" just when it works. Other equipment's does just when it's clear,
  whatever the load.

These aren't proved. The review sheet gives the formulas, and says what isn't checked.

- The allowance is a moment about the base, in kN·m, for all of the antennas on the tower. It leaves
  out the steel, the brackets, the cables and any newcomer that isn't placed. If an owner quotes
  spare capacity, add the existing load.
- Wind drag uses typical coefficients and TIA-222's profile of wind with height. It has no load or
  gust factors, so an allowance that has them isn't comparable. No engineer has checked this model,
  and it isn't a structural analysis.
- Beams are level, and are checked only near the tower. All that's within the legs counts as steel,
  and a dish counts as the box that holds it, so a mount may be turned down that would just work.
- An antenna's own arm counts in its beam, margin included, but it's never said to strike that arm.
  So check that a dish that's turned back over its arm can be mounted that way.

### Workable mounts

It's proved that a step is suggested just when the newcomer would work there and its bracket has
room, with the others where they are. Once it's there, any other newcomer that worked still does.

These rules aren't proved.

- Each row is the foot of a workable stretch, where the load is least. The rows are in order of
  load, and then of cable.
- With no mount, the page gives the reason. If the range of heights holds no step, it says to type a
  height.

### Fit all

These rules are proved.

- Fit all moves only newcomers, and each one that it places works when it has finished.
- It names those that it leaves down. No step would work for them, with the others where it put
  them.
- Every newcomer that worked before still works, though it may have been moved. So it never gives up
  a link, even to make room for two. One that's placed but doesn't work may be left down.

These aren't proved.

- It gives each newcomer its first row, from the largest to the smallest.
- It tries starting afresh, and leaving those that work where they are. It uses the fresh
  arrangement only if that places every newcomer that worked, and at least as many as the other.
- It selects the first newcomer that it leaves down.

### Agreed mounts

If the owner has agreed a mount, put the newcomer there and choose **Mark as agreed**. **Forget**
drops it. These rules are proved.

- Marking records where the newcomer is, and is refused just when it's between steps or isn't
  placed. Marking or forgetting changes no mount, bearing, load or badge.
- Only a newcomer has an agreed mount, and only one. It lasts through moves, Take down, Use, Fit
  all, changes to the site, and edits that leave it a newcomer.
- It's offered, and comes first, just when the newcomer would work there.
- A newcomer that works on its agreed mount is still there after Fit all. One that's somewhere else,
  or on an overloaded tower, may be put on another mount or left down.

These aren't proved.

- It's an extra first row, however the table is sorted, and comes before the CSV's "Workable" rows.
  If it wouldn't work, the panel and the sheet still give it, and say why.
- It reserves neither the leg nor any of the allowance.
- Of the newcomers that Fit all is fitting, it first puts each one on its agreed mount if that would
  work, largest first. So none loses its agreed mount to one that's sent elsewhere. Those whose
  agreed mounts wouldn't work then go ahead of those that have none.

### Ways to make room

These rules are proved.

- Ways are found just for a newcomer that's stuck. Each is one change that would give it a workable
  mount, with everything else as it is.
- There are four kinds, and none that would do is left out: the nearest arm from 0.2 to 3.0 m (or
  the shorter of two as near), the least step above its highest height, removals, and the least
  allowance that the site's form would take. Arms are tried 0.1 m apart. Nothing else is tried, such
  as going lower, moving another newcomer or making two changes.
- Only equipment awaiting removal is named for removal. It's each antenna that would do alone, or
  else one set with none to spare.
- **Use** takes an arm or a height, and the newcomer then works on the mount that the way named.
  Every newcomer that worked still does, and nothing else has changed.

These aren't proved.

- The ways are on the Plan screen and the sheet. They follow the saved plan, and not a drag.
- An arm or a height names the mount that would then head the table. Removals and the allowance are
  for the owner, so they name no mount and have no button.
- Where two or three removals would do, the set is a smallest one.

### The review sheet

It's proved that the sheet is green just when there's a newcomer, and every newcomer works.

These rules aren't proved.

- Old equipment that isn't clear is listed apart, and counted in a line under the summary, green or
  not. That includes equipment awaiting removal.
- A beam is only clear for the arm and bracket that were entered. So those lengths are in each
  newcomer's section, in the equipment table, and in the last two columns of the CSV.
- The equipment table and the ways fit a phone and A4, with the longest names.

### The drawings

None of these rules is proved.

- No antenna or steel in the side view covers a name. Names move up or down to keep off the antennas
  and the zoom buttons. Where a side has no room for that, they're written over the antennas, and
  keep off just the selected one, if they can.
- A name is inside the drawing, and is whole or ends in "…". Up to 17 letters are shown. A wide name
  is first condensed by up to a quarter, so any 15 plain letters are whole. The right-hand names
  move in if one needs the room.
- Each side has room for 24 names, and leaves out the highest beyond that. The "Drag it onto a leg"
  box is right of the ruler, under the left-hand names. It leaves room for 20 there, and any that it
  crowds out go on the right.
- The top view's scale shows each antenna at or near the cut whole, with its aim and the start of
  its beam, and the selected newcomer on every leg. A leg's letter moves in where it would hide an
  antenna.

### Saving and Undo

None of these rules is proved.

- The plan is saved after each change, in storage that outlasts a crash of the browser.
- Whatever the page has saved opens again, whatever its size or its ids, and takes new antennas. A
  plan from before agreed mounts has none, and is saved as it was. A file of over 200 kB is only
  read if it begins as a saved plan does.
- A plan is checked each time that it's read. It's refused if it breaks a rule about brackets, or
  has an agreed mount that's between steps or isn't a newcomer's.
- Undo reaches back through every change, until the page is reloaded or another tab changes the
  plan. Redo comes forward again. Fit all, Use, marking and forgetting are one change each.

## Limits

- Fit all can leave a newcomer off its agreed mount without saying so, and the sheet can still be
  green. Choose the Agreed row to put it back.
- Fit all can miss an arrangement, and a set of over three removals may not be the smallest.
- After a mistyped height, Mark as agreed records the height that the newcomer really has.
- On a wide, crowded tower, a name can be far from its dish, or under the zoom buttons.
- A removal is named without its leg or height, so give antennas different names.
- After Use raises a highest height, the sheet doesn't say that the link's planner has yet to agree.
- The allowance to ask for serves one newcomer at its best mount, and not the whole job.
- "No leg has room" speaks only of steps, so a bracket may still fit between two. Likewise, a height
  between two steps that work can be obstructed.

## The code

| In site/src | What it has |
|-|-|
| rules/ | The tower, the plan, steps, loads, clearance, cables, the search, Fit all and the ways, with no page in them |
| planner, viewpoint, placing, dragging, editor, plan_files | The page's state, and what changes it |
| findings, report, wording | What the page says about a plan |
| views/ | The drawings, forms and tables. Both drawings keep a drag in a `Hand`, from hand.stet |
| helpers.tests, rules/fixtures.tests | The steps, towers and antennas that the tests share |

The page uses Stet's look, tables, dialogs, tabs, menus, toasts, tooltips, shortcuts, icons, file
button, undo history and zoom buttons. It leaves two parts that might fit. The frame of
extra/zoomable pans and magnifies a finished picture, but here a drag moves an antenna, and the
names are laid out again at each scale. extra/panes fills a fixed box, but on a phone these panels
change order and scroll as one page.
