# Tower Antenna Space Planner

A web page for finding room for another operator's antennas on a crowded lattice tower. It checks
that each beam is clear, totals the wind's leverage against the owner's allowance, and lists the
mounts that work, with their cable lengths, for an engineer to review. It has no server, and keeps
the plan in the browser.

It's written in Stet, whose pages are experimental. It has only been tried in Chromium.

    stet run --watch    # serves it at http://127.0.0.1:8080, and needs Node 22.15 or later
    stet test
    stet prove
    stet release        # writes the site to site/dist

## Using it

The first visit shows a made-up tower, with a dish that's on the wrong leg.

1. Choose **File**, then **Start a new site**, and enter the tower, its design wind and the allowance.
2. Under **Equipment**, enter what's on the tower, including anything that's awaiting removal.
3. Under **Plan**, add each newcomer, with its bearing and the heights that its link can use.
4. Drag it in the side view or the top view, or choose a row of **Workable mounts**. Green stretches
   of a leg work, and the lanes beside the tower show why the rest don't. **Fit all** places every
   newcomer for you.
5. If the owner has agreed a mount, put the newcomer there and choose **Mark as agreed**. That mount
   then heads its table for as long as it would work, and Fit all leaves a newcomer that works there.
   Fit all doesn't always move one back, so choose the Agreed row for that. **Forget** drops it.
6. If no mount works, read **Ways to make room**: another arm, a greater height, what to have
   removed, or how much allowance to ask for. **Use** takes either of the first two.
7. Print the **Review sheet**, or download its mounts as CSV.

In the side view, a dragged newcomer goes on the leg that's drawn nearest the pointer, whatever its
arm. But a drag straight up or down, give or take a wobble, keeps its leg.

In the side view, Up and Down move a newcomer by 0.1 m, or by 1 m with Shift, and Left and Right
change its leg. Escape cancels a drag, and Ctrl+Z undoes a change. To keep several sites, save each
to a file.

## The rules that it keeps

### Proved

These hold for every plan, and use four words in a fixed way.

- An antenna is *clear* if the ground, the steel, the other antennas and every arm, its own included,
  are out of its beam, it's out of the others' beams, and it strikes neither the steel nor another
  antenna or its arm.
- A newcomer *works* if it's placed, clear and in its range of heights, and the whole tower's load is
  within the allowance in all 24 tested winds, which are 15° apart. So while the tower is overloaded,
  no newcomer works.
- A *step* is a height on a leg that's a multiple of 0.1 m. The searches try only steps.
- A newcomer is *stuck* if it doesn't work where it is, and wouldn't on any step.

The proofs all stop at the same places, and what lies beyond them is only tested.

- They take as given the load of one antenna in one wind, the shapes of the antennas, beams and
  steel, and the test of whether two shapes meet.
- They start from the plan, and not from what was typed or pressed. So they don't show that a form or
  a button makes the right change to the right antenna, or that it's saved and read back.
- They end at the answers, and not at the tables, drawings, sheet and CSV that are made from them.

The two rules about what the whole page may change also rely on Stet's model of pages, which is
experimental.

**Changing the plan**

- **Moving an antenna never changes its bearing.** A move changes one newcomer's mount, and nothing
  else.
- **On the whole page, only the edit form changes a bearing.** Undo, Redo, opening or starting
  another plan, and another tab can also change the one that's shown.
- **On the whole page, only Delete removes equipment, and only the site's form changes the
  allowance,** with the same exceptions.
- **No two brackets share a length of a leg,** though they may meet end to end, and each is wholly on
  a leg that the tower has. Moving a newcomer or adding an antenna is refused only where that would
  be broken.
- **Adding an antenna to a plan never panics, and never displaces another.**

**The checks**

- **Every antenna on the tower, and its arm, is checked against every other's beam.** The
  obstructions that are listed are just those whose shapes meet, except an antenna and its own arm.
- **No arm is in a beam that's called clear,** not even the antenna's own. So no mount or way is
  offered with one there.
- **An antenna that's clear is at least 0.2 m above the ground,** at its lower edge.
- **Equipment awaiting removal still counts.** It keeps its bracket, and giving it that status
  changes no load, no obstruction, and no step that's suggested.
- **A newcomer's badge says "Works" just when it works.** Other equipment's does just when it's
  clear, whatever the load.
- **The review sheet is green just when there's a newcomer, and every newcomer works.** It can be
  green with a newcomer off its agreed mount, or with old equipment that isn't clear. That equipment
  is listed apart.

**Suggestions and Fit all**

- **A step is suggested just when the newcomer would work there** and its bracket has room. Once it's
  there, the load is within the allowance, and any other newcomer that worked still does. A height
  between two suggested steps may not work.
- **Fit all moves only newcomers, and each one that it places works when it has finished.** It names
  those that it leaves down. No step would work for them with the others where it put them, though
  another arrangement might fit them all.
- **Every newcomer that worked before Fit all works after it,** though it may have been moved.

**Agreed mounts**

- **A newcomer that works on its agreed mount is still there after Fit all.** That doesn't cover one
  that's somewhere else, or one on an overloaded tower. Fit all may put those on another mount, or
  leave them down.
- **An agreed mount is offered, and comes first, just when the newcomer would work there.**
- **Marking or forgetting changes no mount, bearing, load or badge.** Marking records where the
  newcomer is, and is refused just when it's between steps or isn't placed.
- **Only a newcomer has an agreed mount.** Moves, Use, Fit all and changes to the site leave it as it
  is, and so does an edit that leaves it a newcomer.

**Ways to make room**

- **Ways are found just for a newcomer that's stuck, and each is true.** Make that one change, and it
  has a workable mount.
- **Four kinds are looked for, and none that would do is left out:** another arm, a greater highest
  height, removals and more allowance. Arms and heights are tried 0.1 m apart. The arm is the nearest
  to its own that would do, and the height and the allowance are the least. No other change is tried,
  such as going lower, moving another newcomer, or two changes at once.
- **Only equipment awaiting removal is named for removal.** It's each antenna that would do alone, or
  if there's none, a set that would do and has none to spare. A smaller set may exist.
- **Once an arm or a height has been used, the newcomer works** on the mount that the way named.
  Every newcomer that worked still does, and nothing else has changed.

### Checked as the page runs

A file or a saved plan is checked against the rules about brackets each time that it's read, and is
refused if it breaks one. So is one whose agreed mount is between steps, or isn't a newcomer's.

### Only tested

- The geometry of beams and steel, the wind formula and the cable lengths, against figures that were
  worked out separately. The test of whether two shapes meet is also compared with a plain model,
  and so is whether an antenna's own arm is in its beam.
- The order of the suggestions, the figures beside them, and the reason that's given for a stretch
  that doesn't work, or for having no mount.
- The order in which Fit all takes the newcomers, which of its two arrangements it uses, and
  snapping to free room. Fit all is also compared with a plain model, with agreed mounts and without.
- That no newcomer that Fit all is fitting loses its agreed mount to one that it sends elsewhere.
- That a plan from before there were agreed mounts opens, and is saved as it was.
- The ways are also compared with making every change in turn, on over a thousand small towers. That
  covers the smallest sets, the order of their names, that a way's mount heads the table, and that
  the search doesn't panic. Their speed was timed by hand: under 0.1 s for one newcomer on the
  slowest 60 m tower of 40 antennas that was found, and 1.1 s for a sheet with 20 stuck 5 m dishes.
- Which leg a drag ends on, with drawn arms, grips, sides and zooms.
- That Undo and Redo reach through 201 changes. The history's type allows it no limit, and 8,000
  steps were tried by hand. Each takes about 2.4 kB on a tower of 81 antennas.
- That names stay inside the side view, on every screen and in print, and that antennas of any arm
  and size stay inside the top view.
- That each field of a form reaches the plan, and that a form changes nothing that wasn't typed.
- What makes a form out of date. It's proved that adding, editing and deleting check that first.
- That the plan is saved in the storage that outlasts a crash. A real crash was only tried by hand.
- That a plan that has been saved opens again, whatever its size or its ids.
- The CSV, whose heights are also compared with moving a newcomer to each step in turn.
- That the arms and brackets on the sheet and in the CSV are those that the checks used.
- That the equipment table and the ways fit a phone, and A4's width in the print styles, with the
  longest names.
- All that the page draws and says, such as its badges, its green summary and its overload marks.
  The tests read back its figures and drawings, at the allowance and 1 N·m over it too, and try
  interrupted drags, half-filled forms and a second tab. They don't check colours or the bracing.

## What was decided

The brief leaves these open. The review sheet gives the engineer the formulas.

- **The allowance** is a moment about the base, in kN·m, for all of the antennas together. The
  tower's own steel, the brackets and the cables aren't in the total. If an owner quotes spare
  capacity instead, add the existing load to it.
- **Drag** uses typical coefficients and TIA-222's profile of wind with height, with no load or gust
  factors, so an allowance that was worked out with them isn't comparable. The owner has kept this
  model. No engineer has checked it, and it isn't a structural analysis. The sheet says both.
- **Beams** are level, and are checked only near the tower. All that's within the legs counts as
  steel, and a dish counts as the box that holds it, so a mount may be turned down that would just
  work. A newcomer mustn't stand in anyone else's beam either.
- **An antenna's own arm counts in its beam** just as another's would, margin included. But an
  antenna is never said to strike its own arm, which it's fixed to, so check that a dish that's
  turned back over its arm can be mounted that way. The sheet says so too.
- **A newcomer may be left where it has a problem,** such as a blocked beam or an overload, and the
  page says so. Only an overlap of brackets, or a place off the tower, is refused.
- **Suggestions take the other newcomers where they are,** and one that isn't placed adds no load.
  Each is the foot of a workable stretch, where the load is least.
- **Heights are tried 0.1 m apart,** as the note under the table of mounts says. On a tapered tower,
  a few centimetres between two steps that work can be obstructed, and a gap with under 0.1 m to
  spare can be missed. Where a range of heights holds no step, the page says to type a height.
- **A newcomer may have one agreed mount,** on a 0.1 m step. Marking and forgetting are each one step
  of Undo, and change no mount, bearing, load or badge. It lasts through moves, Take down, edits and
  changes to the tower, and goes when the antenna stops being a newcomer. Older plans have none.
- **The agreed mount is an extra first row** of Workable mounts, however they're sorted, and comes
  before the "Workable" rows of the CSV. The other rows are as they would be without it.
- **An agreed mount is offered only while the newcomer would work there.** The owner's word doesn't
  outrank the allowance or a blocked beam. Otherwise it has no row, Fit all doesn't use it, and the
  panel and the sheet still give it, and say why it wouldn't work. It reserves neither the leg nor
  any of the allowance, so another newcomer can be put there.
- **Fit all** leaves alone a newcomer that works on its agreed mount. Of those that it's fitting, it
  first goes through the ones with an agreed mount, largest first, and puts each there if it would
  work there. Only then do the rest get their first rows: those with an agreed mount and then the
  others, each from the largest to the smallest. It tries two arrangements. One starts afresh, and
  the other leaves all those that work where they are. It uses the fresh one only if that places
  every newcomer that worked, and at least as many as the other. It tries no other orders, so it may
  miss an arrangement that fits.
- **Which link to give up is the engineer's choice,** so Fit all never leaves down a newcomer that
  worked, even to make room for two. One that's placed but doesn't work may be left down.
- **A newcomer is *stuck*** if it has no workable mount and doesn't work where it is. It then gets
  ways to make room, on the Plan screen and on the sheet. Each is one change that would give it a
  workable mount, with everything else as it is. They follow the saved plan, and not a drag. When
  Fit all leaves newcomers down, it selects the first that it names.
- **The engineer's own ways** are the nearest arm from 0.2 to 3.0 m, or the shorter of two as near,
  and the least step above the highest height. Each names the mount that would then head the table,
  which is the agreed one if that would work. Use makes that change and moves the newcomer there, as
  one step of Undo.
- **The owner's ways** are removals and the least allowance that the site's form would take. They
  name no mount and have no button. Only equipment awaiting removal is named: each that would do
  alone, or else one set with none to spare. That's a smallest set where two or three would do, and
  otherwise may not be.
- **Arm and bracket lengths are on the sheet,** since a beam is only clear for the lengths that were
  entered. They're in each newcomer's section, placed or not, in the equipment table, and in the
  last two columns of every row of the CSV.
- **A problem with old equipment doesn't keep the sheet from being green.** It's listed on the
  sheet, and a line straight under the summary, green or not, says how many antennas have one. That
  includes those awaiting removal.
- **A wobble** is up to a fiftieth of the side view's width, to either side. A drag that has once gone
  further follows the nearest leg until it's let go, so to reach a leg that's straight behind a dish,
  go aside and come back. A shorter move that ends on a leg takes that leg too, if it's mostly
  sideways, or more than half of the way from one leg to the next, as it can be when zoomed out.
- **No antenna or steel in the side view covers a name.** Names move up or down to keep off the
  antennas and the zoom buttons. Where a side has no room for that, they're written over the
  antennas, and keep off just the selected one, if they can.
- **A name in the side view is whole or ends in "…",** and is inside the drawing. Up to 17 letters
  are shown, and a wide name is condensed by up to a quarter before it's shortened, so any 15 plain
  letters are whole. The right-hand names move in toward the tower if one of them needs the room.
- **The "Drag it onto a leg" box has its own place,** to the right of the ruler and under the
  left-hand names. A name that it crowds out goes on the right. The side view has room for 24 names
  on each side, or 20 on the left while the box shows, and leaves out the highest beyond that.
- **The top view's scale** is small enough to show each antenna at or near the cut whole, with its aim
  and the start of its beam, and the selected newcomer as it would stand on every leg. A leg's letter
  stands in from the leg where it would hide an antenna on a short arm.
- **The plan is saved after each change,** in storage that outlasts a crash of the browser.
- **Whatever the page saves opens again.** A file of over 200 kB is only read if it begins as a
  saved plan does. A plan whose `next_id` is as large as it can be takes new antennas like any
  other.
- **Undo** reaches back through every change, however many, until the page is reloaded or another
  tab changes the plan. Redo comes forward again.
- **Adding, editing or deleting is refused if another tab has changed what the form shows,** or the
  site's name or tower. So a form can't put back an old bearing or allowance, or act on another site.

## The code

| In site/src | What it has |
|-|-|
| rules/ | The tower, the plan, loads, clearance, cables, the search and the ways to make room, with no page in them |
| planner, viewpoint, placing, dragging, editor, plan_files | The page's state, and what changes it |
| findings, report, wording | What the page says about a plan |
| views/ | The drawings, forms and tables |

It uses Stet's look, tables, dialogs, tabs, menus, toasts, tooltips, shortcuts, icons, file button,
undo history and zoom buttons. Two parts that might fit were left. The frame of extra/zoomable takes
a drag for panning and magnifies a finished picture, but here a drag moves an antenna, and the names
and the ruler are laid out again at each scale. extra/panes fills a fixed box with its panes, but on
a phone these panels are put in another order and scroll as one page.
