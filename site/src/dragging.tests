import random
import test_tabs { BrowserTab, css, open_tab, wait }
import ./helpers { enter_height, number, open_case, open_plan, position, problems, saved_mounts }
import ./rules/antenna { Antenna, Arm }
import ./rules/fixtures { case_large, case_link, on, plan_of, tapered_site }
import ./rules/site { Site }
import ./rules/tower { Leg, Shape, Tower }
import ./views/camera { Camera }

with test_tabs

const side = css("#side-view")

// Where a drawing has an antenna. The example's 1 is on leg A at 42 m, 10 on A at 46 m, 14 on B at
// 42.5 m, and 17 on C at 40 m.
fn spot(tab: BrowserTab, id: Int, drawing: Str = "#side-view") -> (F64, F64) {
  grip = "{drawing} .piece[data-id='{id}'] .grip"
  (number(tab, grip, "cx"), number(tab, grip, "cy"))
}

fn hold(tab: BrowserTab, drawing: Str, from: (F64, F64), to: (F64, F64)) {
  tab.point_at(drawing, from.0, from.1)
  tab.pointer_down()
  tab.point_at(drawing, to.0, to.1)
}

// Holds the first newcomer on leg C, at the height of 42.5 m.
fn hold_on_leg_c(tab: BrowserTab) {
  hold(tab, side, spot(tab, 1), (spot(tab, 17).0, spot(tab, 14).1))
}

test "a drag changes the leg and the height but not the aim, and is one step" {
  tab = open_tab("/")
  hold_on_leg_c(tab)
  expect position(tab) == "C · 42.5 m · 235°" and problems(tab) == []
  expect tab.texts(css(".top-view header small")) == ["Cut at 42.5 m"]
  expect tab.stored(:unsent, "plan") is none
  tab.pointer_up()
  tab.point_at(side, 100.0, 100.0)
  expect position(tab) == "C · 42.5 m · 235°"
  tab.click("Undo")
  expect position(tab) == "A · 42.0 m · 235°" and tab.is_disabled("Undo")
}

test "the badge and the load follow a newcomer while it's held" {
  tab = open_tab("/")
  expect tab.texts(css(".wind .total")) == ["820.5 of 835.0 kN·m"]
  hold_on_leg_c(tab)
  expect tab.texts(css(".choice .badge")) == ["Works", "Works", "Not placed"]

  // From 210° it adds 74.55 kN·m at 42 m, and 1.08 more at 42.5 m.
  expect tab.texts(css(".wind .total")) == ["821.6 of 835.0 kN·m"]
}

test "a newcomer that's held over another bracket stays beside it" {
  tab = open_tab("/")
  hold(tab, side, spot(tab, 1), spot(tab, 10))
  expect position(tab) == "A · 44.4 m · 235°"
}

test "Escape puts a dragged newcomer back, though the pointer goes on" {
  tab = open_tab("/")
  hold_on_leg_c(tab)
  tab.press("escape")
  tab.point_at(side, 200.0, 200.0)
  tab.pointer_up()
  expect position(tab) == "A · 42.0 m · 235°" and tab.is_disabled("Undo")
}

test "another tab's change ends a drag, and isn't overwritten by the drop" {
  (tab, other) = (open_tab("/"), open_tab("/"))
  hold_on_leg_c(tab)
  other.click("Leg B")
  tab.pointer_up()
  expect position(tab) == "B · 41.7 m · 235°"
}

test "a second finger doesn't take over a drag, and a cancelled touch changes nothing" {
  tab = open_tab("/")
  (start, end) = (spot(tab, 1), spot(tab, 17))
  tab.finger_down(side, start.0, start.1)
  tab.finger_move(side, end.0, start.1)
  tab.finger_down(side, 60.0, 100.0, finger: 2)
  tab.finger_move(side, 60.0, 200.0, finger: 2)
  tab.finger_up(finger: 2)
  expect position(tab) == "C · 42.0 m · 235°"
  tab.cancel_touch()
  expect position(tab) == "A · 42.0 m · 235°"
}

test "installed equipment can be selected, but dragging it only moves the view" {
  tab = open_tab("/")
  (start, end) = (spot(tab, 14), spot(tab, 17))
  hold(tab, side, start, end)
  tab.pointer_up()
  expect position(tab) == "B · 42.5 m · 170°" and tab.is_disabled("Undo")
  expect spot(tab, 14).1.is_near(end.1, 0.5)
}

test "a newcomer on the ground is dragged onto a leg" {
  tab = open_tab("/")
  tab.click("Select Link to Ife")
  hold(tab, side, (76.0, 620.0), (spot(tab, 17).0, spot(tab, 1).1))
  tab.pointer_up()
  expect position(tab) == "C · 42.0 m · 085°"
}

test "the view follows a newcomer that's held at its edge" {
  tab = open_tab("/")
  enter_height(tab, "16")
  hold(tab, side, spot(tab, 1), (spot(tab, 1).0, 718.0))
  expect position(tab) == "A · 5.1 m · 235°"
  wait(1s)
  tab.pointer_up()
  expect position(tab) == "A · 0.5 m · 235°"
}

test "held at the top edge, a newcomer climbs to the top of its leg" {
  tab = open_case([case_link.at(on(:a, 10.0))])
  hold(tab, side, spot(tab, 1), (spot(tab, 1).0, 1.0))
  wait(5s)
  tab.pointer_up()
  expect position(tab) == "A · 44.5 m · 060°"
}

// Opens the 45 m tower with one newcomer, and gives the camera that the side view starts with.
fn open_link(shape: Shape, antenna: Antenna) -> (BrowserTab, Camera) {
  site = Site { ..tapered_site(), tower: Tower { ..tapered_site().tower, shape } }
  centre = F64(antenna.mount?.height.units else 4500) / 100.0
  (open_plan(plan_of([antenna], site: site)), Camera(site.tower, :a, centre, 22.0))
}

fn on_leg(camera: Camera, leg: Leg, height: F64) -> (F64, F64) {
  (camera.x(camera.tower.leg_at(leg, height)), camera.y(height))
}

const in_the_box = (96.0, 630.0)

test "a newcomer goes on the leg that it's let go on, from its box or from another leg" {
  mount: Mount? = each(none, on(:a, 35.0))
  (leg, expected): (Leg, List<Text>) = each((:b, []), (:d, ["Its own arm is in its beam."]))
  (tab, camera) = open_link(:square, Antenna { ..case_link, bearing: 30, arm: 0.9, mount })
  hold(tab, side, if mount is none { in_the_box } else { spot(tab, 1) }, on_leg(camera, leg, 38.0))
  tab.pointer_up()
  expect position(tab) == "{leg.letter} · 38.0 m · 030°" and problems(tab) == expected
}

test "on three legs, a newcomer with a long arm goes on the green stripe that it's let go on" {
  leg = each(Leg.b, :c)
  (tab, camera) = open_link(:triangular, Antenna { ..case_link, bearing: 180, arm: 1.2 })
  hold(tab, side, in_the_box, on_leg(camera, leg, 38.0))
  tab.pointer_up()
  expect position(tab) == "{leg.letter} · 38.0 m · 180°" and problems(tab) == []
}

const over_leg_d = Antenna { ..case_link.at(on(:a, 37.0)), bearing: 30, arm: 2.5 }

test "a newcomer that's drawn over another leg keeps its own when it's dragged straight up" {
  (tab, camera) = open_link(:square, over_leg_d)
  (x, y) = spot(tab, 1)
  expect x.is_near(on_leg(camera, :d, 37.0).0, 1.0)
  hold(tab, side, (x, y), (x, camera.y(40.0)))
  tab.pointer_up()
  expect position(tab) == "A · 40.0 m · 030°"
}

data Setting { tab: BrowserTab, camera: Camera, leg: Leg, grip: F64 }

// Draws a tower, a side to look from, a zoom, and a leg and an arm for a newcomer at 37 m. `grip`
// is how far to the right of its middle it's picked up. Each takes seconds, so there are only a
// few.
fn drawn_setting(seed: u32) -> Setting {
  var rng = random.new(seed)
  shape = Shape.all[Int(seed) % 2]
  (leg, walks) = (Leg.all[rng.below(shape.leg_count)], rng.below(shape.leg_count))
  antenna = Antenna { ..case_link.at(on(leg, 37.0)), arm: Arm.units(20 + rng.below(281)) }
  (tab, first) = open_link(shape, antenna)
  for _ in 0..walks { tab.click("Walk round") }
  shows_all = seed % 3 == 2
  if shows_all { tab.click("Show all") }
  camera = Camera(first.tower, Leg.all[walks], 37.0, if shows_all { 51.0 } else { 22.0 })
  Setting { tab, camera, leg, grip: F64(rng.below(31) - 15) }
}

test "dragged across to any leg, it goes on that leg, whatever its arm, the grip and the view" {
  set_time_limit(120s)
  Setting { tab, camera, grip, .. } = drawn_setting(u32(each(0..8)))
  for leg in camera.tower.legs() {
    // It goes by way of the ruler, so that it's dragged across even to a leg that's straight above.
    (x, y) = spot(tab, 1)
    hold(tab, side, (x + grip, y), (20.0, y))
    (to_x, to_y) = on_leg(camera, leg, 39.0)
    tab.point_at(side, to_x, to_y)
    tab.pointer_up()
    expect position(tab) == "{leg.letter} · 39.0 m · 060°"
  }
}

test "dragged up or down with a wobble, it keeps its leg, whatever its arm, the grip and the view" {
  set_time_limit(120s)
  Setting { tab, camera, leg, grip } = drawn_setting(u32(each(0..8)))
  (x, y) = (spot(tab, 1).0 + grip, spot(tab, 1).1)
  wobble = if camera.can_zoom_out() { 9.0 } else { 5.0 }
  hold(tab, side, (x, y), (x, camera.y(38.0)))
  for (aside, height) in [(wobble, 40.0), (-wobble, 37.0), (wobble, 37.0), (-wobble, 36.0)] {
    tab.point_at(side, x + aside, camera.y(height))
    expect position(tab) == "{leg.letter} · {height.to_fixed(1)} m · 060°"
  }
}

const top = css("#top-view")

test "a drag in the top view goes round the legs, and comes back to its own height" {
  tab = open_tab("/")
  hold(tab, top, spot(tab, 1, drawing: "#top-view"), (250.0, 280.0))
  expect position(tab) == "B · 41.7 m · 235°"
  tab.point_at(top, 60.0, 190.0)
  tab.pointer_up()
  expect position(tab) == "C · 42.0 m · 235°"
  expect tab.attribute(css("#top-view .selected .aim"), "transform")?.ends_with("rotate(235)")
    == true

  // Leg C is 1.617 m out at 260°, its arm adds 0.9 m, and the ring's 148 units are 4.217 m.
  (x, y) = spot(tab, 1, drawing: "#top-view")
  expect x.is_near(83.0, 0.1) and y.is_near(185.3, 0.1)
}

// These are near the legs of the 45 m tower.
const above_b = (200.0, 190.0)
const above_c = (140.0, 190.0)

test "in the top view too, Escape puts a dragged newcomer back, though the pointer goes on" {
  tab = open_case([case_link.at(on(:a, 38.0))])
  hold(tab, top, spot(tab, 1, drawing: "#top-view"), above_b)
  expect position(tab) == "B · 38.0 m · 060°"
  tab.press("escape")
  tab.point_at(top, above_c.0, above_c.1)
  tab.pointer_up()
  expect position(tab) == "A · 38.0 m · 060°" and tab.is_disabled("Undo")
}

test "in the top view too, a second finger or a cancelled touch changes nothing" {
  tab = open_case([case_link.at(on(:a, 38.0))])
  start = spot(tab, 1, drawing: "#top-view")
  tab.finger_down(top, start.0, start.1)
  tab.finger_move(top, above_b.0, above_b.1)
  tab.finger_down(top, 170.0, 170.0, finger: 2)
  tab.finger_move(top, above_c.0, above_c.1, finger: 2)
  tab.finger_up(finger: 2)
  expect position(tab) == "B · 38.0 m · 060°"
  tab.cancel_touch()
  expect position(tab) == "A · 38.0 m · 060°" and tab.is_disabled("Undo")
}

// In the side view, this is at 38 m, and nearest to leg B.
const beside_b = (200.0, 327.0)

// Link is selected, and Large is near enough to the cut to be in the top view too.
fn open_pair() -> BrowserTab {
  open_case([case_link.at(on(:a, 38.0)), case_large.at(on(:c, 39.5))])
}

test "in the top view, a drag of another newcomer keeps that one's height" {
  tab = open_pair()
  hold(tab, top, spot(tab, 2, drawing: "#top-view"), above_b)
  tab.pointer_up()
  expect saved_mounts(tab) == [on(:a, 38.0), on(:b, 39.5)]
}

test "in the top view, a drag that starts on no antenna moves nothing" {
  tab = open_pair()
  hold(tab, top, (170.0, 290.0), above_b)
  tab.pointer_up()
  expect position(tab) == "A · 38.0 m · 060°" and tab.is_disabled("Undo")
}

test "a second finger on another antenna is ignored in the side view, but selects it from above" {
  set_time_limit(120s)
  (drawing, to, selected, mount) = each(
    ("#side-view", beside_b, "Link", on(:b, 38.0)),
    ("#top-view", above_b, "Large", on(:a, 38.0)),
  )
  tab = open_pair()
  (first, second) = (spot(tab, 1, drawing: drawing), spot(tab, 2, drawing: drawing))
  tab.finger_down(css(drawing), first.0, first.1)
  tab.finger_move(css(drawing), to.0, to.1)
  tab.finger_down(css(drawing), second.0, second.1, finger: 2)
  tab.finger_up(finger: 2)
  tab.finger_up()
  expect tab.texts(css(".inspector h2")) == [selected]
    and saved_mounts(tab) == [mount, on(:c, 39.5)]
}

test "a jump back to where a drag began is followed in the side view, but not from above" {
  set_time_limit(120s)
  (drawing, to, leg) = each(("#side-view", beside_b, "A"), ("#top-view", above_b, "B"))
  tab = open_pair()
  start = spot(tab, 1, drawing: drawing)
  hold(tab, css(drawing), start, to)
  expect position(tab) == "B · 38.0 m · 060°"
  tab.point_at(css(drawing), start.0, start.1)
  expect position(tab) == "{leg} · 38.0 m · 060°"
}

test "the top view outlines the other legs that have room, and a press takes one" {
  tab = open_tab("/")
  expect tab.count(css(".ghost-mount")) == 1
  tab.click(css(".ghost-mount.workable[data-leg='c']"))
  expect position(tab) == "C · 42.0 m · 235°"
  expect tab.count(css(".ghost-mount.obstructed[data-leg='a']")) == 1
}

test "leaving for another screen ends a drag" {
  tab = open_tab("/")
  hold_on_leg_c(tab)
  tab.press_in("Plan", "right")
  tab.pointer_up()
  tab.click("Plan")
  expect position(tab) == "A · 42.0 m · 235°"
}
