import random
import test_tabs { BrowserTab, css }
import ../helpers { number, open_case, open_plan, open_small_tower, path, position, problems }
import ../rules/antenna { Antenna, Arm, Body, Span }
import ../rules/fixtures { case_link, dish, installed_dish, on, plan_of, tapered_site }
import ../rules/site { Site }
import ../rules/tower { FaceWidth, Shape, Tower }

with test_tabs

// The small tower is cut at 10 m, where there are 39.417 units to a metre and its middle is at
// (170, 170). The coordinates here were worked out with a separate calculator.

test "the section has the tower's width at that height, with north at the top" {
  tab = open_small_tower()
  expect path(tab, "#top-view .steel") == "M170.0 120.5L212.8 194.7L127.2 194.7Z"
  for (letter, x, y) in [
    ("N", 170.0, 10.0), ("E", 330.0, 170.0), ("S", 170.0, 330.0), ("W", 10.0, 170.0),
    ("A", 170.0, 124.0), ("B", 209.0, 193.0), ("C", 131.0, 193.0),
  ] {
    drawn = ["x", "y"].map(
      name => tab.attribute(css("#top-view text", text: letter), name)?.to_float()?.round()
    )
    expect drawn == [x, y]
  }
}

test "an arm points out from its leg, and its antenna along its bearing" {
  tab = open_small_tower()
  expect path(tab, "#top-view .newcomer .hub:not(.aim)")
    == "M210.4 191.1L244.5 210.8L242.6 214.2L208.4 194.5Z"
  expect path(tab, "#top-view .newcomer .shell-part")
    == "M243.6 192.8L263.3 192.8L263.3 232.2L243.6 232.2Z"
  arrow = tab.attribute(css("#top-view .newcomer .aim"), "transform") else ""
  expect arrow.starts_with("translate(263.2") and arrow.ends_with("rotate(90)")
}

test "the outline on another leg keeps the newcomer's aim, and says whether it would work" {
  tab = open_small_tower()
  ghost = ".ghost-mount[data-leg='c']"
  expect path(tab, ghost) == "M96.4 192.8L116.2 192.8L116.2 232.2L96.4 232.2Z"
  expect tab.attribute(css(ghost), "data-tip") == "Leg C: Obstructed"
}

test "an antenna that's above the cut is faint" {
  tab = open_small_tower()
  expect tab.count(css("#top-view .piece")) == 2
  expect tab.attribute(css(".off-level.installed"), "data-tip") == "Kept, at 11.5 m"
  expect tab.count(css(".off-level")) == 1
}

test "the eye is on the side that the side view is seen from" {
  tab = open_small_tower()
  expect tab.attribute(css(".viewer"), "transform") == "translate(170 22) rotate(0)"
  tab.click("Walk round")
  expect tab.attribute(css(".viewer"), "transform")?.ends_with("rotate(120)") == true
}

test "a newcomer that's in another's beam shows that beam as blocked, and not its own" {
  // The other's beam is 5.4 m tall, and the newcomer's bracket reaches up into it.
  looking = Antenna { ..dish("Looking", bearing: 135).at(on(:a, 24.5)), body: :dish(5.0), arm: 3.0 }
  target = Antenna { ..dish("Target", bearing: 90).at(on(:b, 20.0)), bracket: 5.0, arm: 3.0 }
  tab = open_plan(plan_of([target, Antenna { ..looking, status: :leaving }]))
  expect problems(tab) == ["It's in the beam of Looking (awaiting removal)."]
  for drawing in ["#side-view", "#top-view"] {
    expect tab.count(css("{drawing} .beam")) == 2 and tab.count(css("{drawing} .beam.blocked")) == 1
    expect tab.count(css("{drawing} .in-the-way.leaving")) == 1
  }
}

test "the steel is marked when an antenna strikes it, though its beam is clear" {
  // A 3 m dish on a short arm, aimed 60° off the line of its arm, swings its rim into a face.
  wide = Antenna { ..dish("Wide", bearing: 60).at(on(:a, 20.0)), body: :dish(3.0), arm: 0.2 }
  tab = open_plan(plan_of([wide]))
  expect problems(tab) == ["It would strike the tower's steel."]
  expect tab.count(css(".steel.blocked")) == 1 and tab.count(css(".beam.blocked")) == 0
  expect tab.texts(css(".choice .badge.danger")) == ["Has a problem"]
}

// The numbers in a path or a transform.
fn numbers(text: Str) -> List<F64> {
  var spaced = ""
  for c in text.chars {
    spaced.push_char(if c is '0'..='9' | '.' | '-' { c } else { ' ' })
  }

  spaced.words().list().map(word => word.to_float() else panic("it isn't a number"))
}

fn corners(tab: BrowserTab, selector: Str) -> List<(F64, F64)> {
  numbers(path(tab, selector)).chunks(2).map(pair => (pair[0], pair[1]))
}

// Nothing is drawn outside the compass ring.
fn is_shown(point: (F64, F64)) -> Bool { (point.0 - 170.0).hypot(point.1 - 170.0) < 148.0 }

// Whether the antenna, its arm and the tip of its aim's arrow are all shown.
fn shows_all_of(tab: BrowserTab, id: Int) -> Bool {
  piece = "#top-view .piece[data-id='{id}']"
  [x, y, bearing] =
    numbers(tab.attribute(css("{piece} .aim"), "transform") else "") else panic("it has no aim")
  tip = (x + 18.0 * bearing.to_radians().sin(), y - 18.0 * bearing.to_radians().cos())
  outlines = corners(tab, "{piece} .shell-part") + corners(tab, "{piece} .hub:not(.aim)")
  is_shown(tip) and outlines.all(is_shown)
}

fn shows_start_of_beam(tab: BrowserTab) -> Bool {
  beam = corners(tab, "#top-view .steel + .beam")
  is_shown(beam[0]) and is_shown(beam[3])
}

const north_link = Antenna { ..case_link.at(on(:a, 38.0)), bearing: 0 }

test "a dish on a long arm is shown with its aim and its beam, and can be dragged" {
  tab = open_case([Antenna { ..north_link, arm: 2.8 }])
  expect shows_all_of(tab, 1) and shows_start_of_beam(tab)
  grip = "#top-view .selected .grip"
  tab.point_at(css("#top-view"), number(tab, grip, "cx"), number(tab, grip, "cy"))
  tab.pointer_down()
  tab.point_at(css("#top-view"), 195.0, 185.0)
  tab.pointer_up()
  expect position(tab) == "B · 38.0 m · 000°" and shows_all_of(tab, 1)
}

test "a large neighbour on a long arm is shown whole" {
  huge = Antenna { ..installed_dish("Huge", 3.0, on(:b, 38.0), bearing: 120), arm: 3.0 }
  tab = open_case([north_link, huge])
  expect shows_all_of(tab, 1) and shows_all_of(tab, 2)
}

// The least that a form takes, the most, or something between, in centimetres.
fn drawn_length(edit rng: random.Rng, least: Int, most: Int) -> Int {
  [least, most, least + rng.below(most - least)][rng.below(3)]
}

test "every antenna at the cut is shown whole, with any arm, size and aim, on any tower" {
  set_time_limit(120s)
  var rng = random.new(u32(each(0..12)))
  width = FaceWidth.units(drawn_length(edit rng, 30, 2000))
  site = tapered_site()
  tower = Tower { ..site.tower, shape: Shape.all[rng.below(2)], base_width: 20.0, top_width: width }
  var antennas = List<Antenna>()
  for leg in tower.legs() {
    size = Span.units(drawn_length(edit rng, 10, 500))
    antennas.push(Antenna {
      ..case_link.at(on(leg, 38.0)),
      body: [Body.dish(size), :panel(size, 2.0)][rng.below(2)],
      bearing: rng.below(360),
      arm: Arm.units(drawn_length(edit rng, 20, 300)),
    })
  }

  tab = open_plan(plan_of(antennas, site: Site { ..site, tower }))
  expect shows_start_of_beam(tab)
  for id in 1..=antennas.size { expect shows_all_of(tab, id) }
}

test "a leg's letter doesn't hide a small dish on a short arm, however small the scale" {
  small = Antenna { ..north_link, body: :dish(0.1), arm: each(0.2, 0.3, 0.5) }
  huge = Antenna { ..installed_dish("Huge", 5.0, on(:b, 38.0), bearing: 120), arm: 3.0 }
  tab = open_case([small, huge])
  letter = "#top-view .leg:nth-child(1 of .leg) circle"
  (x, y) = (number(tab, letter, "cx"), number(tab, letter, "cy"))
  expect corners(tab, "#top-view .selected .shell-part").all(it => (it.0 - x).hypot(it.1 - y) > 9.0)
}
