import random
import test_tabs { BrowserTab, css, open_tab }
import ../helpers {
  enter_height, is_at, number, open_case, open_plan, open_small_tower, path, problems,
}
import ../rules/antenna { Antenna }
import ../rules/fixtures {
  case_link, dish, installed_dish, new_dish, on, plan_of, square_tower, tapered_site, test_site,
}
import ../rules/site { Site }
import ../rules/tower { Height, Leg, Tower }
import ../rules/units { Metres }

with test_tabs

// The coordinates here were worked out from the example with a separate calculator.

test "both views draw the beam from the dish's face along its bearing" {
  tab = open_tab("/")
  expect tab.attribute(css("#side-view .beam"), "d") == "M261.8 333.8H1243.3V386.2H261.8Z"
  expect tab.attribute(css("#top-view .beam"), "d")
    == "M199.1 122.1L-1238.5 1128.7L-1270.7 1082.7L166.9 76.1Z"
}

test "a dish that's aimed toward the viewer shows its face, and one that's aimed away its back" {
  tab = open_tab("/")
  expect number(tab, "#side-view [data-id='15'] .radome", "cx").is_near(180.3, 0.1)
  expect tab.count(css("#side-view [data-id='1'] .radome")) == 0
}

test "a workable stretch is lit up on its own leg" {
  tab = open_tab("/")
  expect tab.attribute(css(".room:first-of-type"), "d") == "M209.7 688.9L219.4 495.8L219.4 495.8"
}

test "an antenna that's in the way is marked in both views, with its own beam" {
  tab = open_tab("/")
  tab.click("Leg C")
  enter_height(tab, "41.2")
  expect problems(tab) == [
    "Old Eruwa link (awaiting removal) is in its beam.",
    "It's in the beam of Old Eruwa link (awaiting removal).",
  ]
  expect tab.count(css(".in-the-way")) == 2 and tab.count(css(".in-the-way[data-id='17']")) == 2
  expect tab.count(css("#top-view .beam.blocked")) == 2 and tab.count(css(".steel.blocked")) == 0
}

test "the legs, the ruler and the ground are drawn to one scale" {
  tab = open_small_tower()
  expect path(tab, "#side-view .steel:not(.far) path:last-child")
    == "M272.0 612.0L272.0 324.0L272.0 108.0"
  expect path(tab, "#side-view .steel.far path:last-child")
    == "M164.0 612.0L236.0 324.0L236.0 108.0M380.0 612.0L308.0 324.0L308.0 108.0"
  expect is_at(tab, ".ground", [("y", 612.0)])
  for (letter, x) in [("A", 272.0), ("B", 164.0), ("C", 380.0)] {
    expect tab.attribute(css(".leg-letter text", text: letter), "x")?.to_float()?.round() == x
  }

  // The ruler's figures stand just above their lines.
  expect tab.attribute(css(".ruler", text: "10 m"), "y")?.to_float() == 248.0
}

test "each bracket is drawn on the length of leg that it takes, with its arm and its antenna" {
  tab = open_small_tower()
  (newcomer, leaving) = ("#side-view .piece.newcomer", "#side-view .piece.leaving")
  expect path(tab, "{newcomer} .bracket") == "M236.0 280.8L236.0 223.2"
  expect path(tab, "{newcomer} .arm") == "M236.0 252.0H204.8"
  expect is_at(tab, "{newcomer} ellipse:first-of-type", [("cy", 252.0), ("ry", 18.0)])
  expect path(tab, "{leaving} .bracket") == "M354.8 511.2L333.2 424.8"
  expect path(tab, "{leaving} .arm") == "M344.0 468.0H375.2"
  expect path(tab, "{leaving} .shell-part") == "M375.2 432.0H380.6V504.0H375.2Z"
  expect is_at(tab, "#side-view .installed .radome", [
    ("cx", 272.0), ("cy", 198.0), ("rx", 10.8), ("ry", 10.8),
  ])
}

test "the steel hides only the antennas behind it, and never the selected one" {
  tab = open_small_tower()
  in_front = ["installed", "leaving", "newcomer"].map(
    status => tab.count(css("#side-view .steel ~ .piece.{status}"))
  )
  expect in_front == [1, 0, 1]
}

test "a name that has been pushed aside still points at its antenna" {
  tab = open_tab("/")
  tab.click("Show all")
  expect not number(tab, ".leader.selected", "y1")
    .is_near(number(tab, ".leader.selected", "y2"), 1.0)
  grip = "#side-view .piece.selected .grip"
  expect is_at(tab, ".leader.selected", [
    ("x2", number(tab, grip, "cx")),
    ("y2", number(tab, grip, "cy")),
  ])
}

test "a workable stretch bends with its leg" {
  // This one is on leg B, from 5 m to 12 m, and each end takes in half of a step.
  tab = open_small_tower()
  expect tab.count(css(".room[d='M208.6 433.8L236.0 324.0L236.0 178.2']")) == 1
}

test "a name is shortened by its letters, and not by its bytes" {
  (name, shown) =
    each(("Ọ̀yọ́ to Abẹ́òkúta 2", "Ọ̀yọ́ to Abẹ́òkúta 2"), ("Ibadan to Abeokuta", "Ibadan to Abeoku…"))
  expect open_plan(plan_of([dish(name).at(on(:a, 20.0))])).texts(css(".caption .name")) == [shown]
}

// Leg B is on the left of the drawing, and leg C on the right.
fn named(name: Str, leg: Leg, height: Height) -> Antenna {
  installed_dish(name, 1.2, on(leg, height), bearing: 120 * Int(leg))
}

fn open_named(antennas: [Antenna]) -> BrowserTab {
  open_case(antennas + [case_link.at(on(:a, 30.0))])
}

fn has_every_name_inside(tab: BrowserTab) -> Bool {
  frame = tab.bounding_box(css("svg.sky"))
  tab.bounding_boxes(css(".caption .name"))
    .all(name => frame.x <= name.x and name.x + name.width <= frame.x + frame.width)
}

// Whether what's shown is the whole name, or else a good part of it and then "…".
fn stands_for(shown: Str, name: Str) -> Bool {
  start = shown.strip_suffix("…") else return shown == name
  name.starts_with(start) and start.char_count() >= 7
}

const second_and_third = [named("MTN LAGOS MW 02", :c, 28.0), named("Link to Ogbomosho", :c, 20.0)]

test "names that differ only at their ends are whole on the sheet" {
  tab = open_named([named("MTN LAGOS MW 01", :c, 35.0)] + second_and_third)
  tab.resize(1440, 900)
  tab.click("Review sheet")
  expect tab.texts(css(".caption .name"))
    == ["Link", "MTN LAGOS MW 01", "MTN LAGOS MW 02", "Link to Ogbomosho"]
  expect has_every_name_inside(tab)
}

test "the widest names stay in the drawing on a phone, on both sides" {
  widest = [named("W".repeat(16), :c, 35.0), named("M".repeat(16), :b, 28.0)]
  tab = open_named(widest[..] + second_and_third)
  tab.resize(390, 800)
  expect has_every_name_inside(tab)
  shown = tab.texts(css(".caption .name"))
  expect stands_for(shown[1], "M".repeat(16)) and stands_for(shown[2], "W".repeat(16))
}

const alphabets: List<List<Text>> = [
  ["W", "M", "@", "m"],
  ["A", "G", "N", "O", "0", "-"],
  ["a", "i", "l", "Ọ̀", "ẹ́", "Ɗ"],
  ["Ж", "Щ", "塔", "📡", "⸻", "W"],
]

test "any name is inside the drawing, whole or with a mark, on either side and on every screen" {
  set_time_limit(120s)
  (screen, width, is_printing) = each(
    ("Plan", 1440, false),
    ("Plan", 1100, false),
    ("Plan", 360, false),
    ("Review sheet", 1440, false),
    ("Review sheet", 360, false),
    ("Review sheet", 680, true),
  )
  var rng = random.new(u32(width))

  // These are in the order that they're drawn: down the left side, and then down the right.
  antennas = List.filled_by(32, n => {
    letters = alphabets[n % 4]
    size = if n % 16 == 15 { 60 } else { 8 + rng.below(12) }
    name = List.filled_by(size, _ => letters[rng.below(letters.size)]).join("")
    named(name, if n < 16 { :b } else { :c }, Metres.units(4200 - 200 * (n % 16)))
  })

  tab = open_case(antennas)
  tab.click("Show all")
  tab.click(screen)
  tab.resize(width, 900)
  tab.set_printing(is_printing)
  shown = tab.texts(css(".caption .name"))
  expect shown.size == 32 and has_every_name_inside(tab)
  for index, antenna in antennas { expect stands_for(shown[index], antenna.name) }
}

test "the box that a newcomer waits in hides neither the ruler's figures nor any name" {
  // These fill the left column, and the figures have three digits.
  crowd = List.filled_by(22, n => dish("Old link {n}").at(on(:b, Metres.units(12_850 + n * 100))))
  tower = Tower { ..square_tower, height: 150.0 }
  tab = open_plan(plan_of([dish("New")] + crowd, site: Site { ..test_site, tower }))
  tab.scroll_by(css("#side-view"), 0.0, 90.0)
  (width, height) = each((1280, 800), (360, 740))
  tab.resize(width, height)
  expect tab.count(css(".caption")) == 22 and tab.count(css(".ruler")) == 10
  box = tab.bounding_box(css(".waiting rect"))
  expect not tab.bounding_boxes(css(".ruler, .caption text")).any(it => it.overlaps(box))
}

fn open_wide_tower(antennas: [Antenna]) -> BrowserTab {
  site = tapered_site()
  tower = Tower { ..site.tower, shape: :square, base_width: 7.0, top_width: 4.0 }
  tab = open_plan(plan_of(antennas, site: Site { ..site, tower }))
  tab.resize(1440, 900)
  tab
}

const backhaul = Antenna {
  ..installed_dish("Backhaul West", 1.8, on(:d, 30.0), bearing: 270),
  arm: 1.0,
}

fn has_name_on(tab: BrowserTab, selector: Str) -> Bool {
  shells = tab.bounding_boxes(css("#side-view {selector} .shell-part"))
  tab.bounding_boxes(css(".caption text")).any(text => shells.any(shell => shell.overlaps(text)))
}

test "on a wide tower, the names and the lines under them are clear of the antennas" {
  set_time_limit(120s)
  tab = open_wide_tower([
    backhaul,
    new_dish("Link", 0.6, lowest: 30.0, highest: 40.0).at(on(:a, 30.0)),
  ])
  expect tab.texts(css(".caption text"))
    == ["Backhaul West", "D · 30.0 m · 270°", "Link", "A · 30.0 m · 000°"]
  for _ in 0..4 {
    expect tab.count(css(".caption")) == 2 and not has_name_on(tab, ".piece")
    tab.click("Walk round")
  }
}

test "where antennas fill a side, the names go over them, but not over the selected one" {
  wall = List.filled_by(11, n => backhaul.at(on(:d, Metres.units(2000 + 200 * n))))
  tab = open_wide_tower(wall + [Antenna { ..backhaul.at(on(:d, 31.0)), status: :newcomer }])
  expect tab.count(css(".caption")) == 12 and has_name_on(tab, ".piece")
  expect tab.count(css(".caption ~ :is(.piece, .steel, .beam)")) == 0
  expect tab.count(css(".piece ~ .caption")) == 12 and not has_name_on(tab, ".selected")
}

test "a name isn't pushed off its antenna and under the zoom buttons" {
  low = backhaul.at(on(:d, 21.2))
  tab = open_wide_tower([low, new_dish("Link", 0.6).at(on(:a, 30.0))])
  (width, height) = each((1440, 900), (360, 740))
  tab.resize(width, height)
  expect tab.count(css(".caption")) == 2 and not has_name_on(tab, ".piece")
  buttons = tab.bounding_box("Zoom out")
  expect not tab.bounding_boxes(css(".caption text")).any(text => text.overlaps(buttons))
}
