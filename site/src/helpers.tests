// Steps and questions that the page's tests share.
import json
import test_tabs { BrowserTab, TestFile, css, open_tab }
import ./rules/antenna { Antenna, Mount }
import ./rules/fixtures { dish, on, plan_of, square_tower, tapered_site, test_site }
import ./rules/plan { Plan }
import ./rules/site { Allowance, Site }
import ./rules/tower { Tower }

// Opens the page as it is for someone who has been working on this plan.
pub fn open_plan(plan: Plan) -> BrowserTab {
  tab = open_tab("/")
  tab.store(:unsent, "plan", json.encode(plan))
  tab.reload()
  tab
}

// Opens these antennas on the tower of the owner's worked cases.
pub fn open_case(antennas: [Antenna], allowance: Allowance = 500.0) -> BrowserTab {
  open_plan(plan_of(antennas, site: tapered_site(allowance: allowance)))
}

pub fn saved_plan(tab: BrowserTab) -> Plan {
  json.try_decode<Plan>(tab.stored(:unsent, "plan") else "") else panic("no plan has been saved")
}

// Each antenna's mount, in the order entered.
pub fn saved_mounts(tab: BrowserTab) -> List<Mount?> {
  saved_plan(tab).antennas.values().map(antenna => antenna.mount)
}

pub fn mounts_after_fit_all(tab: BrowserTab) -> List<Mount?> {
  tab.click("Fit all")
  saved_mounts(tab)
}

// This leaves the review sheet open.
pub fn download_csv(tab: BrowserTab) -> TestFile {
  tab.click("Review sheet")
  tab.click("Download CSV")
  tab.downloads().last() else panic("nothing was downloaded")
}

// Downloads the CSV, and gives the lines below its headings.
pub fn csv_rows(tab: BrowserTab) -> List<Text> {
  file = download_csv(tab)
  file.text().lines()[1..].map(line => "{line}")
}

// The selected antenna's leg, height and aim, as the side view gives them.
pub fn position(tab: BrowserTab) -> Text {
  tab.texts(css("#side-view .caption.selected text")).last() else "not on the tower"
}

pub fn problems(tab: BrowserTab) -> List<Text> { tab.texts(css(".inspector .problem")) }

pub fn enter_height(tab: BrowserTab, height: Str) {
  tab.type("Mount height", height)
  tab.press_in("Mount height", "enter")
}

pub fn fill(tab: BrowserTab, entries: [(Str, Str)]) {
  for (label, text) in entries { tab.type(label, text) }
}

pub fn form_errors(tab: BrowserTab) -> List<Text> { tab.texts(css(".field-error, .form-error")) }

pub fn number(tab: BrowserTab, selector: Str, attribute: Str) -> F64 {
  tab.attribute(css(selector), attribute)?.to_float() else panic("it has no such number")
}

pub fn path(tab: BrowserTab, selector: Str) -> Text {
  tab.attribute(css(selector), "d") else panic("it isn't a path")
}

// Whether some of an element's attributes have these numbers, to a tenth.
pub fn is_at(tab: BrowserTab, selector: Str, expected: [(Str, F64)]) -> Bool {
  expected.all(((attribute, value)) => number(tab, selector, attribute).is_near(value, 0.1))
}

// A tower that's all in view, seen from the north at 36 units to a metre. In the side view, a point
// is at x = 272 − 36 × its distance east, and y = 612 − 36 × its height.
pub fn open_small_tower() -> BrowserTab {
  tower = Tower {
    ..square_tower,
    shape: :triangular,
    height: 14.0,
    base_width: 6.0,
    taper_end: 8.0,
  }

  newcomer = Antenna { ..dish("New", bearing: 90), bracket: 1.6, lowest: 5.0, highest: 12.0 }
  panel = Antenna { ..dish("Old", bearing: 270), body: :panel(0.3, 2.0), bracket: 2.4 }
  open_plan(
    plan_of(
      [
        newcomer.at(on(:b, 10.0)),
        Antenna { ..panel.at(on(:c, 4.0)), status: :leaving },
        Antenna { ..dish("Kept").at(on(:a, 11.5)), body: :dish(0.6), status: :installed },
      ],
      site: Site { ..test_site, tower },
    )
  )
}
