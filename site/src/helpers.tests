// Steps and questions that the page's tests share.
import json
import test_tabs { BrowserTab, css, open_blank_tab }
import ./rules/plan { Plan }

// Opens the page as it is for someone who has been working on this plan.
pub fn open_plan(plan: Plan) -> BrowserTab {
  tab = open_blank_tab()
  tab.store(:local, "plan", json.encode(plan))
  tab.visit("/")
  tab
}

pub fn saved_plan(tab: BrowserTab) -> Plan {
  json.try_decode<Plan>(tab.stored(:local, "plan") else "") else panic("no plan has been saved")
}

// The selected antenna's leg, height and aim, as the side view gives them.
pub fn position(tab: BrowserTab) -> Text {
  tab.texts(css("#side-view .caption.selected text")).last() else "not on the tower"
}

pub fn problems(tab: BrowserTab) -> List<Text> { tab.texts(css(".inspector .problem")) }

pub fn enter_height(tab: BrowserTab, height: Str) {
  tab.type("Mount height", height)
  tab.press_in("Mount height", "enter")
}

pub fn fill(tab: BrowserTab, entries: [(Str, Str)]) {
  for (label, text) in entries { tab.type(label, text) }
}

pub fn form_errors(tab: BrowserTab) -> List<Text> { tab.texts(css(".field-error, .form-error")) }

pub fn number(tab: BrowserTab, selector: Str, attribute: Str) -> F64 {
  tab.attribute(css(selector), attribute)?.to_float() else panic("it has no such number")
}
