// Plans as files, to keep one for each site or to pass one to a colleague.
import browser
import json
import text_search
import widgets/dialog
import widgets/toasts
import ./editor
import ./example
import ./planner
import ./rules/plan { Plan }

// Most plans are a few kilobytes, so a file beyond this size may well be a video that was dropped
// by mistake. It's only read if it begins as every saved plan does.
const large_file_size = 200_000
const start_of_a_plan = `{"site":`

// The site's name, in letters that every device takes in a file's name.
pub fn file_name(plan: Plan, extension: Str) -> Text {
  var plain = ""
  for c in text_search.fold(plan.site.name).chars {
    plain.push_char(if c is 'a'..='z' | '0'..='9' { c } else { ' ' })
  }

  words = plain.words().list()
  "{if words.is_empty() { "tower" } else { words.join("-") }}.{extension}"
}

pub fn save() {
  Files.download(File([json.encode(planner.saved)], file_name(planner.saved, "json")))
}

pub action open(file: File) {
  queue if running

  text = if await is_worth_reading(file) { await Files.read_text(file) } else { none }
  match json.try_decode<Plan>(text else "") {
    some(plan) => await offer(plan)
    none => toasts.show(
      "{Files.name(file)} isn't a valid tower plan, so nothing has changed.",
      kind: :error,
    )
  }
}

fn is_worth_reading(file: File) -> Bool {
  if Files.size(file) <= large_file_size { return true }
  start = await Files.read_text(Files.slice(file, 0, start_of_a_plan.size))
  start == start_of_a_plan
}

pub action open_example() {
  skip if running

  await offer(example.crowded_tower())
}

fn offer(plan: Plan) {
  has_own_work = planner.saved != example.crowded_tower() and planner.saved != plan
  if has_own_work {
    detail = "This replaces your plan for {planner.saved.site.name}. To keep that, save it to a file first."
    if not await dialog.confirm("Open {plan.site.name}?", detail: detail, accept: "Replace") {
      return
    }
  }

  editor.replace_plan(plan)
}
