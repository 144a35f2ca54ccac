// What the page downloads and opens.
import browser
import json
import widgets/toasts
import ../rules/plan { Plan, read_plan }
import ../rules/schedule { gaps_csv, wording_csv }
import ../rules/words { site_name }
import ./camera
import ./document
import ./editor
import ./tour

fn download(text: Str, ending: Str) {
  Files.download(File([text], "{site_name(document.current)}{ending}"))
}

pub fn download_wording() {
  download(wording_csv(document.current, document.findings.signage), " signs.csv")
}

pub fn download_gaps() {
  download(gaps_csv(document.current, document.findings.gaps), " unsigned decisions.csv")
}

pub fn download_plan() { download(json.encode(document.current), ".json") }

pub fn switch_to(plan: Plan) {
  tour.stop()
  editor.pick_up(if plan.network.nodes.is_empty() { :path } else { :select })
  if plan != document.current {
    toasts.show("Undo or the New menu brings back the plan that was open.")
  }

  document.replace_with(plan)
  camera.fit()
}

pub action open_plan(file: File) {
  queue if running

  text = await Files.read_text(file)
  match read_plan(text else "") {
    some(plan) => switch_to(plan)
    none => toasts.show("That file isn't a site plan, or it's damaged.", kind: :error)
  }
}
