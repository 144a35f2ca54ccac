// The plan that's open, which is saved in the browser, and what's worked out from it.
import storage
import extra/undo { History }
import ../rules/example { huldufoss }
import ../rules/plan { Plan }
import ../rules/survey { Survey }

var history = History<Plan>.new(max_steps: 200)

// The plan as it would be if the drag that's under way ended now.
var draft: Plan? = none

live saved = storage.slot("plan", huldufoss(), on.outside_change: forget_own_changes())

pub live committed = @saved.value
pub live current = @draft else @saved.value
pub live findings = Survey(@current)
pub live can_undo = @history.can_undo()
pub live can_redo = @history.can_redo()

// Another tab has changed the plan, and neither Undo nor a drag may erase its work.
fn forget_own_changes() {
  @history.clear()
  @draft = none
}

pub fn preview(plan: Plan) { @draft = plan }

pub fn drop_preview() { @draft = none }

pub fn keep_preview() { commit(@draft.take() else return) }

// Saves a new version of the plan, as one step for Undo.
pub fn commit(plan: Plan) {
  if plan == @saved.value { return }
  @history.record(@saved.value)
  @saved.set(plan)
}

pub fn change(make_change: fn(edit Plan)) {
  var plan = copy @current
  make_change(edit plan)
  commit(plan)
}

pub fn step_back() {
  var plan = copy @saved.value
  if @history.undo(edit plan) { @saved.set(plan) }
}

pub fn step_forward() {
  var plan = copy @saved.value
  if @history.redo(edit plan) { @saved.set(plan) }
}
