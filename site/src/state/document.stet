// The plan that's open, which is saved in the browser, and what's worked out from it.
import storage
import extra/undo { History }
import ../rules/example { huldufoss }
import ../rules/plan { Plan }
import ../rules/survey { Survey }

var history = History<Plan>.new(max_steps: 200)

live saved = storage.slot("plan", huldufoss(), on.outside_change: @history.clear())

pub live current = @saved.value
pub live findings = Survey(@current)
pub live can_undo = @history.can_undo()
pub live can_redo = @history.can_redo()

// Saves a new version of the plan, as one step for Undo.
pub fn commit(plan: Plan) {
  if plan == @saved.value { return }
  @history.record(@saved.value)
  @saved.set(plan)
}

pub fn change(make_change: fn(edit Plan)) {
  var plan = copy @current
  make_change(edit plan)
  commit(plan)
}

pub fn step_back() {
  var plan = copy @saved.value
  if @history.undo(edit plan) { @saved.set(plan) }
}

pub fn step_forward() {
  var plan = copy @saved.value
  if @history.redo(edit plan) { @saved.set(plan) }
}
