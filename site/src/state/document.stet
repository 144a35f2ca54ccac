// The plan that's open, which is saved in the browser, and what's worked out from it.
import storage
import extra/undo { History }
import ../rules/example { huldufoss }
import ../rules/network { NodeId }
import ../rules/plan { Plan, SignId, read_plan }
import ../rules/shelf { Shelf }
import ../rules/survey { Survey }

// A step of Undo has the shelf too, since replacing a plan can take another off it.
data Version { plan: Plan, shelf: Frozen<Shelf> }

var history = History<Version>.new(max_steps: 200)

// The plan as it would be if the drag that's under way ended now.
var draft: Plan? = none

// What a field or a slider changes.
pub type Setting =
  | title
  | name(NodeId)
  | range(NodeId)
  | facing(SignId)
  | letters(SignId)
  | width(Size)

// The setting that the latest step came from, while it's still being changed.
var adjusting: Setting? = none

live saved =
  storage.slot("plan", huldufoss(), from_text: read_plan, on.outside_change: forget_own_changes())

live shelf = storage.slot("replaced plans", Shelf {}, on.outside_change: forget_own_changes())

// The steps share one copy until it changes.
live shared_shelf = Frozen.of(@shelf.value)

pub live committed = @saved.value
pub live current = @draft else @saved.value
pub live findings = Survey(@current)
pub live earlier_plans = @shelf.value.plans.filter(plan => plan != @saved.value)
pub live is_unreadable = @saved.is_unreadable
pub live can_undo = @history.can_undo()
pub live can_redo = @history.can_redo()

// Another tab has changed the plan or the shelf, and neither Undo nor a drag may erase its work.
fn forget_own_changes() {
  @history.clear()
  finish_adjusting()
  @draft = none
}

pub fn preview(plan: Plan) { @draft = plan }

pub fn drop_preview() { @draft = none }

pub fn keep_preview() { commit(@draft.take() else return) }

fn version() -> Version { Version { plan: @saved.value, shelf: @shared_shelf } }

// Saves a new version of the plan, as one step for Undo.
pub fn commit(plan: Plan) {
  finish_adjusting()
  if plan == @saved.value { return }
  @history.record(version())
  @saved.set(plan)
}

// Puts another plan in this one's place, and keeps this one to go back to.
pub fn replace_with(plan: Plan) {
  replaced = copy @saved.value
  commit(plan)
  @shelf.change(it => it.keep(replaced, plan))
}

pub fn change(make_change: fn(edit Plan)) {
  var plan = copy @current
  make_change(edit plan)
  commit(plan)
}

// Changes to one setting are joined, so that a word or a slide is undone all at once.
pub fn adjust(setting: Setting, make_change: fn(edit Plan)) {
  var plan = copy @saved.value
  make_change(edit plan)
  if plan == @saved.value { return }
  if @adjusting == setting { @saved.set(plan) } else { commit(plan) }
  @adjusting = setting
}

pub fn finish_adjusting() { @adjusting = none }

pub fn step_back() {
  finish_adjusting()
  var step = version()
  if @history.undo(edit step) { restore(step) }
}

pub fn step_forward() {
  var step = version()
  if @history.redo(edit step) { restore(step) }
}

fn restore(step: Version) {
  @saved.set(step.plan)
  if step.shelf.value != @shelf.value { @shelf.change(it => it.restore(step.shelf.value)) }
}
