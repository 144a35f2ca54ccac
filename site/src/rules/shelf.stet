// The plans that New and Open have replaced. Undo doesn't outlast the page, so they're kept here.
import json { Json }
import ./example { huldufoss }
import ./plan { Plan, empty_site }

const shelf_size = 10

// The latest comes first.
pub data Shelf { plans: List<Plan> = [] }
pub Shelf is Json

// Keeps a plan that `opened` has replaced. One that New can make again isn't kept, so that it
// doesn't push anyone's work off the end. If the shelf is full and `opened` came from it, they
// change places.
pub fn Shelf.keep(edit self, plan: Plan, opened: Plan) {
  claim @plans.has(plan) or plan == opened or plan == huldufoss() or plan == empty_site()

  // Going back to a plan loses no other.
  claim if (old @plans).has(opened) and (old @plans).size <= shelf_size {
    every other in old @plans { other == opened or @plans.has(other) }
  }

  if plan == huldufoss() or plan == empty_site() { return }
  @plans.retain(other => other != plan)
  @plans.insert(0, plan)
  spec with_it = @plans
  prove every other in old @plans { with_it.has(other) }
  if @plans.size > shelf_size { @plans.retain(other => other != opened) }
  prove if with_it.has(opened) and with_it.size <= shelf_size + 1 { @plans.size <= shelf_size }
  @plans.truncate(shelf_size)
}

// Goes back to an earlier shelf, if any of its plans has been taken off since.
pub fn Shelf.restore(edit self, earlier: Shelf) {
  claim every plan in earlier.plans { @plans.has(plan) }

  if not earlier.plans.all(plan => @plans.has(plan)) { @plans = earlier.plans }
}

test "the shelf has the last ten plans that someone worked on, once each" {
  var shelf = Shelf {}
  for number in [1, 2, 3, 4, 5, 6, 7, 8, 9, 10, 11, 5] {
    shelf.keep(Plan { ..empty_site(), title: "{number}" }, huldufoss())
    shelf.keep(huldufoss(), empty_site())
    shelf.keep(empty_site(), empty_site())
  }

  expect shelf.plans.map(plan => plan.title).join(" ") == "5 11 10 9 8 7 6 4 3 2"
}
