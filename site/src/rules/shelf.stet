// The plans that New and Open have replaced. Undo doesn't outlast the page, so they're kept here.
import json { Json }
import ./example { huldufoss }
import ./plan { Plan, empty_site }

const shelf_size = 10

// The latest comes first.
pub data Shelf { plans: List<Plan> = [] }
pub Shelf is Json

// A plan that New can make again isn't kept, so that it doesn't push anyone's work off the end.
pub fn Shelf.keep(edit self, plan: Plan) {
  if plan == huldufoss() or plan == empty_site() { return }
  @plans.retain(other => other != plan)
  @plans.insert(0, plan)
  @plans.truncate(shelf_size)
}

test "the shelf has the last ten plans that someone worked on, once each" {
  var shelf = Shelf {}
  for number in [1, 2, 3, 4, 5, 6, 7, 8, 9, 10, 11, 5] {
    shelf.keep(Plan { ..empty_site(), title: "{number}" })
    shelf.keep(huldufoss())
    shelf.keep(empty_site())
  }

  expect shelf.plans.map(plan => plan.title).join(" ") == "5 11 10 9 8 7 6 4 3 2"
}
