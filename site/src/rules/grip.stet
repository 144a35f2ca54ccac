// What a drag has hold of, and what it makes of the plan.
import ./area { Ground }
import ./drawing { dragged_area, draw_path, snap }
import ./geometry { Segment }
import ./item { Item }
import ./network { Surface }
import ./plan { Plan, SignId }
import ./sign { Sign }

pub type Grip =
  | whole(Item)
  | facing(SignId)
  | area_start(Size)
  | area_end(Size)
  | new_path(Surface)
  | new_sign
  | new_area(Ground)

// `plan` is as it was when the drag began. Returns the sign or the area that the drag adds, if any.
pub fn Grip.drag(self, edit plan: Plan, stroke: Segment, slack: F64) -> Item? {
  (from, to) = (stroke.from.peg(), stroke.to.peg())
  match self {
    :whole(item) => item.shift(edit plan, to.x - from.x, to.y - from.y)
    :facing(id) => plan.signs[id].facing = plan.signs[id].at.spot().bearing_to(stroke.to)
    :area_start(position) => if plan.areas[position].to != to { plan.areas[position].from = to }
    :area_end(position) => if plan.areas[position].from != to { plan.areas[position].to = to }
    :new_path(surface) => {
      (start, end) = (snap(plan.network, stroke.from, slack), snap(plan.network, stroke.to, slack))
      draw_path(edit plan.network, start, end, surface)
    }
    :new_sign => return :sign(plan.add_sign(Sign { at: from, facing: stroke.bearing() }))
    :new_area(ground) => {
      plan.areas.push(dragged_area(ground, from, to))
      return :area(plan.areas.size - 1)
    }
  }

  none
}
