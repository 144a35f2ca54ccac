// The two spreadsheets: the wording for the sign maker, and the unsigned decisions.
import csv
import ./gap { Gap }
import ./plan { Plan }
import ./signage { Signage }
import ./words { approach_name, explain, node_name, place_names }

// Excel needs this mark to read letters such as þ.
const byte_order_mark = "\u{feff}"

// It has a row for each line on each face.
pub fn wording_csv(plan: Plan, signage: Signage) -> Text {
  var sheet = csv.Writer.for_people(',')
  sheet.write_row([
    "Sign", "Side", "At", "Facing (degrees)", "Letters (mm)", "Arrow", "Direction", "Wording",
    "Meters", "Step-free",
  ])
  for board in signage.boards.sorted_by(each => each.face.sign) {
    (face, sign) = (board.face, plan.signs[board.face.sign])
    for line in board.lines {
      place = plan.network.places[line.place]
      sheet.write_row([
        "{face.sign}",
        face.side.name,
        node_name(plan.network, face.fork),
        "{sign.facing_of(face.side)}",
        "{sign.letter_mm}",
        line.arrow.glyph,
        line.arrow.label,
        place.name,
        "{signage.meters(board, line)}",
        if place.is_step_free { "yes" } else { "" },
      ])
    }
  }

  byte_order_mark + sheet.take_text()
}

pub fn gaps_csv(plan: Plan, gaps: [Gap]) -> Text {
  var sheet = csv.Writer.for_people(',')
  sheet.write_row(["Decision", "Cause", "No arrow for", "Trips"])
  for gap in gaps {
    sheet.write_row([
      approach_name(plan.network, gap.approach),
      explain(plan.network, gap.fault),
      place_names(plan.network, gap.places),
      "{gap.trips}",
    ])
  }

  byte_order_mark + sheet.take_text()
}
