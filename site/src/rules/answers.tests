// What the program works out for a plan, in forms that are easy for a test to compare.
import ./board { Board }
import ./plan { Plan }
import ./signage { Signage }
import ./survey { Survey }

// How much of a line is written out: "Café", "→ Café" or "right: Café 40 m".
pub type Detail = name_only | with_glyph | in_full

// A face's lines, in the order that they're painted.
pub fn lines_on(signage: Signage, board: Board, detail: Detail) -> List<Text> {
  board.lines.map(line => {
    name = signage.network.places[line.place].name
    match detail {
      :name_only => "{name}"
      :with_glyph => "{line.arrow.glyph} {name}"
      :in_full => "{line.arrow.label}: {name} {signage.meters(board, line)} m"
    }
  })
}

pub fn good_trips(plan: Plan) -> Int { Survey(plan).trips.count(trip => trip.is_signed()) }
