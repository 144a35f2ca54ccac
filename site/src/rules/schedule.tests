import ./edits { post, with_signs }
import ./sign { Sign }
import ./sites { compass_rose, three_ways }

fn rows(plan: Plan) -> List<List<Text>> {
  sheet = csv.rows(wording_csv(plan, Signage(plan)), ',')
  sheet[1..]
}

// The glyph, the word and the place of each row.
fn directions(plan: Plan) -> List<Text> { rows(plan).map(row => row[5..8].join(" ")) }

test "the sign maker gets the right glyph and word for each of the eight arrows" {
  looking_north = compass_rose(post(0, -6, 180))
  expect directions(looking_north) == [
    "↑ straight on N", "↖ bear left NW", "← left W", "↙ sharp left SW",
    "↗ bear right NE", "→ right E", "↘ sharp right SE", "↓ turn round S",
  ]

  looking_east = compass_rose(post(6, 0, 270))
  expect directions(looking_east) == [
    "↑ straight on E", "↖ bear left NE", "← left N", "↙ sharp left NW",
    "↗ bear right SE", "→ right S", "↘ sharp right SW", "↓ turn round W",
  ]
}

test "each side of a sign has its own rows, with the way that it has to face" {
  sign = Sign { ..post(-3, 0, 170), letter_mm: 60, is_two_sided: true }
  expect rows(with_signs(three_ways(), [sign])).map(row => row.join("|")) == [
    "1|front|Fork A|170|60|↑|straight on|Falls|40|",
    "1|front|Fork A|170|60|→|right|Café|40|",
    "1|back|Fork A|350|60|↑|straight on|Buses|40|",
    "1|back|Fork A|350|60|←|left|Café|40|",
  ]
}
