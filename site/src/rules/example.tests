import ./answers { good_trips }
import ./remedy { close_all_gaps }
import ./survey { Survey }
import ./words { approach_name, explain }

test "the example's gaps are all on the way back to the buses" {
  plan = huldufoss()
  gaps = Survey(plan).gaps
  expect gaps.map(
    gap => "{approach_name(plan.network, gap.approach)}: {explain(plan.network, gap.fault)}"
  )
    == [
      "Fork B, from the northeast: Sign 4 is hidden from view.",
      "Fork A, from the northeast: Sign 1 is seen from behind.",
      "Fork C, from the north: Sign 7 has letters too small to read in time.",
    ]
  expect gaps.all(gap => gap.places.any(place => plan.network.places[place].name == "Buses"))
}

test "the example can be signed in full" {
  var plan = huldufoss()
  close_all_gaps(edit plan)
  expect good_trips(plan) == 7 * 6
}
