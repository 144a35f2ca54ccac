// Everything that the officer draws. All else is worked out from this.
import json { Json }
import ./area { Area }
import ./junctions { knit, merge }
import ./line_limit { LineLimit, usual_limit }
import ./network { Network }
import ./sign { Sign }

pub type SignId = Int

pub data Plan {
  title: Text = "Untitled site",
  network: Network,
  signs: Map<SignId, Sign> = Map(),
  areas: List<Area> = [],
  // The default is for plans that were saved before there were limits.
  line_limit: LineLimit = :unlimited,
}

pub Plan is Json

pub fn empty_site() -> Plan { Plan { network: Network(), line_limit: usual_limit } }

pub fn Plan.limit_of(self, sign: SignId) -> LineLimit { @signs[sign].own_limit else @line_limit }

// A new sign takes the lowest free number, and the others keep theirs.
pub fn Plan.add_sign(edit self, sign: Sign) -> SignId {
  claim not (old @signs).has(result) and @signs.get(result) == sign

  var id = 1
  while @signs.has(id) { id += 1 }
  @signs[id] = sign
  id
}

// The text may not have come from the page, so its paths are joined as if they had been drawn.
pub fn read_plan(text: Str) -> Plan? {
  var plan = try json.try_decode<Plan>(text)
  for node, peg in copy plan.network.nodes {
    first = plan.network.node_at(peg) else panic("this node is there")
    if first != node and not merge(edit plan.network, node, first) { return none }
  }

  knit(edit plan.network)
  plan
}
