// What a planner proposes to do to the licensed hops.
import ./hops { Hop, Name }

pub data Proposal { added: List<Hop> = [], changed: List<Hop> = [], withdrawn: List<Name> = [] }

// The names of the hops that are in the proposal.
pub fn Proposal.names(self) -> Set<Text> {
  var names = Set<Text>()
  for hop in @added { names.add(hop.id) }
  for hop in @changed { names.add(hop.id) }
  for name in @withdrawn { names.add(name) }
  names
}

// Returns the hops of the region once the proposal is carried out.
pub fn Proposal.applied_to(self, licensed: [Hop]) -> List<Hop> {
  names = @names()
  licensed.filter(hop => not names.has(hop.id)) + @added + @changed
}
