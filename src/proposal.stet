// What a planner proposes to do to the licensed hops.
import ./hops { Hop, Name }

pub data Proposal { added: List<Hop> = [], changed: List<Hop> = [], withdrawn: List<Name> = [] }

// The names of the hops that are in the proposal.
pub fn Proposal.names(self) -> Set<Text> {
  claim every name: Text { result.has(name) == @mentions(name) }

  var names = Set<Text>()
  for hop in @added { names.add(hop.id) }
  for hop in @changed { names.add(hop.id) }
  for name in @withdrawn { names.add(name) }
  names
}

// Returns the hops of the region once the proposal is carried out.
pub fn Proposal.applied_to(self, licensed: [Hop]) -> List<Hop> {
  // Each hop that's added or changed is there, as is each that the proposal doesn't mention.
  claim every hop in @added + @changed { result.count_of(hop) > 0 }
  claim every hop in licensed { @mentions(hop.id) or result.count_of(hop) > 0 }

  // There are no others, so neither a withdrawn hop nor a changed one's old row is left.
  claim every hop in result {
    (@added + @changed).count_of(hop) > 0 or (licensed.count_of(hop) > 0 and not @mentions(hop.id))
  }

  names = @names()
  licensed.filter(hop => not names.has(hop.id)) + @added + @changed
}

pub spec fn Proposal.mentions(self, name: Str) -> Bool {
  (any hop in @added { hop.id == name })
    or (any hop in @changed { hop.id == name })
    or any withdrawn in @withdrawn { withdrawn == name }
}
