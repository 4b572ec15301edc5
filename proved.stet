// Laws that involve several calls. This file has no "pub module" line, so the package's users can't
// import it.

import ./batch { Batch, Description }
import ./coder { Coder }

// Returns none if either description is refused.
fn merged(coder: Coder, first: Description, second: Description) -> Batch? {
  require first.indexes.size == second.indexes.size

  var both = Batch(coder, first) catch _ { return none }
  both.add(coder, second) catch _ { return none }
  both
}

// Two descriptions give the same batch in either order, or else one is refused in either order.
pub fn order_is_ignored(coder: Coder, a: Description, b: Description) -> Bool {
  require a.indexes.size == b.indexes.size

  claim result

  merged(coder, a, b) == merged(coder, b, a)
}

// Once descriptions have been accepted, a duplicate of either is accepted too, and changes nothing.
pub fn duplicates_are_ignored(coder: Coder, a: Description, b: Description) -> Bool {
  require a.indexes.size == b.indexes.size

  claim result

  alone = Batch(coder, a) catch _ { return true }
  if merged(coder, a, a) != alone { return false }
  both = merged(coder, a, b) else return true
  var repeated = copy both
  repeated.add(coder, a) catch _ { return false }
  if repeated != both { return false }
  repeated.add(coder, b) catch _ { return false }
  repeated == both
}
