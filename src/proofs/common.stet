// Facts about lists and maps that several modules' proofs use.

import ../causes { Cause }

// A map of counts leaves out the zeros.
pub spec fn is_count(entry: Int?, count: Int) -> Bool {
  if entry is some(kept) { kept == count and count > 0 } else { count == 0 }
}

pub proof fn filter_twice(
  causes: [Frozen<Cause>],
  one: fn(Frozen<Cause>) -> Bool,
  other: fn(Frozen<Cause>) -> Bool,
) {
  claim causes.filter(one).filter(other) == causes.filter(cause => one(cause) and other(cause))
}
