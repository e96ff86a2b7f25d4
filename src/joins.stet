// Stars are few and are never given back, so one address mustn't take them all at once. This counts
// each address's settlements for a day. It's only in memory, so a restart forgets them.

const day = 24h

// `source` stands for the client's address.
pub data Join { source: u64, at: MonotonicTime }

pub type Ledger { joins: List<Join> = [] }

pub shared port Joins = Ledger { reserve, release }

default Joins = Ledger {}

// Counts a join, or returns false if its address has made `limit` in the day before it.
pub fn Ledger.reserve(edit self, join: Join, limit: Int) -> Bool {
  @joins.retain(earlier => join.at - earlier.at < day)
  if @joins.count(earlier => earlier.source == join.source) >= limit { return false }
  @joins.push(join)
  true
}

// Takes back a join that founded nothing.
pub fn Ledger.release(edit self, join: Join) {
  if @joins.find(join) is some(at) { _ = @joins.remove(at) }
}

test "each address has its own limit, and a release gives back just one join" {
  var ledger = Ledger {}
  (ann, bo) = (Join { source: 1, at: Clock.monotonic() }, Join { source: 2, at: Clock.monotonic() })
  expect ledger.reserve(ann, 2) and ledger.reserve(ann, 2) and not ledger.reserve(ann, 2)
  expect ledger.reserve(bo, 1)
  ledger.release(ann)
  expect not ledger.reserve(bo, 1)
  expect ledger.reserve(ann, 2) and not ledger.reserve(ann, 2)
}
