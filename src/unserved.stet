// Finds the forecast's codes that the depot doesn't serve.
import ./forecast { Batch, Total, forecast_for, max_count }
import ./postcode { Code }

// Whether every parcel is for a served code.
pub spec fn serves_all(served: [Code], batches: [Batch]) -> Bool {
  every batch in batches { batch.count == 0 or served.has(batch.code) }
}

// Whether the totals are those of just the codes that have parcels and aren't served.
pub spec fn are_unserved(served: [Code], batches: [Batch], totals: Map<Code, Total>) -> Bool {
  every code: Code {
    totals.has(code) == (not served.has(code) and forecast_for(batches, code) > 0)
      and if totals.get(code) is some(total) { total == forecast_for(batches, code) }
  }
}

// A code keeps the place of its first line, even if that line has no parcels.
pub fn find(served: [Code], batches: [Batch]) -> Map<Code, Total> {
  claim never panics
  claim are_unserved(served, batches, result)
  claim result.is_empty() == serves_all(served, batches)

  known = Set.of(served)
  var totals = Map<Code, Total>()
  for at, batch in batches {
    invariant every code, total in totals { not served.has(code) and total <= at * max_count }
    invariant every code: Code {
      served.has(code) or (totals.get(code) else 0) == forecast_for(batches[..at], code)
    }

    if not known.has(batch.code) { totals.get_or_insert(batch.code, 0) += batch.count }
  }

  totals.retain((_, total) => total > 0)
  totals
}
