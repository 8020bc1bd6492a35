// Puts together the neglected wheels that went wrong in the same way.
import ./tasting { Tasting, Verdict }

// The wheels on one card of the report, in the order that they came.
pub type Batch = List<Verdict> where it.size > 0

// The largest batch comes first, and of two as large, the one whose first wheel came earlier.
pub fn of_neglected(results: Tasting) -> List<Batch> {
  neglected = results.neglected()
  var found = List<Batch>()
  for verdict in neglected {
    if found.any(batch => are_alike(batch[0], verdict)) { continue }
    found.push(neglected.filter(other => are_alike(other, verdict)))
  }

  found.sort_by(batch => (-batch.size, batch[0].number))
  found
}

// A fault of care holds its age, and faults are listed by age, so the lists can be compared whole.
fn are_alike(a: Verdict, b: Verdict) -> Bool {
  a.wheel.record.kind == b.wheel.record.kind and a.faults == b.faults and a.score == b.score
}
