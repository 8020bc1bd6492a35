// Puts together the neglected wheels that went wrong in the same way.
import ./tasting { Tasting, Verdict }

// The wheels on one card of the report, in the order that they came.
pub type Batch = List<Verdict> where it.size > 0

// This is README.md's rule, written apart from the code's `are_alike`.
spec fn belong_together(a: Verdict, b: Verdict) -> Bool {
  (a.wheel.record.kind, a.faults, a.score) == (b.wheel.record.kind, b.faults, b.score)
}

pub fn of_neglected(results: Tasting) -> List<Batch> {
  // A batch has all the neglected wheels that are like its first, in the tasting's order.
  claim every batch in result {
    batch == results.neglected().filter(verdict => belong_together(verdict, batch[0]))
  }

  // The largest comes first, and of two as large, the one whose first wheel came earlier.
  claim every i in 1..result.size {
    (earlier, later) = (result[i - 1], result[i])
    earlier.size > later.size
      or (earlier.size == later.size and earlier[0].number <= later[0].number)
  }

  // No neglected wheel is left out or shown twice, and no other wheel is blamed.
  claim every verdict in results.verdicts {
    result.count(batch => batch.has(verdict)) == if verdict.faults.is_empty() { 0 } else { 1 }
  }

  // Whichever of its wheels a card is drawn from, it's true of them all.
  claim every batch in result {
    every a in batch {
      every b in batch { belong_together(a, b) }
    }
  }

  neglected = results.neglected()
  var found = List<Batch>()
  for at, verdict in neglected {
    invariant every seen in neglected[..at] {
      any batch in found { are_alike(batch[0], seen) }
    }

    invariant every it in results.verdicts {
      is_placed = not it.faults.is_empty() and found.any(batch => are_alike(batch[0], it))
      found.count(batch => batch.has(it)) == if is_placed { 1 } else { 0 }
    }

    if found.any(batch => are_alike(batch[0], verdict)) { continue }
    found.push(neglected.filter(other => are_alike(other, verdict)))
  }

  found.sort_by(batch => (-batch.size, batch[0].number))
  found
}

// A fault of care holds its age, and faults are listed by age, so the lists can be compared whole.
fn are_alike(a: Verdict, b: Verdict) -> Bool {
  a.wheel.record.kind == b.wheel.record.kind and a.faults == b.faults and a.score == b.score
}
