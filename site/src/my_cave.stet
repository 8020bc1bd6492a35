// My cave's design, and what the player has earned in it.
import ./design { Design, Sketch }
import ./homemade { my_cave_id }
import ./plan { Plan }
import ./tasting { Stars }

// The solution and the stars mean nothing without the design that they were for, so they're kept,
// replaced or lost with it. The cards outlast a design, and are saved like any other puzzle's.
pub data MyCave { design: Design, redesigns: u32, solution: Plan? = none, stars: Stars? = none }

// A puzzle as it is between two redesigns. An edit, a tasting, a practice and Undo each belong to
// one edition. The count tells of a design that was changed and then changed back.
pub data Edition { id: Text, redesigns: u32 = 0, design: Sketch? = none }

pub fn MyCave.edition(self) -> Edition {
  Edition { id: my_cave_id, redesigns: @redesigns, design: @design.untitled() }
}

pub fn MyCave.is_solved_by(self, plan: Plan) -> Bool {
  homemade.my_puzzle(@design, plan).solution is not none
}

pub fn MyCave.is_new_best(self, plan: Plan) -> Bool {
  if @solution is some(best) and best.routine.lines.size <= plan.routine.lines.size { return false }
  @is_solved_by(plan)
}

// The better stars and the shorter solution of two versions of one edition. A tie goes to this one.
pub fn MyCave.with_best_of(self, other: MyCave) -> MyCave {
  MyCave {
    ..self,
    solution: if other.solution is some(plan) and @is_new_best(plan) { plan } else { @solution },
    stars: if other.stars is some(stars) { max(stars, @stars else 0) } else { @stars },
  }
}

pub fn MyCave.has_same_earnings(self, other: MyCave) -> Bool {
  (@stars else 0) == (other.stars else 0) and @solution == other.solution
}

// Whether a tasting has earned anything since that version. What's there in a later edition was
// earned afresh, even if it's the same stars and solution as before.
pub fn MyCave.has_earned_since(self, earlier: MyCave) -> Bool {
  (@stars else 0) > 0 and (@edition() != earlier.edition() or not @has_same_earnings(earlier))
}
