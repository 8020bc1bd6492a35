// What the taster has to say.
import ./cheese { Care, Kind }
import ./grading { Fault }
import ./tasting { Stars, Verdict }

pub table headline(stars: Stars) -> Str {
  0 => "The taster asks for a glass of water."
  1 => "Fit for market, with a few regrets."
  2 => "Not a wheel out of place."
  3 => "A master affineur's season!"
}

// A wheel tastes of the worst thing that happened to it.
pub fn note(verdict: Verdict) -> Str {
  if verdict.faults.max_by(fault => fault.penalty()) is some(worst) { return complaint(worst) }
  if verdict.score is none { "Coming along nicely." } else { praise(verdict.wheel.record.kind) }
}

table complaint(fault: Fault) -> Literal {
  :missed(:turn, _)   => "Lopsided, and soggy underneath."
  :missed(:wash, _)   => "Has grown a fur coat."
  :extra(:turn, _, _) => "Bruised, and possibly dizzy."
  :extra(:wash, _, _) => "Like licking the sea."
  :early(_)           => "Squeaky. Tastes of impatience."
  :late(_)            => "Entered the room before the plate did."
  :never_shipped      => "The mice speak highly of it."
}

table praise(kind: Kind) -> Literal {
  :chevre   => "Bright as lemon, soft as a cloud."
  :tomme    => "Mushrooms, and rain on warm stone."
  :taleggio => "Smells alarming, tastes like heaven."
  :brie     => "Runs gently for the edge of the plate."
  :comte    => "Hazelnuts and brown butter."
  :edam     => "Mild, round and entirely dependable."
  :bleu     => "Cream, with a bolt of lightning in it."
  :parmesan => "Worth the wait."
}

// The faults to write in a wheel's diary at this age. Those of timing belong to its last day.
pub fn faults_at(verdict: Verdict, age: Int) -> List<Text> {
  verdict.faults
    .filter(fault => match fault {
      :missed(_, at) | :extra(_, at, _) => at == age
      else => verdict.wheel.record.age == age
    })
    .map(fault => "{fault_text(fault)} −{fault.penalty()}")
}

fn fault_text(fault: Fault) -> Text {
  match fault {
    :missed(care, _) => "Missed a {care.name}"
    :extra(care, _, times) => "{care_count(care, times)} too many"
    :early(days) => "{days.with_noun("day", "days")} early"
    :late(days) => "{days.with_noun("day", "days")} late"
    :never_shipped => "Never shipped"
  }
}

pub fn care_count(care: Care, times: Int) -> Text {
  times.with_noun(care.name, if care == :turn { "turns" } else { "washes" })
}
