// The table of every wheel in the season.
import fields
import extra/data_table { column }
import ./grading { Grade }
import ./narration { wheel_name }
import ./remarks
import ./tasting { Verdict }
import ./wheel_art { WheelIcon }

data Entry {
  number: Int,
  name: Text,
  arrived: Int,
  age: Int,
  turns: Int,
  washes: Int,
  score: Int?,
  note: Text,
}

pub Entry is fields.Fields

fn entry_of(verdict: Verdict) -> Entry {
  record = verdict.wheel.record
  Entry {
    number: verdict.number,
    name: "{wheel_name(verdict.number)} the {record.kind.label}",
    arrived: verdict.wheel.arrived,
    age: record.age,
    turns: record.turns.size,
    washes: record.washes.size,
    score: verdict.score.map(points => Int(points)),
    note: remarks.note(verdict),
  }
}

pub view Ledger(verdicts: [Verdict]) {
  live columns = [
    column("name", "Wheel", width: 210),
    column("arrived", "Day in", width: 88),
    column("age", "Age", width: 68),
    column("turns", "Turns", width: 82),
    column("washes", "Washes", width: 100),
    column("score", "Score", width: 124),
    column("note", "Taster's note", sortable: false, cell_class: "wrap"),
  ]
  live entries =
    data_table.table(verdicts.map(entry_of), entry => "{entry.number}", @columns, is_paged: false)

  <data_table.Table table={@entries} label="Every wheel" class="ledger">
    view cell(entry, field) {
      verdict = verdicts.get(entry.number) else return
      match field {
        "name" => <span class="row"><WheelIcon kind={verdict.wheel.record.kind}/>{entry.name}</span>
        "score" => <GradeBadge verdict={verdict}/>
        else => "{@entries.cell_text(entry, field)}"
      }
    }
  </data_table.Table>
}

pub view GradeBadge(verdict: Verdict) {
  <span class="badge {tone_of(verdict.grade())}">
    "{verdict.grade().label}{verdict.score.map(points => " {points}") else ""}"
  </span>
}

pub table tone_of(grade: Grade) -> Literal {
  :superb   => "success"
  :good     => "primary"
  :poor     => "warning"
  :spoiled  => "danger"
  :ripening => ""
}
