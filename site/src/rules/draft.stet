// A plan while it's being typed, when any of its numbers may be blank.
import ./intervals { Confidence }
import ./plan { AgeLimit, Minimum, Plan, Share, Stage, Standard, Tolerance, are_widening }

pub data Row { key id: Int, share: Share?, card: Minimum?, phone: Minimum?, app: Minimum? }

pub data Draft {
  name: Text,
  rows: List<Row>,
  tolerance: Tolerance?,
  confidence: Confidence,
  age_limit: AgeLimit?,
}

pub table Flaw | explanation: Str {
  blank_field  | "Fill in every field."
  same_share   | "Give each stage a different share of users."
}

pub fn Draft.new(name: Str, from: Plan) -> Draft {
  rows = List.filled_by(from.stages.size, id => {
    Stage { share, card, phone, app } = from.stages[id]
    Row { id, share, card, phone, app }
  })

  Draft {
    name,
    rows,
    tolerance: from.standard.tolerance,
    confidence: from.standard.confidence,
    age_limit: from.age_limit,
  }
}

// A new stage begins with the last one's minimums.
pub fn Draft.add_row(edit self) {
  last = copy @rows.last() else return
  @rows.push(Row { ..last, id: last.id + 1, share: none })
}

pub fn Draft.remove_row(edit self, id: Int) {
  if @rows.size > 1 { @rows.retain(it => it.id != id) }
}

// The stages are put in order, so one can be added between two others.
pub fn Draft.finish(self) -> Plan {
  stages = @rows.map(row => row.stage() else fail Flaw.blank_field).sorted_by(it => it.share)
  tolerance = @tolerance else fail Flaw.blank_field
  age_limit = @age_limit else fail Flaw.blank_field
  if not are_widening(stages) { fail Flaw.same_share }
  Plan { stages, standard: Standard { tolerance, confidence: @confidence }, age_limit }
}

fn Row.stage(self) -> Stage? {
  Stage { share: try @share, card: try @card, phone: try @phone, app: try @app }
}
