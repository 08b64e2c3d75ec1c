// A plan while it's being typed, when any of its numbers may be blank or out of range. A field
// that's tied to a type with a range would only say "This isn't valid."
import ./intervals { Confidence }
import ./plan { AgeLimit, Minimum, Plan, Points, Share, Stage, Standard, Tolerance, are_widening }

pub data Row { key id: Int, share: Int?, card: Int?, phone: Int?, app: Int? }

pub data Draft {
  name: Text,
  rows: List<Row>,
  tolerance: Points?,
  confidence: Confidence,
  age_limit: Int?,
}

pub table Flaw | explanation: Str {
  blank_field  | "Fill in every field."
  same_share   | "Give each stage a different share of users."
  share        | "A stage has from {plan.share_range}."
  minimum      | "A minimum is from {plan.minimum_range}."
  tolerance    | "The tolerated rise is from {plan.tolerance_range}."
  age_limit    | "The age limit is from {plan.age_limit_range}."
}

pub fn Draft.new(name: Str, from: Plan) -> Draft {
  rows = List.filled_by(from.stages.size, id => {
    Stage { share, card, phone, app } = from.stages[id]
    Row { id, share, card, phone, app }
  })

  Draft {
    name,
    rows,
    tolerance: from.standard.tolerance,
    confidence: from.standard.confidence,
    age_limit: from.age_limit,
  }
}

// A new stage begins with the last one's minimums.
pub fn Draft.add_row(edit self) {
  last = copy @rows.last() else return
  @rows.push(Row { ..last, id: last.id + 1, share: none })
}

pub fn Draft.remove_row(edit self, id: Int) {
  if @rows.size > 1 { @rows.retain(it => it.id != id) }
}

// The stages are put in order, so one can be added between two others.
pub fn Draft.finish(self) -> Plan {
  stages = @rows.map(row => row.stage()).sorted_by(it => it.share)
  tolerance = Tolerance.of(filled(@tolerance)) else fail Flaw.tolerance
  age_limit = AgeLimit.of(filled(@age_limit)) else fail Flaw.age_limit
  if not are_widening(stages) { fail Flaw.same_share }
  Plan { stages, standard: Standard { tolerance, confidence: @confidence }, age_limit }
}

fn Row.stage(self) -> Stage {
  share = Share.of(filled(@share)) else fail Flaw.share
  Stage { share, card: minimum(@card), phone: minimum(@phone), app: minimum(@app) }
}

fn minimum(field: Int?) -> Minimum { Minimum.of(filled(field)) else fail Flaw.minimum }

fn filled<T: Copy>(field: T?) -> T { field else fail Flaw.blank_field }
