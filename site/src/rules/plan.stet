// What the operator decides in advance: the stages, and how much proof each one needs.
import json { Json }
import ./intervals { Confidence }
import ./period { Method }

// Each number's range has its words beside it, from which the form's hints and refusals are made.

// A stage's share of users, in percent. Some always stay on the old version, to compare with.
pub type Share = Int where 1 <= it <= 99
pub const share_range = "1% to 99% of users"

pub type Minimum = Int where 1 <= it <= 1_000_000_000
pub const minimum_range = "1 to a billion sign-ins"

// How many hours after its period's end a sign-in still speaks for the present.
pub type AgeLimit = Int where 1 <= it <= 720
pub const age_limit_range = "1 to 720 whole hours"

pub type Points = Decimal(2)
pub type Tolerance = Points where 0.01 <= it <= 50
pub const tolerance_range = "0.01 to 50 percentage points"

pub data Stage is Json { share: Share, card: Minimum, phone: Minimum, app: Minimum }

// The successful sign-ins that a method needs on the update before this stage can pass.
pub fn Stage.minimum(self, method: Method) -> Minimum {
  match method {
    :card => @card
    :phone => @phone
    :app => @app
  }
}

// `tolerance` is the rise in a failure rate that's acceptable, in percentage points.
pub data Standard is Json { tolerance: Tolerance, confidence: Confidence }

// The tolerance as a fraction, which is how the intervals are measured.
pub fn Standard.limit(self) -> F64 {
  // A point is a hundredth, and the tolerance counts in hundredths of a point.
  claim (result * 100.0 * 100.0 - F64(@tolerance.units)).abs() <= 1e-9

  F64(@tolerance.units) / 10_000.0
}

pub fn are_widening(stages: [Stage]) -> Bool {
  claim result
    == (stages.size > 0 and every later in 0..stages.size {
      every earlier in 0..later { stages[earlier].share < stages[later].share }
    })

  for i in 1..stages.size {
    if stages[i - 1].share >= stages[i].share { return false }
  }

  not stages.is_empty()
}

pub data Plan is Json { stages: List<Stage>, standard: Standard, age_limit: AgeLimit = 24 }
  where are_widening(stages)

pub fn Plan.has_stage(self, share: Share) -> Bool { @stages.any(it => it.share == share) }

pub const usual_plan = Plan {
  stages: [
    Stage { share: 2, card: 400, phone: 800, app: 2000 },
    Stage { share: 10, card: 2500, phone: 4000, app: 10_000 },
    Stage { share: 25, card: 6000, phone: 10_000, app: 25_000 },
    Stage { share: 50, card: 12_000, phone: 20_000, app: 50_000 },
  ],
  standard: Standard { tolerance: 1.5, confidence: :ninety_nine },
}
