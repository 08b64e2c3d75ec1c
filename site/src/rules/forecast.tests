import ./calendar { Blackout }
import ./faults
import ./goal { Obstacle }
import ./helpers { card_hour, hour, hours, january, ledger_of, reading, whole_period }
import ./ledger { Ledger }
import ./period { Count, Reading, Span }
import ./plan { Stage, Standard }

const stage = Stage { share: 10, card: 1000, phone: 1000, app: 1000 }
const standard = Standard { tolerance: 1.0, confidence: :ninety_five }

fn outlook_for(trial: Trial, finding: Finding, worsening: [Finding] = []) -> Outlook {
  outlook(trial, finding, State(finding, worsening, []), [])
}

fn outlooks(readings: [Reading], since: Int) -> List<Outlook> {
  periods = ledger_of(readings).periods
  trial = Trial { periods, since: hour(since), stage, standard }
  verdict.assess(trial).findings.map(finding => outlook_for(trial, finding))
}

// The card's goal with these counts on the update, when the old version has never failed.
fn card_goal(successes: Count, failures: Count) -> Goal {
  update = reading(hours(0, 1), (:card, :update), successes, failures)
  outlooks([update] + whole_period(hours(0, 1), 1_000_000_000, 0), 0)[0].goal
}

test "a stage that begins at midnight has to wait for the morning" {
  // On Monday, a tenth of the card traffic was 1 an hour until 08:00, and then 100 an hour.
  monday = helpers.traffic(hours(0, 8), 8, 16, 8000)
    + helpers.traffic(hours(8, 23), 1500, 3000, 15_000)
    + helpers.traffic(hours(23, 24), 100, 200, 1000)
  found = outlooks(monday, 24)
  expect found.map(it => it.arrival) == [hour(24 + 18), hour(24 + 13), hour(24 + 1)]
  expect ready_at(found, hour(24)) == hour(24 + 18)
  expect ready_at(found, hour(99)) == hour(99)
  expect not found[0].is_rough
}

test "the share that's seen replaces the share that was planned" {
  // Half of the sign-ins are on the update, so the other 750 take 3 hours and not 15.
  found = outlooks(whole_period(hours(0, 1), 250, 0), 0)
  expect found[0].arrival == hour(4) and found[0].is_rough
}

test "the wait is for successes, whether the failures were seen in the stage or before it" {
  // A fifth fail on both versions, so 100 attempts an hour bring 80 successes.
  loose = Standard { ..standard, tolerance: 50 }
  since = each(0, 1)
  old_card = reading(hours(0, 1), (:card, :stable), 720, 180)
  periods = ledger_of([old_card] + whole_period(hours(0, 1), 80, 20)).periods
  trial = Trial { periods, since: hour(since), stage, standard: loose }
  found = outlook_for(trial, verdict.assess(trial).findings[0])
  expect found.arrival == hour(since + 13) and found.path.last()?.sign_ins == 1040.0
}

test "nothing is promised with no reports, or for a method that nobody uses" {
  expect ready_at(outlooks([], 0), hour(0)) is none
  found = outlooks(helpers.traffic(hours(0, 1), 0, 5000, 5000), 0)
  expect found.map(it => it.goal) == [:minimum(1000), :reached, :reached]
  expect ready_at(found, hour(1)) is none
}

// Wilson's interval leaves a limit L once n ≥ z²L(1 − L) / (p − L)², which is 0.03803 / (p − L)².
test "the goal is as many sign-ins as the interval needs, if that's over the minimum" {
  expect card_goal(992, 8) == :interval(9508)
  expect card_goal(988, 12) == :retreat(9508)
  expect card_goal(990, 10) == :blocked(:too_close)
  expect card_goal(100, 0) == :minimum(1000)
}

test "a goal that's blocked says by what" {
  (stable, update, obstacle) = each(
    ((0, 0), (1000, 0), Obstacle.nothing_to_compare),
    ((0, 9000), (0, 900), Obstacle.every_attempt_failed),
  )
  expect outlooks(card_hour(0, stable, update), 0)[0].goal == :blocked(obstacle)
}

// The first hour's old failures flatter the totals, and the update wasn't there for them.
test "like with like blocks a goal, whether or not the interval is inside the tolerance" {
  (old_failures, obstacle) =
    each((9000, Obstacle.over_like_with_like), (150, Obstacle.unclear_and_over_like_with_like))
  readings = card_hour(0, (0, old_failures), (0, 0)) + card_hour(1, (9000, 0), (1000, 20))
  expect outlooks(readings, 0)[0].goal == :blocked(obstacle)
}

test "one early failure doesn't forecast a retreat" { expect card_goal(2, 1) == :minimum(1001) }

// With both versions failing 5% of the time, the limit is 6%, and n ≥ z² × 0.06 × 0.94 / 0.01².
// With just one failure the interval is inside the tolerance already, which leaves the minimum.
test "a night's chance failures don't move what the interval needs" {
  failures = each(1, 2, 5, 6, 9)
  night = reading(hours(0, 1), (:card, :update), 100 - failures, failures)
  expect outlooks([night] + whole_period(hours(0, 1), 950_000_000, 50_000_000), 0)[0].goal
    == if failures == 1 { Goal.minimum(1001) } else { Goal.interval(2167) }
}

type Minutes = Int where 5 <= it <= 3000
type Few = Int where 0 <= it <= 6
type PerPeriod = Int where 100 <= it <= 999

// The stage begins `offset` minutes after the first period, which may be before, in or after the
// last one pasted. If there's an `odd_one`, the last is incomplete and has that length.
test "with steady traffic, the forecast is the end of the period with which the stage passes" (
  length: Minutes,
  offset: Minutes,
  more_pasted: Few,
  odd_one: Minutes?,
  sign_ins: PerPeriod,
) {
  since = hour(0) + 1m * offset
  var ledger = ledger_of([]), end = hour(0)
  for _ in 0..=more_pasted {
    _ = ledger.paste(steady(Span { from: end, to: end + 1m * length }, sign_ins))
    end += 1m * length
  }

  if odd_one is some(minutes) {
    _ = ledger.paste(steady(Span { from: end, to: end + 1m * minutes }, sign_ins)[1..])
    end += 1m * minutes
  }

  trial = Trial { periods: ledger.periods, since, stage, standard }
  card = verdict.assess(trial).findings[0]
  if card.passes() { return }
  promised = outlook_for(trial, card).arrival

  while end < since or assessed(ledger, since, stage, standard).verdict != :widen {
    _ = ledger.paste(steady(Span { from: end, to: end + 1m * length }, sign_ins))
    end += 1m * length
  }

  expect promised == end
}

fn assessed(
  ledger: Ledger,
  since: Moment,
  planned: Stage,
  held_to: Standard,
) -> verdict.Assessment {
  verdict.assess(Trial { periods: ledger.periods, since, stage: planned, standard: held_to })
}

fn steady(span: Span, sign_ins: Int) -> List<Reading> {
  helpers.traffic(span, sign_ins, sign_ins, sign_ins)
}

test "the step moves past a blackout and the weekend after it" {
  vote = Blackout { reason: "Vote", first: january(12), last: january(15) }
  calendar = Calendar { blackouts: [vote], skips_weekends: true }
  expect opening(calendar, hour(23)) == Opening { ready: hour(23), day: january(11), detour: none }
  expect opening(calendar, hour(24))
    == Opening { ready: hour(24), day: january(18), detour: :blackout("Vote") }
}

type Failures = Int where 0 <= it <= 20
type Needed = Int where 1 <= it <= 3000
type HalfPoints = Int where 1 <= it <= 10
type Beginning = nothing_yet | one_hour | after_uncounted_fault

// For each percent of the users, an hour has the same successes and failures on either version.
test "if both versions go on failing at the old rate, a method passes just when it's forecast to" (
  share: plan.Share,
  successes: PerPeriod,
  failures: Failures,
  minimum: Needed,
  tolerance: HalfPoints,
  beginning: Beginning,
) {
  planned = Stage { share, card: minimum, phone: minimum, app: minimum }
  strict = Standard { ..standard, tolerance: plan.Points.units(50 * tolerance) }
  var ledger = ledger_of(split_hour(0, 0, successes, failures))
  _ = ledger.paste(match beginning {
    :nothing_yet => []
    :one_hour => split_hour(1, share, successes, failures)
    :after_uncounted_fault => [
      reading(hours(1, 2), (:card, :stable), 900, 0),
      reading(hours(1, 2), (:card, :update), 0, 900),
    ]
  })

  var end = ledger.periods.size
  since = hour(1)
  trial = Trial { periods: ledger.periods, since, stage: planned, standard: strict }
  card = verdict.assess(trial).findings[0]
  if card.passes() { return }
  worsening = faults.worsening(trial)
  expect worsening.is_empty() != (beginning == :after_uncounted_fault)
  promised = outlook_for(trial, card, worsening: worsening).arrival

  while not assessed(ledger, since, planned, strict).findings[0].passes() {
    _ = ledger.paste(split_hour(end, share, successes, failures))
    end += 1
  }

  expect promised == hour(end)
}

fn split_hour(at: Int, share: Int, successes: Int, failures: Int) -> List<Reading> {
  period.all_cells.map(cell => {
    percent = if cell.1 == :update { share } else { 100 - share }
    reading(hours(at, at + 1), cell, successes * percent, failures * percent)
  })
}

test "an interval that's inside the tolerance already adds nothing to the goal" (
  successes: PerPeriod,
  failures: Few,
  old_failures: Failures,
) {
  periods = ledger_of(
    [reading(hours(0, 1), (:card, :update), successes, failures)]
      + whole_period(hours(0, 1), 9000, 100 * old_failures)
  ).periods
  trial = Trial { periods, since: hour(0), stage, standard }
  card = verdict.assess(trial).findings[0]
  if not verdict.is_within_both_ways(card.sample, standard) { return }
  expect outlook_for(trial, card).goal == :minimum(stage.card + failures)
}

// The interval at 5% on both versions, with a tenth on the update, was worked out separately.
test "until both versions have counts, the goal goes by the old rate in the learned periods alone" {
  too_old = whole_period(hours(-400, -399), 5000, 5000)
  incomplete = whole_period(hours(1, 2), 5000, 5000)[..5]
  before = [reading(hours(0, 1), (:card, :stable), 950, 50)] + whole_period(hours(0, 1), 0, 700)
  quiet = whole_period(hours(2, 3), 0, 0)
  found = outlooks(too_old + before + incomplete + quiet[..each(0, 6)], 2)
  expect found[0].goal == :interval(2345)
}
