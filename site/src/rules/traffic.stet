// How busy a method usually is at each hour. A forecast made from the average alone would promise
// evidence in the small hours that won't come until morning.
import ./evidence { Tally, reported }
import ./period { Method, Period, Span }
import ./tallinn

// Traffic is learned from the last two weeks that were reported.
const memory = 336h

data Slot { sign_ins: F64 = 0.0, hours: F64 = 0.0 }

// There's a slot for each hour of a weekday, and then for each hour of a weekend's day.
// `total` has the sign-ins that it was learned from, and `stable` those on the old version.
pub type Pattern {
  slots: List<Slot>,
  pub readonly total: Tally = Tally {},
  pub readonly stable: Tally = Tally {},
} where slots.size == 48

// Both versions count, since together they are all of the service's users.
pub fn learn(periods: [Period], method: Method) -> Pattern {
  var pattern = Pattern { slots: List.filled(48, Slot {}) }
  latest = periods.last_where(it => it.speaks_for(method)) else return pattern
  for period in periods {
    if period.span.to <= latest.span.to - memory or not period.speaks_for(method) { continue }
    stable = reported(period, (method, :stable))
    total = stable.plus(reported(period, (method, :update)))
    pattern.spread(period.span, total.sign_ins())
    pattern.total = pattern.total.plus(total)
    pattern.stable = pattern.stable.plus(stable)
  }

  pattern
}

fn Pattern.spread(edit self, span: Span, sign_ins: Int) {
  rate = F64(sign_ins) / in_hours(span.to - span.from)
  var from = span.from
  while from < span.to {
    to = min(start_of_hour(from) + 1h, span.to)
    edit slot = @slots[slot_of(from)]
    slot.sign_ins += rate * in_hours(to - from)
    slot.hours += in_hours(to - from)
    from = to
  }
}

// Sign-ins an hour. An hour that hasn't been seen is taken from the other kind of day, or failing
// that from the average.
pub fn Pattern.rate(self, at: Moment) -> F64 {
  slot = slot_of(at)
  @slots[slot].rate() else @slots[(slot + 24) % 48].rate() else @overall().rate() else 0.0
}

pub fn Pattern.has_seen_every_hour(self) -> Bool {
  for hour in 0..24 {
    if @slots[hour].hours + @slots[hour + 24].hours == 0.0 { return false }
  }

  true
}

fn Pattern.overall(self) -> Slot {
  Slot { sign_ins: @slots.sum(it => it.sign_ins), hours: @slots.sum(it => it.hours) }
}

fn Slot.rate(self) -> F64? {
  if @hours > 0.0 { @sign_ins / @hours } else { none }
}

fn slot_of(moment: Moment) -> Int {
  local = tallinn.local(moment)
  Int(local.time.hour) + (if local.date.weekday() > 5 { 24 } else { 0 })
}

// It's none until there have been 50 attempts, since fewer say little.
pub fn success_rate(tally: Tally) -> F64? {
  if tally.sign_ins() >= 50 { F64(tally.successes) / F64(tally.sign_ins()) } else { none }
}

pub fn start_of_hour(moment: Moment) -> Moment {
  moment - Duration.from_ms(moment.ms().floor_mod(1h.ms()))
}

pub fn in_hours(duration: Duration) -> F64 { F64(duration.ms()) / F64(1h.ms()) }
