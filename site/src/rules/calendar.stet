// The days on which an update may be given to more people.
import json { Json }
import time { Date }

// A blackout includes both its first day and its last.
pub data Blackout is Json { reason: Text, first: Date, last: Date }
  where first.day_number() <= last.day_number()

pub type LeadDays = Int where 0 <= it <= 30
pub const lead_days_range = "0 to 30"

// `lead_days` keeps steps off the days just before a blackout too, so that there's time to see a
// problem and retreat before it matters most.
pub data Calendar is Json {
  blackouts: List<Blackout> = [],
  lead_days: LeadDays = 0,
  skips_weekends: Bool = false,
}

pub type Closure = blackout(reason: Text) | lead_up(reason: Text) | weekend

fn Blackout.covers(self, day: Date, lead_days: LeadDays) -> Bool {
  @first.day_number() - lead_days <= day.day_number() <= @last.day_number()
}

// Why no step may be taken on a day, or none if one may.
pub fn Calendar.closure(self, day: Date) -> Closure? {
  claim (result is none) == not @is_closed(day)

  if @blackouts.first_where(it => it.covers(day, 0)) is some(blackout) {
    return :blackout(blackout.reason)
  }

  if @blackouts.first_where(it => it.covers(day, @lead_days)) is some(blackout) {
    return :lead_up(blackout.reason)
  }

  if @skips_weekends and day.weekday() > 5 { :weekend } else { none }
}

spec fn Calendar.is_blacked_out(self, day: Date) -> Bool {
  any blackout in @blackouts {
    blackout.first.day_number() <= day.day_number() <= blackout.last.day_number()
  }
}

pub spec fn Calendar.is_closed(self, day: Date) -> Bool {
  is_lead_up = any blackout in @blackouts {
    1 <= blackout.first.day_number() - day.day_number() <= @lead_days
  }

  @is_blacked_out(day) or is_lead_up or (@skips_weekends and day.weekday() is 6 | 7)
}

pub fn Calendar.is_open(self, day: Date) -> Bool {
  claim result == not @is_closed(day)

  // A blackout closes its days. Other claims speak only of closed days, and rely on this.
  claim if @is_blacked_out(day) { not result }

  @closure(day) is none
}

// Returns none only if every day is closed, up to the end of the year 9999.
pub fn Calendar.first_open_day(self, from: Date) -> Date? {
  claim if result is some(day) { day.day_number() >= from.day_number() and @is_open(day) }

  // No open day is passed over.
  claim every number in from.day_number()..(result?.day_number() else last_day_number + 1) {
    not @is_open(Date.from_day_number(number))
  }

  var number: Int = from.day_number()
  while number <= last_day_number {
    day = Date.from_day_number(number)
    if @is_open(day) { return day }

    // A blackout may be years long, so it's crossed in one jump.
    blackout = @blackouts.first_where(it => it.covers(day, @lead_days))
    number = (blackout?.last.day_number() else number) + 1
  }

  none
}

const last_day_number = Date { year: 9999, month: 12, day: 31 }.day_number()
