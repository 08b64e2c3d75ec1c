// How times, rates and the rules' answers are put into words.
import time { Date }
import zone
import ./rules/calendar { Blackout, Closure }
import ./rules/outage { Outage }
import ./rules/period { Method, Span }
import ./rules/rollout { Audience, Refusal }
import ./rules/tallinn

pub fn day(date: Date) -> Text { zone.format("%a %-d %b", date.start_of_day()) }

pub fn days(blackout: Blackout) -> Text {
  if blackout.first == blackout.last { return day(blackout.first) }
  "{day(blackout.first)} to {day(blackout.last)}"
}

pub fn moment(at: Moment) -> Text { tallinn.format("%a %-d %b, %H:%M", at) }

pub fn span(times: Span) -> Text {
  end = if times.to - times.from < 23h {
    tallinn.format("%H:%M", times.to)
  } else {
    moment(times.to)
  }

  "{moment(times.from)}–{end}"
}

pub fn audience(who: Audience) -> Text {
  match who {
    :nobody => "nobody"
    :share(share) => "{share}%"
    :everyone => "everyone"
  }
}

// Gives "card", "card and app" or "card, phone and app".
pub fn methods(list: [Method]) -> Text {
  names = list.map(it => it.name)
  if names.size <= 2 { return names.join(" and ") }
  "{names[..names.size - 1].join(", ")} and {names[names.size - 1]}"
}

// Gives an outage's methods and times, as in "card, since Mon 1 Mar, 10:15".
pub fn extent(outage: Outage) -> Text {
  to = outage.to else return "{methods(outage.methods)}, since {moment(outage.from)}"
  "{methods(outage.methods)}, {span(Span { from: outage.from, to })}"
}

pub fn named(outage: Outage) -> Text { "“{outage.reason}” ({extent(outage)})" }

pub fn worsening(list: [Method]) -> Text {
  "Too many {methods(list)} sign-ins failed within a few hours."
}

pub fn stale(list: [Method]) -> Text {
  "The last successful {methods(list)} sign-ins are past the age limit, so paste newer counts."
}

// Finishes a sentence that begins "That day is".
pub fn closure(why: Closure) -> Text {
  match why {
    :blackout(reason) => "blacked out for “{reason}”"
    :lead_up(reason) => "too close to the blackout for “{reason}”"
    :weekend => "on a weekend"
  }
}

pub fn refusal(why: Refusal) -> Text {
  match why {
    :in_the_future => "That time hasn't come yet. Record a step once you've taken it."
    :before_last_step => "That's before the last step."
    :closed(closed) => "That day is {closure(closed)}."
    :closed_today(closed) => "Hold for now. Today is {closure(closed)}."
    :outage_going_on(it) => "Hold for now. An outage is going on: {named(it)}."
    :inside_outage(it) => "That time is inside an outage: {named(it)}."
    :not_passed => "The stage hadn't passed by then."
    :worsening(list) => "Hold for now. {worsening(list)}"
    :was_worsening(list) =>
      "Too many {methods(list)} sign-ins had failed, and that wasn't cleared by then."
    :stale(list) => "Hold for now. {stale(list)}"
    :was_stale(list) =>
      "At that time, the last successful {methods(list)} sign-ins were past the age limit."
    :already_started => "The rollout has already started."
    :nothing_to_withdraw => "Nobody has the update."
    :drops_running_stage(share) => "The {share}% stage is running, so it has to stay in the plan."
    :stage_is_gone(share) => "First put the {share}% stage back in the plan."
  }
}

pub fn percent(fraction: F64) -> Text { "{(fraction * 100.0).to_fixed(2)}%" }

// A difference between two rates, in percentage points and with its sign.
pub fn points(fraction: F64) -> Text {
  "{if fraction < 0.0 { "−" } else { "+" }}{(fraction.abs() * 100.0).to_fixed(2)}"
}
