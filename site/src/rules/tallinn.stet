// The service keeps Tallinn time, wherever its operator happens to be.
import time { Date }
import zone { LocalTime }

// These are the European Union's rules for summer time, which Estonia has followed since 2002.
const clocks = zone.parse_posix("EET-2EEST,M3.5.0/3,M10.5.0/4") else panic("that's a valid rule")

pub fn local(moment: Moment) -> LocalTime { clocks.to_local(moment) }

pub fn date(moment: Moment) -> Date { local(moment).date }

pub fn midnight(day: Date) -> Moment { clocks.start_of_day(day) }

pub fn format(pattern: Str, moment: Moment) -> Text { clocks.format(pattern, moment) }

pub table BadTime | explanation: Str {
  unreadable      | "isn't a time like 2027-01-11 14:00"
  ambiguous       | "came twice as the clocks went back, so add +03:00 or +02:00"
  skipped         | "never came, as the clocks went forward"
}

// Reads a time in ISO 8601, or as 11.01.2027 14:00. Without an offset, it's taken as Tallinn's.
pub fn parse(text: Str) -> Moment {
  parsed = zone.parse_iso8601(text)
    else zone.parse("%d.%m.%Y %H:%M", text)
    else zone.parse("%d.%m.%Y %H:%M:%S", text)
    else fail BadTime.unreadable

  // A year such as 27 is a slip of the keyboard.
  if parsed.local_time().date.year < 2002 { fail BadTime.unreadable }

  match parsed.moment_in(clocks) {
    :unique(moment) => moment
    :ambiguous(_, _) => fail BadTime.ambiguous
    :skipped(_, _) => fail BadTime.skipped
  }
}

// Writes a time to the minute, with its offset only if `parse` needs that to read it back.
pub fn write(moment: Moment) -> Text {
  plain = format("%F %H:%M", moment)
  _ = parse(plain) catch _ { return format("%F %H:%M%:z", moment) }
  plain
}

// A period may begin or end between minutes, and rounding that would reach into its neighbor.
pub fn write_exactly(moment: Moment) -> Text {
  if moment.ms() % 1m.ms() == 0 { write(moment) } else { format("%F %T%.f%:z", moment) }
}
