// Times when a provider may have been down. Nothing that decides the advice reads these.
import ./evidence { counts_toward, reported }
import ./period { Method, Period, Span, joined }

const fewest_attempts = 50

pub data Sighting { method: Method, span: Span }

// Each unbroken run of counted periods in which the old version was failing, the latest first.
pub fn possible_outages(periods: [Period], since: Moment) -> List<Sighting> {
  Method.all
    .flat_map(method => {
      spans = periods.filter(it => looks_down(it, since, method)).map(it => it.span)
      joined(spans).map(span => Sighting { method, span })
    })
    .sorted_by(it => -it.span.from.ms())
}

fn looks_down(period: Period, since: Moment, method: Method) -> Bool {
  stable = reported(period, (method, :stable))
  stable.sign_ins() >= fewest_attempts
    and stable.failures * 4 >= stable.sign_ins()
    and counts_toward(period, since, method)
}
