// A reporting period, and the six counts that it should have.
import fields
import json { Json }

pub table Method | label: Str | product: Str {
  card           | "Card"     | "ID-card"
  phone          | "Phone"    | "Mobile-ID"
  app            | "App"      | "Smart-ID"
}

pub Method is Json

pub fn Method.named(text: Str) -> Method? {
  Method.all.first_where(it => [it.label, it.product].any(name => text.equals_no_case_ascii(name)))
}

pub table Version | label: Str {
  stable          | "old"
  update          | "new"
}

pub Version is Json

pub fn Version.named(text: Str) -> Version? {
  Version.all.first_where(it => text.equals_no_case_ascii(it.label))
}

// The limit is far above a country's sign-ins, and keeps every total inside an Int.
pub type Count = Int where 0 <= it <= 1_000_000_000

pub data Counts is Json { successes: Count, failures: Count }

// A span includes its start and not its end, so one may begin just as another ends.
pub data Span is Json { from: Moment, to: Moment } where from < to

pub fn Span.overlaps(self, other: Span) -> Bool { @from < other.to and other.from < @to }

// Makes one span of each unbroken run, from spans that are in order.
pub fn joined(spans: [Span]) -> List<Span> {
  var runs = List<Span>()
  for span in spans {
    if edit runs.last() is some(run) and run.to == span.from {
      run.to = span.to
    } else {
      runs.push(span)
    }
  }

  runs
}

// A longer period is most likely a mistyped date, and would shut out every period inside it. This
// is a week, with the extra hour that comes when the clocks go back.
const longest_period = 169h

pub fn Span.is_too_long_for_a_period(self) -> Bool { @to - @from > longest_period }

pub type Cell = (Method, Version)

pub const all_cells: List<Cell> = [
  (:card, :stable), (:card, :update),
  (:phone, :stable), (:phone, :update),
  (:app, :stable), (:app, :update),
]

// A count that wasn't reported has no entry in `cells`. That is different from a count of zero.
// `set_aside` is never saved, and is empty in a ledger. `Rollout.periods` fills it in from the
// outages, so it can't fall out of step with them.
pub data Period { span: Span, cells: Map<Cell, Counts> = Map(), set_aside: List<Method> = [] }
pub Period is Json { skip set_aside }
pub Period is fields.Fields  // The table of periods needs this.

pub fn Period.is_complete(self) -> Bool {
  claim result == every method: Method {
    @cells.has((method, :stable)) and @cells.has((method, :update))
  }

  all_cells.all(cell => @cells.has(cell))
}

// Whether the period can be counted for a method.
pub fn Period.speaks_for(self, method: Method) -> Bool {
  claim result == (@is_complete() and not @set_aside.has(method))

  not @set_aside.has(method) and @is_complete()
}

// The periods that had ended by a moment, whenever they were pasted.
pub fn ended_by(periods: [Period], at: Moment) -> List<Period> {
  periods.filter(it => it.span.to <= at)
}

// One line of a report. It has no counts if they were left blank.
pub data Reading { span: Span, cell: Cell, counts: Counts? }
