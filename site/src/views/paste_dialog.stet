// Takes a report, and says what will become of its lines before any of them is added.
import widgets/dialog
import widgets/toasts
import ../desk
import ../rules/period { Reading, Span, all_cells }
import ../rules/preview { Preview }
import ../rules/report
import ../rules/traffic

const most_refusals_shown = 5

pub view PasteDialog(edit text: Text, on.close) {
  live effect =
    preview.of(desk.rollout.ledger, @text, desk.now, leaves_out_zeros: desk.leaves_out_zeros)

  fn add() {
    Preview { readings, periods, .. } = copy @effect
    desk.change(it => { _ = it.ledger.paste(readings) })
    if desk.has_save_failed {
      problem = "The counts weren't saved. Download the rollout to keep them."
      toasts.show(problem, kind: :error, duration: 10s)
    } else {
      toasts.show("Pasted {periods.with_noun("period", "periods")}.", kind: :success)
    }

    clear_and_close()
  }

  fn clear_and_close() {
    @text = ""
    on.close()
  }

  // A click outside an AlertDialog does nothing, and Escape keeps the text for next time.
  <dialog.AlertDialog class="paste" aria-label="Paste a report" on.close={on.close()}>
    <form on.submit={add()}>
      <h2>"Paste a report"</h2>
      <p class="muted">
        "A period has six lines: card, phone and app, each on the old and new version. "
        "Separate columns with commas, semicolons or tabs. Leave a count blank if it's unknown. "
        "Times are Tallinn's unless they give an offset."
      </p>
      <textarea
        aria-label="Report"
        wrap="off"
        spellcheck="false"
        placeholder="from,to,method,version,successes,failures\n2027-01-11 09:00,2027-01-11 10:00,card,new,241,5"
        value={edit @text}
      ></textarea>
      <label>
        <input
          type="checkbox"
          checked={desk.leaves_out_zeros}
          on.change={desk.set_leaves_out_zeros(checked)}
        />
        "This report leaves out lines with no sign-ins"
      </label>
      <div aria-live="polite">
        if not @text.is_blank() { <Effect effect={@effect}/> }
      </div>
      <footer>
        if @text.is_blank() {
          <button type="button" class="ghost" on.click={@text = starter()}>
            if desk.is_practicing { "Use the last two hours" } else { "Use a blank template" }
          </button>
        }
        <button type="button" on.click={clear_and_close()}>"Cancel"</button>
        <button class="primary" disabled={@effect.periods == 0}>"Add the counts"</button>
      </footer>
    </form>
  </dialog.AlertDialog>
}

view Effect(effect: Preview) {
  live shown = min(effect.refused.size, most_refusals_shown)

  <ul id="effect">
    <li class="status" class.success={effect.added > 0}>"{lines(effect.added)} of new counts"</li>
    if effect.seen_before > 0 {
      <li class="status">"{lines(effect.seen_before)} seen before, which won't count again"</li>
    }
    if desk.leaves_out_zeros {
      <li class="status" class.success={effect.zeros.taken.size > 0}>
        "{lines(effect.zeros.taken.size)} taken as zero"
      </li>
    }
    if effect.zeros.maybe_refused > 0 {
      <li class="status warning">
        "{lines(effect.zeros.maybe_refused)} left missing, which may be among those refused"
      </li>
    }
    if effect.zeros.in_partial_report > 0 {
      <li class="status warning">
        "{lines(effect.zeros.in_partial_report)} left missing, since this report doesn't repeat all of the "
        "period's earlier counts"
      </li>
    }
    if effect.incomplete > 0 {
      <li class="status warning">
        "{effect.incomplete.with_noun("period", "periods")} with missing data, which won't count yet"
      </li>
    }
    if @shown > 0 {
      <li class="status danger">"{lines(effect.refused.size)} refused"</li>
    }
  </ul>
  if effect.needs_header {
    <p id="header-help" class="alert warning">
      "Any line with letters but no digit is taken for a header. To put this right, replace it with "
      "one line that names the columns in your report's own order, separated as its counts are. "
      "The six names are from, to, method, version, successes and failures."
    </p>
  }
  <ul id="refused">
    for line in effect.refused[..@shown] {
      <li>"Line {line.number}: {line.explanation}"</li>
    }
    if effect.refused.size > @shown { <li>"…and {effect.refused.size - @shown} more."</li> }
  </ul>
}

fn lines(count: Int) -> Text { count.with_noun("line", "lines") }

// In practice, one of the two hours has been pasted already, to show that it isn't counted twice.
fn starter() -> Text {
  if desk.is_practicing {
    return report.write(desk.example.report(hours_ago: 1) + desk.example.report())
  }

  to = traffic.start_of_hour(desk.now)
  report.write(all_cells.map(cell => Reading {
    span: Span { from: to - 1h, to },
    cell,
    counts: none,
  }))
}
