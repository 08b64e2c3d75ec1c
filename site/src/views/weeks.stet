// The next four weeks, with the days that are closed and the one that the next step is steered to.
import time { Date }
import ../desk
import ../rules/forecast { Opening }
import ../rules/tallinn
import ../words

pub view Weeks(opening: Opening?) {
  live today = tallinn.date(desk.now)
  live coming = desk.rollout.calendar.blackouts.filter(it => it.last >= @today)

  <section id="weeks" class="card">
    <h2>"The weeks ahead"</h2>
    <ol>
      for name in ["Mo", "Tu", "We", "Th", "Fr", "Sa", "Su"] {
        <li class="muted" aria-hidden="true">{name}</li>
      }
      for offset in 0..28 {
        date = @today.monday().plus_days(offset) else continue
        <Day date={date} is_today={date == @today} is_step={date == opening?.day}/>
      }
    </ol>
    <ul class="key">
      <li><i class="today"></i>"Today"</li>
      <li><i class="step"></i>"Next step"</li>
      <li><i class="blackout"></i>"Blackout"</li>
      <li><i class="lead-up"></i>"Lead-up"</li>
    </ul>
    for i, blackout in @coming[..min(@coming.size, 3)] key i {
      <p>"{blackout.reason} "<span class="muted">{words.days(blackout)}</span></p>
    }
    if @coming.is_empty() {
      <p class="muted">"No blackouts are coming. Add them under Plan."</p>
    }
  </section>
}

view Day(date: Date, is_today: Bool, is_step: Bool) {
  live closure = desk.rollout.calendar.closure(date)
  live state = if is_step { "the next step" } else { @closure.map(words.closure) else "open" }

  <li
    class="day"
    class.today={is_today}
    class.step={is_step}
    class.blackout={@closure is some(:blackout(_))}
    class.lead-up={@closure is some(:lead_up(_))}
    class.weekend={@closure is some(:weekend)}
    data-tip="{words.day(date)} is {@state}."
  >
    <span aria-hidden="true">"{date.day}"</span>
    <span class="sr-only">"{words.day(date)} is {@state}."</span>
  </li>
}
