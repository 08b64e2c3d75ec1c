# Rollout Waiting Room

This page helps the operator of a sign-in service to give an update to its users in stages. You
paste in counts of card, phone and app sign-ins on the old and new versions, and it says whether to
hold, widen or retreat. It measures each wait in successful sign-ins, so a quiet night never passes
for a safe one. It also estimates when enough evidence will arrive, and steers the next step clear
of blackout dates. It has no server, and it moves no users itself.

## Try it

Run `stet run` in this folder, and open the address that it prints. The page is written in Stet,
whose pages are experimental. This example works on any day, in a browser with no rollout saved.

1. Choose **My rollout**, and press **Start at 2%**.
2. Change the time to `2026-06-01 09:00`, and press **Record the step**.
3. Press **Paste counts**, paste this report of one hour, and press **Add the counts**.

```
from,to,method,version,successes,failures
2026-06-01 09:00,2026-06-01 10:00,card,old,2410,44
2026-06-01 09:00,2026-06-01 10:00,card,new,48,1
2026-06-01 09:00,2026-06-01 10:00,phone,old,4900,120
2026-06-01 09:00,2026-06-01 10:00,phone,new,80,20
2026-06-01 09:00,2026-06-01 10:00,app,old,15500,170
2026-06-01 09:00,2026-06-01 10:00,app,new,310,3
```

A fifth of the phone sign-ins failed on the new version, so the board says:

> **Retreat**
>
> Failures of phone sign-ins have risen by more than you tolerate.

Press **Undo**, and paste the report again with `98,2` in place of `80,20`. The hour is now healthy,
but it's too small and too old to widen on, so the board says:

> **Hold**
>
> The new version needs more card, phone and app sign-ins. The last successful card, phone and app
> sign-ins are past the age limit, so paste newer counts.

To see it say **Widen**, choose **Practice** and press **Skip a day** six times. Practice is a
made-up service, where you can also break phone sign-ins or take cards down on both versions. The
page opens there until you have saved a rollout.

For real work, go back to **My rollout**, and clear the example with **File** and **Begin the next
rollout**. Under **Plan**, set the stages, each method's minimum, the tolerated rise in failures,
the age limit and the blackouts. The figures that it comes with are only examples, and each number's
range is given beside it. Then give the update to the first users with your own tools, record the
start, and paste counts as they come. Do as the board says, and record each step. If a provider goes
down, mark it under **Outages**.

## What is proved, and what is only tested

The three promises of [SPEC.md](SPEC.md) are proved. A stage passes only when every method has its
own minimum, a period that's pasted twice never counts twice, and a period with missing data adds
nothing to the wait. It's also proved when the advice is Widen or Retreat, and when a widening may be
recorded. **In the rules below, each sentence in bold is proved, and the rest is only tested.**

The proofs are about the functions in `site/src/rules`, and hold for every input on which those
return. They take the counts as they were read, and they rest on some things that are only tested:

- Reading pasted text is only tested. That includes telling which lines are headers, and what a
  refused line may have been.
- The width of an interval is tested against Newcombe's published figures, and the judgment of a
  rise like with like is tested against a plain model.
- Finding the date in Tallinn is only tested, and every rule about closed days rests on it.
- It's only tested that the page gives the rules the right rollout and time, and shows what they
  answer. The same goes for the forecast's dates, saving, Undo, files and the use of two tabs.

To check it all, run `stet prove --thorough` and `stet test --thorough --scripts`.

## The rules

### Reports

- A period has six lines, one for each method on each version. Commas, semicolons or tabs separate
  the columns. A blank count is missing, but 0 is a count. Times are Tallinn's unless they give an
  offset, and two spellings of a time are the same time.
- A header may reorder the columns. Any line with letters but no digit is a header, even if it was
  meant as a title. So is one that has columns named `successes` and `failures`, or five or more
  cells with no method, count or time among them. A good header gives each of the six names once,
  separated as the counts are. **Lines under any other header are never counted, up to the next good
  one.** They're refused, and the dialog says how to put that right.
- **Pasting a report's lines again changes nothing, whatever was pasted in between,** though a tick
  may add zeros to them. **No two periods overlap, and a paste never replaces a count. It adds each
  count that clashes with nothing on the page or earlier in the report.**
- A period is refused if it hasn't ended, or is longer than a week. So are different counts for a
  known period. To correct one, remove it under Periods and paste it again. **Removing a period
  leaves the others as they were.**

### Zeros

Some reports have no line for a method and version that nobody used. For those, tick "This report
leaves out lines with no sign-ins".

- **Unticked, just the report's own lines are pasted.** Ticked, the lines that it leaves out are
  taken as zero. **Such a zero is 0 / 0, in a period that the report names, where the page has no
  count and the report has no line, not even a blank one.**
- **A period that's already on the page gets zeros only from a report that repeats every count which
  the page has for it, other than 0 / 0.** So pasting the whole report again puts it right, but a
  late or corrected line by itself leaves the other gaps missing.
- A refused line may hold failures. **No zero goes where an unreadable line seems to belong,** going
  by whichever of its times, method and version can be read. A line that's refused for clashing
  holds back zeros in the same way, and a period that overlaps another gets none. A title or a total,
  with no date, time, method or version, holds back nothing.
- Any other gap in a ticked report's periods gets its zero. **It always does if no line is refused.**
- The dialog first says how many zeros there are, apart from the new counts, and how many lines are
  left missing and why. Zeros can be added even if every line was seen before. From then on they're
  like pasted zeros, and one Undo takes back the whole paste.
- The checkbox starts unticked. For My rollout, this browser remembers how it was left, even if the
  paste was canceled. It's no part of the rollout, so Undo, files and the next rollout leave it
  alone. Practice has its own, which lasts until Reset or a reload.

### The advice

Each stage counts from zero. A period is *counted* for a method if it began in the stage, has all
six pairs of counts and isn't set aside for an outage. So one that straddles a step counts for
neither stage. **Each method is judged on its own counts, from its counted periods. A period with
missing data adds nothing to any method's wait, including the wait after a fault.**

For each method, the page puts a confidence interval on the new version's failure rate minus the old
one's (Wilson's intervals, combined by Newcombe's method). Failure rates use all attempts, but only
successes on the new version count toward a minimum.

- **A stage passes only when every method has its own minimum. Until then, widening is neither
  advised nor recorded.**
- **The advice is Retreat exactly when some method's whole interval is over the tolerance, with at
  least five failures. That waits for no minimum.**
- **It's Widen exactly when every method has its minimum and is judged to be inside the tolerance,
  both by its whole interval and like with like, and nothing else holds the stage. The other holds
  are a method that's stale or worsening, an outage that's going on, and a closed day.** Otherwise
  it's Hold.
- **With no sign-ins on one of the versions, a method is judged neither safe nor harmful. It's never
  safe if the rise that was seen is over the tolerance, and never harmful unless it is.**
- **Like with like, the new version's attempts in each counted period are expected to fail at that
  period's own old rate, or not at all if it had no old attempts.** The rise is the new failures
  less those expected, divided by the new attempts.
- **A method is *stale* unless it has a success on the new version in a counted period that ended no
  longer ago than the age limit.** Newer counts lift the hold, and the earlier ones still count. The
  limit is from 1 to 720 whole hours, and starts at 24, also for older saves and files.

### Faults

A *fault* is a stretch of a stage that would call for a retreat by itself. There are two kinds.

- A *counted fault* is the three hours up to the end of a counted period. A period that's partly in
  them is taken whole. Across a gap, both three counted hours and three by the clock are tried.
- An *uncounted fault* is one period, or a run of them, that has missing data, straddles the stage's
  start or is set aside. A period that ended before the stage began is never one.
  - It's held against its own old counts, or the nearest period's if it has none, and also against
    its own plus the stage's. Either is enough.
  - If it's set aside and has old attempts, it's held against its own old counts alone. So an outage
    doesn't excuse doing worse than the old version.
  - A run that mixes set-aside periods with others is held against its own old counts too, if each
    of them was over the tolerance by itself.
  - The board warns of it until it's cleared. Healthy uncounted periods neither clear it nor renew
    it, and a period that comes to be counted is judged as usual.

After a fault, a method is *worsening* whenever its counted sign-ins since then don't pass the stage
by themselves, minimum and all. Time alone never clears one. **While the stage's periods show a
counted fault, or a single uncounted period that's a fault against its own old counts or those plus
the stage's as above, widening is neither advised nor recorded until that method has had its whole
minimum since.**

### Outages

An outage has one or more methods, a reason, a start and, once it's over, a later end. Neither time
can be in the future. Outages may overlap, and can be ended or removed. They're saved, undone and
handed over with the rollout, and the next rollout keeps only those that are still going on.

- **A period is *set aside* for a method exactly when it overlaps an outage of that method. It then
  adds nothing to that method's wait or rates on either version, and changes no other method's
  counts.** Merely touching isn't overlapping, and it doesn't matter when the period is pasted. Its
  counts are kept, and can still be a fault.
- **While an outage is going on, no widening is advised or recorded, and no method gets a forecast
  date. Later, no widening can be dated from its start until just before its end.** The board names
  it meanwhile. Starting, with its suggested day, and withdrawing are as usual, and recorded steps
  stand.
- **If outages make the advice milder, the advice without them is given too, and otherwise not.**
- Periods, the cards and the chart show what's set aside. A card's figure is for the periods that
  began in the stage, complete or not. Steps leaves them out of a stage's failures, and names the
  outages that overlapped it.
- The board points out a possible outage where a counted period has at least 50 attempts on the old
  version, and a quarter or more failed. It offers to fill in the method and times of each unbroken
  run of these. That never changes the advice.

### Steps

- **A widening is recorded exactly when the advice is Widen, both now and at the step's own time,
  going by the periods that had ended by then. That time can't be in the future or before the last
  step. It goes forward one stage, and leaves the plan, the periods, the outages and the blackouts
  as they were.**
- A *closed day* is a blackout date, or a lead-up day or weekend that's kept clear. **No step forward
  can be dated to one, and the suggested day is never one. A closed day never stops a retreat.**
- **A retreat withdraws the update from everyone, and a new try begins at the first stage.**
- After a widening, the stage before it is judged again, on the periods that had ended by the
  widening, whenever they were pasted. If that stage has left the plan, it goes by the minimums of
  the next larger one, or else the last. Once that stage and its periods have been found, **a method
  is warned of exactly when it calls for a retreat or is worsening there, and doesn't yet have its
  minimum inside the tolerance in a running stage. There's no warning after a withdrawal.** So the
  warning stays once everyone has the update. It names the method and that stage, and changes
  neither the advice nor the steps.

### The forecast

The forecast looks up to 90 days ahead, and never decides whether a stage has passed. It learns each
method's traffic by the hour, for weekdays and weekends, from the last two weeks that were pasted.
It assumes that periods go on from the latest one, each as long as the latest complete one, and that
one which straddles the stage's start or will be set aside adds nothing. Evidence arrives at the end
of the period that holds it.

It allows for what the interval needs, as well as the minimum. A worsening method is forecast from
its sign-ins since the fault. Until a method has sign-ins on both versions, in the stage or since its
fault, both are expected to fail at the old version's rate in the periods that the traffic is
learned from. A method that lacks only its minimum is told, and forecast, by that alone, unless 50
or more attempts have all failed.

### Saving

- My rollout is saved only in this browser, and nothing in Practice is saved. File downloads the
  rollout, or opens a colleague's. **Opening a file and beginning the next rollout both ask first.**
  That proof rests on Stet's experimental model of a page.
- What's typed in the plan, a blackout, a new outage or a report stays until it's saved or
  discarded, and the browser asks before a reload would lose it.
- Undo and files both put back a whole rollout, without judging its steps again. Undo never erases
  what another tab has saved, even after a failed save.
- Each time a saved rollout or a file is read, the page checks that its periods don't overlap, its
  steps are in order, its running stage is planned, and each outage has a method, a reason and its
  times in order. A file is also refused if it has a time in the future, or a period of over a week.

## Limits

### Of reports

- Failures can still be read as successes. A report with no header is read in the usual order. So is
  one whose header has a digit and isn't known for a header, such as
  `from to method version 5xx 2xx`, or one with a digit and the wrong separator or a stray quote.
  Under an earlier good header, they're read in that one's order. Nor can the page tell if a good
  header's names are over the wrong columns.
- The real share of sign-ins is never checked against the stage's. A report with old and new swapped
  isn't noticed, and can pass a harmful update.
- A refused line never holds the stage, whatever it shows. Harm in one that overlaps a known period,
  or gives different counts for it, leaves no warning on the board. So a report with a line for each
  site has to be added up first.
- If only one of a line's two counts is blank, both are missing. So its failures show no harm,
  though a pivot table may leave the successes blank when every sign-in fails.

### Of zeros

- A wrong tick can hide harm. If a report was cut short or filtered, or a line's times were mistyped
  as another valid period or one that hasn't ended, the zero stands until the paste is undone or the
  period is removed.
- A line that was blank or refused in an earlier paste isn't remembered. It still becomes a zero if
  a later report leaves it out and repeats the period's other counts. If the page has no counts for
  the period, or only 0 / 0, any one line of that period is enough.

### Of the intervals and faults

- The intervals don't allow for being looked at after every paste, and they treat one person's
  retries as separate sign-ins. Both make a fluke likelier than the stated confidence suggests,
  which is why that starts at 99%.
- Faults aren't remembered, but are worked out afresh from the periods and outages as they now
  stand. So one can vanish with no sign-ins since it, and the board may then say Widen. That can
  happen when an earlier period is pasted late, a period is completed (even by a zero) or removed,
  or an outage is marked. A fault that's spread over several uncounted periods can also be diluted
  by pasting a healthy one between them.
- A fault that was cleared can come back, with its warning, if later counts take the sign-ins since
  it out of the tolerance again, though they're no fault themselves. That errs toward holding.
- A fault costs a method its whole minimum again, even if it was one person's five failures at
  night. A counted fault can last until its hour has left the latest three, which the forecast
  doesn't foresee.
- A counted period of three hours or more shows no fault if it has no old attempts, however many
  fail on the new version. They only go into the stage's totals.

### Of outages

- An unmarked outage can hide harm. While the old version is down, the new one's failures in that
  period are expected, so they're excused. If the new one did better there, the difference also
  offsets its failures in other periods. Like with like has no interval, and the outage still
  flatters the interval on the totals. So a harmful update can pass on a lucky minimum, and one that
  ought to be withdrawn may only be held.
- An unmarked outage that hits both versions in an uncounted period can be taken for a fault.
  Marking it settles that if the period has old attempts for the method, and so does completing one
  that had missing data.
- A wrong mark can hide harm too, since the page takes the operator's word for it.
  - If the update itself broke both versions, say by overloading something that they share, a mark
    excuses that with no warning.
  - A rise that's too small to be a fault on the set-aside periods' own counts drops out of the
    totals, and leaves no hold.
  - A larger one only holds the stage, until the method has had its minimum again. So a fault that
    comes and goes, and is marked each time, never brings a Retreat and can pass in between.
  - The board's advice without outages is the safeguard, but it's only for the running stage. Steps
    names a past stage's outages, until they're removed.
- "Mark it" replaces the methods and times of an outage that's being typed, and keeps its reason.

### Of steps

- A correction is neither judged nor logged. A looser plan or a removed period can turn Retreat into
  Widen. Erasing or undoing a retreat returns to its stage even in a blackout, and an edited file
  can skip stages.
- A widening that was made against the advice can't be recorded, nor can one that's written down
  late while the board says Hold. The page then goes on judging the old stage.
- A step's time starts as the time when its dialog was opened. If the change is made later, correct
  it, or the hours in between count toward the new stage.
- Late harm is only looked for in the stage before the latest widening, and its warning doesn't hold
  the next one. Harm in a period that straddles a widening is a fault of the stage that follows, so
  nothing warns of it if that widening was to everyone.

### Of saving and speed

- If the browser can't save, the page says so, and shows the unsaved change until it's reloaded.
  Pasting the same report again is then "seen before" and saves nothing, even once there's room, so
  undo it or reload first. If another tab saves meanwhile, this one doesn't show that, and can save
  nothing more, not even an Undo. Its advice is then out of date, so reload it.
- If two tabs save within a few milliseconds of each other, one's change may be lost. So may the last
  minute's saves, if the browser is killed.
- A look at Practice empties Undo, so a rollout that was just cleared can't then be brought back.
- Thousands of uncounted periods in a row, every one a hair over the tolerance, make the page slow.
  So does a ticked report with many thousands of refused lines and as many gaps.

## The code

`site/src/rules` has plain functions, with their claims and tests. Start at `status.stet`, which puts
the board's answer together.

| Job | Files in `site/src/rules` |
|-|-|
| What's saved | `rollout`, `plan`, `calendar`, `ledger`, `period`, `outage` |
| Reading a report | `preview`, which uses `report`, `headers`, `refusals` and `zeros` |
| Judging a stage's totals | `verdict`, which uses `trial`, `evidence` and `intervals` |
| Faults | `faults`, which uses `counted_faults`, `recent` and `uncounted_faults` |
| The age limit, late harm and possible outages | `freshness`, `hindsight`, `spotting` |
| Each method's badge and forecast | `state`, then `goal`, then `forecast` with `traffic` and `schedule` |
| Forms, the chart, Practice and the time zone | `draft`, `typing`, `timeline`, `practice`, `tallinn` |

In `site/src`, `desk.stet` has the page's state, `app.stet` and `views/` draw it, and `words.stet`
has the wording that they share. The page tests are there too, one file to a subject, and they all
use `page_helpers.tests`.

The page uses Stet's look, icons, data table, file button, undo, dialogs, toasts, tabs, popover and
tooltips. It leaves out `extra/sortable`, since stages are ordered by their shares. It also leaves
out the data table's editing grid, which checks and commits a cell at a time: the stages are a few
form fields that are saved together. An outage's methods are three checkboxes, which need none of
`MultiSelect`'s searching. Stet has no chart part, so the plots are drawn here.
