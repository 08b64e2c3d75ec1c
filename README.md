# Rollout Waiting Room

A guide for giving an update to a sign-in service's users in stages. Its waiting periods are
measured in card, phone and app sign-ins, so a quiet night never passes for a safe one. It says
whether to **hold**, **widen** or **retreat**, estimates when enough evidence will arrive, and
steers the next step clear of blackout dates.

It's a web page with no server, written in Stet, whose pages are experimental. Serve it with
`stet run`. Check it with `stet prove --thorough` and `stet test --thorough --scripts`.

## Using it

It first opens on **Practice**, a made-up service where you can skip ahead in time, break phone
sign-ins or take card sign-ins down on both versions. For real work, choose **My rollout**.

1. Under **Plan**, set the stages, each method's minimum, the tolerated rise in failures, the age
   limit for counts and the blackouts. The figures that it comes with are only examples, and each
   number's range is given beside it.
2. Give the update to the first users with your own tools, and record the start.
3. **Paste counts** as they come. A period has six lines, like these two:

   ```
   from,to,method,version,successes,failures
   2027-01-04 09:00,2027-01-04 10:00,card,old,2410,44
   2027-01-04 09:00,2027-01-04 10:00,card,new,48,1
   ```

   Semicolons and tabs work too, and a header may reorder the columns. A blank count is missing, but
   0 is a count. Times are Tallinn's unless they give an offset. If your report has no line for a
   method and version that nobody used, tick **This report leaves out lines with no sign-ins** (see
   below).
4. If a provider goes down, mark it under **Outages**.
5. Do as the board says, and record each step.

The rollout is saved only in this browser. **File** downloads it, or opens a colleague's. What's
typed in the plan, a blackout, a new outage or a report stays until it's saved or discarded, and the
browser asks before a reload would lose it. Nothing in Practice is saved. **Undo** never erases what
another tab has saved, even after a failed save.

### Headers

Any line with letters but no digit is a header, even if it was meant as a title. So is one that has
columns named `successes` and `failures`, or five or more cells with no method, count or time among
them. Unless it gives each of the six names once, separated as the counts are, the lines under it
are refused, up to the next good header. The dialog then says how to put that right.

### Reports that leave out their zeros

The paste dialog's checkbox starts unticked. For My rollout, this browser remembers how it was left,
even if the paste was canceled. It's no part of the rollout, so Undo, files and the next rollout
leave it alone. Practice has its own, which lasts until Reset or a reload.

- **When it's ticked, the lines that a report leaves out of its periods are taken as 0 / 0.** A
  count that the page already has stays, and no period is made up for a time that the report doesn't
  mention.
- **A period that's already on the page gets zeros only from a report that repeats every count which
  the page has for it,** other than 0 / 0. So pasting the whole report again puts it right, but a
  late or corrected line by itself leaves the other gaps missing. The dialog says how many, and why.
- **The dialog says how many first,** apart from the lines of new counts. They can be added even if
  every line was seen before. From then on they're like pasted zeros, and one Undo takes back the
  whole paste.
- **A line with a blank count isn't left out,** so it's still missing.
- **Nor is a line that was refused,** since it may hold failures. No zero is taken for a line that
  it could be, going by whichever of its times, method and version can be read, and the dialog says
  how many that holds back. A title or a total, with no date, time, method or version, holds back
  none. A period that's refused for overlapping another gets no zeros.

## How it decides

For each method, it puts a confidence interval on the new version's failure rate minus the old
one's, over the stage's periods (Wilson's intervals, combined by Newcombe's method).

- **Retreat** if any method's whole interval is over the tolerance, with at least five failures.
  That waits for no minimum.
- **Widen** if every method has its minimum of *successful* sign-ins on the new version, and is
  inside the tolerance twice over: its interval is at or under it, and so is its rise *like with
  like*. Failure rates use all attempts.
- **Hold** otherwise. A stage that has passed also holds on a closed day, while a method is
  *worsening*, while a method's counts are *stale*, and while an outage is going on.

**Like with like,** the new version's attempts in each counted period are expected to fail at that
period's old rate, or not at all if it had no old attempts. The rise is the new failures less those
expected, divided by the new attempts.

**Counts are stale** unless the method has a successful new-version sign-in in a counted period that
ended no longer ago than the plan's age limit. That's from 1 to 720 whole hours, and starts at 24,
also for older saves and files. Newer counts lift the hold, and the earlier ones still count.

**A fault** makes a method worsening whenever its counted sign-ins since then don't pass the stage
by themselves, minimum and all. There are two kinds:

- The three hours up to the end of a counted period would call for a retreat by themselves. A period
  that's partly in them is taken whole, and across a gap it tries both three counted hours and three
  by the clock.
- There's harm in periods that aren't counted, because they have missing data, straddle the stage's
  start or are set aside. That's one such period, or a run of them, that would call for a retreat.
  Unless it's set aside, it's held against its own old counts (or the nearest period's, if it has
  none), and against its own plus the stage's, and either is enough. The board warns of it until
  it's cleared. Healthy uncounted periods neither clear it nor renew it, and a period that comes to
  be counted is judged as usual.

**After a widening,** the stage before it is judged again, on its periods as they now stand. Those
are the ones that had ended by the widening, whenever they were pasted. If a method there calls for
a retreat or is worsening, the board warns of it, naming the method and that stage. The warning
shows until that method has its minimum in the running stage and is inside the tolerance there, and
it stays once everyone has the update. A withdrawal ends it. It changes neither the advice nor the
steps. If that stage has been taken out of the plan, it goes by the minimums of the next larger one,
or else the last.

The forecast learns each method's traffic by the hour, for weekdays and weekends, from the last two
weeks that were pasted. It assumes that periods go on from the latest one, each as long as the latest
complete one, and that one which straddles the stage's start or will be set aside adds nothing.
Evidence arrives at the end of the period that holds it. A worsening method is forecast from its
sign-ins since the fault. The forecast looks up to 90 days ahead, and never decides whether a stage
has passed.

It allows for what the interval needs, as well as the minimum. Until a method has sign-ins on both
versions, in the stage or since its fault, it expects both to fail at the old version's rate in the
periods that it learns the traffic from. A method that lacks only its minimum is told, and forecast,
by that alone, unless 50 or more attempts have all failed.

### Outages

An outage has one or more methods, a reason, a start and, once it's over, a later end. Neither time
can be in the future. Outages may overlap, and can be ended or removed. They're saved, undone and
handed over with the rollout, and the next rollout keeps only those that are still going on.

- **A period that overlaps one is set aside** for its methods, on both versions, whenever it's
  pasted. Merely touching isn't overlapping. Its counts are kept, but for those methods it's
  uncounted, like a period with missing data. The other methods count it as usual.
- **It doesn't excuse doing worse than the old version.** A set-aside period, or a run of them, is
  harm if it would call for a retreat against its own old counts. It isn't held against the stage's,
  unless it has no old attempts, when it's judged as any other uncounted period is. A run that mixes
  set-aside periods with other uncounted ones is held against its own old counts too, if each of
  them was over the tolerance by itself.
- **There's no widening during one.** While it's going on, the board names it, nothing is forecast
  for any method, and no widening is recorded. Later, none can be dated from its start until just
  before its end. Starting, with its suggested day, and withdrawing are as usual, and recorded steps
  stand.
- **Nothing is hidden.** If outages make the advice milder, the board says what it would be without
  them. Periods, the cards and the chart show what's set aside. A card's figure is for the periods
  that began in the stage, complete or not. Steps leaves them out of a stage's failures, and names
  the outages that overlapped it.
- **The board points out a possible one** where a counted period has at least 50 attempts on the old
  version, and a quarter or more failed. It offers to fill in the method and times of each unbroken
  run of these. That never changes the advice.

## The rules that it keeps

These are **proved** of the functions in `site/src/rules`, for every input on which they return.

- **A stage passes only when every method has its own minimum of successful sign-ins.** Until then,
  widening is neither advised nor recorded.
- **The advice is Widen exactly when** the stage has those minimums, every method has a success
  within the age limit and is judged to be inside the tolerance both in total and like with like,
  none is worsening, no outage is going on and the day is open. It's Retreat exactly when some
  method's totals are judged to be over the tolerance.
- **Time alone never clears a fault.** While this stage's periods show one, however old, widening
  is neither advised nor recorded until that method has had its whole minimum of counted successes
  since. That's proved for a fault in counted periods, and for harm that shows in a single uncounted
  period, against its own old counts or those plus the stage's. A set-aside period with old attempts
  is held against its own alone.
- **Like with like, the failures expected of the new version come from each period's own old rate.**
  None are expected if the period had no old attempts.
- **Each method is judged on its own counts,** from the stage's counted periods, by where its
  interval lies. With no sign-ins on one of the versions, it's judged neither safe nor harmful. It's
  never safe if the rise that was seen is over the tolerance, and never harmful unless it is.
- **A widening is recorded exactly when the advice is Widen,** both now and at the step's own time,
  going by the periods that had ended by then. That time can't be in the future or before the last
  step. It goes forward one stage, and leaves the plan, the periods, the outages and the blackouts
  as they were.
- **A method is warned of after a widening exactly when** it calls for a retreat or is worsening in
  the stage before, and hasn't passed a running stage. There's no warning after a withdrawal.
  Finding that stage and its periods is only tested.
- **Pasting a period twice never counts it twice.** Pasting a report's lines again changes nothing,
  whatever was pasted in between, though a tick may add zeros to them. No two periods overlap. A
  paste never replaces a count. It adds each one that clashes with nothing on the page or earlier in
  the report. Removing a period leaves the others as they were.
- **Lines under a header that can't be read are never counted,** until a header gives each of the
  six names once.
- **With the checkbox unticked, just the report's own lines are pasted.**
- **A line that's taken as zero never replaces a count.** It's 0 / 0, in a period that the report
  names, where the page has no count and the report has no line, not even a blank one. No zero goes
  where an unreadable line seems to belong.
- **A report that leaves out a period's known sign-ins gives that period no zeros.** If it repeats
  them all, the box is ticked and no line is refused, every such gap in the period gets its zero.
- **A period with missing data adds nothing to the wait,** for any method, until it has all six
  pairs of counts. That includes the wait after a fault.
- **A period is set aside for a method exactly when it overlaps an outage of that method.** It then
  adds nothing to that method's wait or its rates, and changes no other method's counts.
- **An outage doesn't excuse doing worse than the old version.** If a set-aside period that ends in
  this stage would call for a retreat on its own counts, widening is neither advised nor recorded
  until that method has had its whole minimum of counted successes since. A smaller rise isn't
  covered.
- **No widening is advised or recorded during an outage, or dated inside one.** Nor is there a
  forecast date while it's going on.
- **If outages make the advice milder, the advice without them is given too,** and otherwise not.
- **No step forward can be dated to a closed day,** which is a blackout date, or a lead-up day or
  weekend that's kept clear. The suggested day is never one. A closed day never stops a retreat.

It's also proved, by Stet's experimental model of a page, that the two commands which discard a
rollout, opening a file and beginning the next one, ask first.

### Where the proofs stop

**Faults aren't remembered,** but are worked out afresh from the periods and outages as they now
stand. So one can vanish with no sign-ins since it, and the board may then say Widen. That can
happen when an earlier period is pasted late, a period is completed (even by a zero) or removed, or
an outage is marked. Harm in a period that ended before this stage began is never a fault of this
stage. If it's in the stage before, it gets the warning, which doesn't hold the next widening.

These are **only tested**:

- How wide an interval is, against Newcombe's published figures.
- Whether the rise, like with like, is inside the tolerance, against a plain model.
- The rest of the rule on harm in uncounted periods: finding it when it's spread over several or
  only shows against a nearby period, that healthy periods don't renew it, that clearing it also
  takes being inside the tolerance, and that the hold and the warning then end.
- Reading pasted text: telling which lines are headers, finding the separator, that the lines under
  a good header are read and which column is which, that two spellings of a time are one period, and
  that a blank isn't a zero. Every other rule above takes the counts as they were read.
- Telling what a refused line may have been, holding back a zero for one that overlaps another
  period, and still taking the other zeros.
- Finding the date in Tallinn, on which every rule about closed days rests.
- Ending an outage, spotting a possible one, and the figures and names that show what's set aside.
- The forecast, including whether a day is suggested at all.
- That the page gives the rules the right rollout and time, and shows what they answer. That covers
  saving, unsaved typing, remembering the checkbox and the use of two tabs.
- Undo and files. Both put back a whole rollout, without judging its steps again.

When a saved rollout or a file is read, it's **checked at run time** that its periods don't overlap,
its steps are in order, its running stage is planned, and each outage has a method, a reason and its
times in order. A file is also refused if it has a time in the future, or a period of over a
week.

## Choices and limits

- A correction is neither judged nor logged. A looser plan or a removed period can turn Retreat into
  Widen. Erasing or undoing a retreat returns to its stage even in a blackout, and an edited file
  can skip stages.
- A widening that was made against the advice can't be recorded, nor can one that's written down
  late while the board says Hold. The page then goes on judging the old stage.
- The intervals don't allow for being looked at after every paste, and they treat one person's
  retries as separate sign-ins. Both make a fluke likelier than the stated confidence suggests,
  which is why that starts at 99%.
- **An unmarked outage can hide harm.** While the old version is down, the new one's failures in that
  period are expected, so they're excused. If the new one did better there, the difference also
  offsets its failures in other periods. And like with like has no interval, while an outage on the
  old version still flatters the one on the totals. So a harmful update can pass on a lucky minimum,
  and one that ought to be withdrawn may only be held.
- **A wrong mark can still hide harm.** The page takes the operator's word that a provider was down.
  - If the update itself broke both versions, say by overloading something that they share, a mark
    excuses that with no warning.
  - A rise that's too small to call for a retreat on the set-aside periods' own counts drops out of
    the totals, and leaves no hold.
  - A larger one only holds the stage, until the method has had its minimum again. So a fault that
    comes and goes, and is marked each time, never brings a Retreat and can pass in between.
  - The board's advice without outages is the safeguard, but it's only for the running stage. Steps
    names a past stage's outages, until they're removed.
- An outage that hits both versions in an uncounted period can be taken for harm. Marking it settles
  that if the period has old attempts for the method, and so does completing one that had missing
  data.
- Harm that only shows over several uncounted periods is judged on all of them. So pasting a healthy
  one between them later can dilute it.
- A fault costs a method its whole minimum again, even if it was one person's five failures at
  night. A counted fault can last until its hour has left the latest three, which the forecast
  doesn't foresee.
- **A fault that was cleared can come back,** with its warning, if later counts take the sign-ins
  since the fault out of the tolerance again, though they're no fault themselves. That errs toward
  holding.
- A counted period of three hours or more shows no fault if it has no old attempts, however many
  fail on the new version. They only go into the stage's totals.
- **A line that's refused never holds the stage,** whatever it shows. Harm in one that overlaps a
  known period, or gives different counts for it, leaves no warning on the board. So a report with a
  line for each site has to be added up first.
- **If only one of a line's two counts is blank, both are missing.** So its failures show no harm,
  though a pivot table may leave the successes blank when every sign-in fails.
- **The real share of sign-ins is never checked against the stage's.** A report with old and new
  swapped isn't noticed, and can pass a harmful update.
- A step's time starts as the time when its dialog was opened. If the change is made later, correct
  it, or the hours in between count toward the new stage.
- **Mark it** replaces the methods and times of an outage that's being typed, and keeps its reason.
- A look at Practice empties Undo, so a rollout that was just cleared can't then be brought back.
- A retreat withdraws the update from everyone, and doesn't go back one stage. A new try begins at
  the first stage.
- Each stage counts from zero. A period that straddles a step counts for neither stage.
- Late harm is only looked for in the stage before the latest widening. Harm in a period that
  straddles a widening is a fault of the stage that follows, so nothing warns of it if that widening
  was to everyone.
- Different counts for a known period are refused. To correct one, remove it under **Periods** and
  paste it again. A period is also refused if it hasn't ended, or is longer than a week.
- **Failures can still be read as successes.** A report with no header is read in the usual order.
  So is one whose header has a digit and isn't known for a header, such as
  `from to method version 5xx 2xx`, or one with a digit and the wrong separator or a stray quote.
  Under an earlier good header, they're read in that one's order. Nor can the page tell if a good
  header's names are over the wrong columns.
- **A wrong tick can hide harm.** The page takes the operator's word that nobody used a line that's
  left out. If a report was cut short or filtered, or a line's times were mistyped as another valid
  period or one that hasn't ended, the zero stands until the paste is undone or the period is
  removed.
- **A line that was blank or refused in an earlier paste isn't remembered.** It still becomes a zero
  if a later report leaves it out and repeats the period's other counts. If the page has no counts
  for the period, or only 0 / 0, any one line of that period is enough.
- Thousands of uncounted periods in a row, every one a hair over the tolerance, make the page slow.
  So does a ticked report with many thousands of refused lines and as many gaps.
- If the browser can't save, the page says so, and shows the unsaved change until it's reloaded. If
  another tab saves meanwhile, this one doesn't show that, and can save nothing more, not even an
  Undo. Its advice is then out of date, so reload it.
- After a failed save, pasting the same report again is "seen before" and saves nothing, even once
  there's room. Undo it or reload first.
- If two tabs save within a few milliseconds of each other, one's change may be lost. So may the last
  minute's saves, if the browser is killed.

## The code

`site/src/rules` has plain functions and their claims, `site/src/desk.stet` has the state, and
`site/src/views` draws it.

It uses Stet's look, icons, data table, file button, undo, dialogs, toasts, tabs, popover and
tooltips. It leaves out `extra/sortable`, since stages are ordered by their shares. It also leaves
out the data table's editing grid, which checks and commits a cell at a time: the stages are a few
form fields that are saved together. An outage's methods are three checkboxes, which need none of
`MultiSelect`'s searching. Stet has no chart part, so the plots are drawn here.
