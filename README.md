# Rollout Waiting Room

A guide for giving an update to a sign-in service's users in stages. Its waiting periods are
measured in card, phone and app sign-ins, so a quiet night never passes for a safe one. It says
whether to **hold**, **widen** or **retreat**, estimates when enough evidence will arrive, and
steers the next step clear of blackout dates.

It's a web page with no server, written in Stet, whose pages are experimental. Serve it with
`stet run`. Check it with `stet prove --thorough` and `stet test --thorough --scripts`.

## Using it

It first opens on **Practice**, a made-up service where you can skip ahead in time or break phone
sign-ins. For real work, choose **My rollout**.

1. Under **Plan**, set the stages, each method's minimum, the tolerated rise in failures and the
   blackouts. The figures that it comes with are only examples.
2. Give the update to the first users with your own tools, and record the start.
3. **Paste counts** as they come. A period has six lines, like these two:

   ```
   from,to,method,version,successes,failures
   2027-01-04 09:00,2027-01-04 10:00,card,old,2410,44
   2027-01-04 09:00,2027-01-04 10:00,card,new,48,1
   ```

   Semicolons and tabs work too, and a header may reorder the columns. A blank count is missing,
   but 0 is a count. Times are Tallinn's unless they give an offset.
4. Do as the board says, and record each step.

The rollout is saved only in this browser. **File** downloads it, or opens a colleague's.

## How it decides

For each method, it puts a confidence interval on the new version's failure rate minus the old
one's, over the stage's periods (Wilson's intervals, combined by Newcombe's method).

- **Retreat** if any method's whole interval is over the tolerance, with at least five failures.
  That waits for no minimum.
- **Widen** if every method has its minimum of sign-ins on the new version, failed ones included,
  and every interval is at or under the tolerance.
- **Hold** otherwise. A stage that has passed also holds on a closed day, and while its last three
  counted hours would call for a retreat by themselves.

The forecast learns each method's traffic by the hour, for weekdays and weekends, from the last two
weeks that were pasted. It looks up to 90 days ahead, and never decides whether a stage has passed.

## The rules that it keeps

These are **proved** of the functions in `site/src/rules`, for every input on which they return.

- **A stage passes only when every method has reached its own minimum.** Until then, widening is
  neither advised nor recorded. A stage does pass once it has those minimums and every method is
  judged to be inside the tolerance, and one method that's judged over it means a retreat. Judging
  a method by its interval is only tested.
- **Pasting a period twice never counts it twice.** Pasting a report's lines again changes nothing,
  whatever was pasted in between. No two periods overlap, and a paste never replaces a count.
  Reading the lines from text, so that two spellings of a time are one period, is only tested.
- **A period with missing data adds nothing to the wait,** for any method, until it has all six
  pairs of counts.
- **No step forward falls on a blackout date.** The suggested day is never one, widening isn't
  advised on one, and neither a start nor a widening can be recorded on one. A blackout never stops
  a retreat. Finding the date in Tallinn, and keeping lead-up days and weekends clear, are only
  tested.

The rest is **only tested**: the intervals (against Newcombe's published figures), the forecast,
the warnings, saving, Undo, files, and all that the page shows.

## Choices and limits

The brief leaves these open, so they're also questions for the service's owner.

- A retreat withdraws the update from everyone, and doesn't go back one stage. A new try begins at
  the first stage.
- Each stage counts from zero. A period that straddles a step counts for neither stage.
- Different counts for a known period are refused. To correct one, remove it under **Periods** and
  paste it again. A period is also refused if it hasn't ended, or is longer than a week.
- Failures in periods with missing data raise a warning, but don't change the advice.
- The plan can be changed while a stage runs, and the stage is then judged by the new plan.
- The intervals aren't corrected for being looked at after every paste, and they treat one person's
  retries as separate sign-ins. Both make a fluke likelier than the stated confidence suggests,
  which is why that starts at 99%.
- If two tabs save within a few milliseconds of each other, one's change may be lost.

## The code

`site/src/rules` has plain functions and their claims, `site/src/desk.stet` has the state, and
`site/src/views` draws it.

It uses Stet's look, icons, data table, file button, undo, dialogs, toasts, tabs, popover and
tooltips. It leaves out `extra/sortable`, since stages are ordered by their shares. It also leaves
out the data table's editing grid, which checks and commits a cell at a time: the stages are a few
form fields that are saved together. Stet has no chart part, so the plots are drawn here.
