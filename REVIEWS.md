# Reviews

## 8 January 2027, again, at aa364c8

Three new bugs were found, and the header bug in the review below is still open. Every case was seen
in Chromium, with the clock, the plan and the usual counts of that review. Times are Monday's.

**Tried, with no bug found:** a tab that's frozen, or left and reached by Back, while another saves;
a browser in Los Angeles; a save that's cut short; typing two-digit years, 31 April and half a date
into a blackout; bad numbers of lead-up days; double clicks on Erase and on removing a stage; reports
with a byte order mark, a title, `sep=;`, bars, dates alone or periods that end at :59:59; a new try
after a withdrawal; markup and a long link in an outage's reason, on a phone; and 1,200 random steps
from Periods, Outages and Steps. Six weeks of five-minute periods took 10 s to paste, and were handed
over whole in a 4.9 MB file.

### Bug 1: after a failed save, Undo erases what another tab has saved

**Input.** Start at 08:00, paste 08:00–09:00, and open a second tab.

1. In the first tab, paste a report that's too large to save. The seven weeks of five-minute periods
   before 08:00 are enough. The page says that it couldn't save.
2. In the second, paste 09:00–10:00 with new card at 0/3,000, and record the withdrawal that it
   advises. Both are saved.
3. In the first, press Undo to take back the large report. Reload both.

In a test, a small paste between `set_storage_full(true)` and `set_storage_full(false)` does for
step 1.

**Right answer.** The harmful hour and the withdrawal are kept. README.md allows one tab to lose
another's change only if they save within a few milliseconds, and the page otherwise turns Undo off
once another tab has saved.

**What it did.** Both were erased with no warning, and the second tab's Undo was turned off, so they
couldn't be brought back. Both tabs said **Widen** at 2%, also after the reload. Before the Undo, the
first tab had gone on saying Widen, with only its notice that it couldn't save.

### Bug 2: until a stage has counts, the forecast ignores the tolerance

**Input.** Save a tolerance of 0.2, and start at 10:00. Paste the 48 hours before that, as Overview
suggests, with 0/0 on the new version. Each has old card 4,900/100, phone 49,000/1,000 and app
98,000/2,000.

**Right answer.** About 16 March, or else no date, or a warning that it's only the earliest. The page
has the traffic and the old failure rate, and at that rate 400 card sign-ins can't pass. SPEC.md has
it estimate when enough evidence will arrive, and the operator books the next step by that.

**What it did.** It said "About **Mon 1 Mar, 15:00**" and "Next step: Today", and didn't call that
rough. Then 10:00–11:00 was pasted with just the same traffic and failure rates, 2% of it on the new
version. The forecast became "About **Tue 16 Mar, 14:00**". At the usual tolerance of 1.5 it also
gives five hours, and such a stage took eleven to pass.

### Bug 3: a fault that was cleared comes back, with no new fault

**Input.** Start at 00:00, and paste these hours one after another.

| Hour | New card | The board |
|-|-|-|
| 00:00–01:00 | 29,400/600 | |
| 01:00–02:00, with no line for new app | 20/30 | Hold, with the warning |
| 02:00–03:00 | 2,940/60 | Widen, with no warning |
| 03:00–04:00 | 2,860/140 | **Hold, with the warning** |

**Right answer.** Widen. README.md says that a method is worsening until its sign-ins since the fault
pass the stage, and that the board warns of harm until it's cleared. That happened at 03:00. The last
hour is no fault, and without the hour from 01:00 the same counts give Widen.

**What it did.** Card was "Worsening" again, and the board said to look into failures in periods that
aren't counted, though the change was in one that is. A cleared fault in counted periods comes back
in the same way. This errs toward holding, so the owner may prefer to change README.md.

### More input for the header bug

A header with the right separator and six cells gets the counts swapped too, if one of its columns is
named `app`. Over the rows of that bug, with commas, `start,end,app,version,failed,ok` gave Widen,
though `start,end,type,version,failed,ok` has its rows refused. A header on two lines gave Widen too:
`from,to,method,version,,` and then `,,,,failed,succeeded`.

### For the owner to decide

1. **A line that's refused for clashing never holds the stage, whatever it shows.** After a healthy
   08:00–09:00, a report for 08:00–11:00 with new card at 2,940/6,060 is refused as overlapping, and
   the board says Widen. So it does if a report has a line for each site, and only the second site's
   shows harm. Should refused harm leave a warning on the board?
2. **The real share is never checked against the stage's.** At 2%, a report with old and new swapped
   had 98% of its sign-ins on the new version. The update failed 10% against 1%, and it said Widen.
3. **A step's time is the time when its dialog was opened,** though the dialog says to go and make
   the change first. Left open from 11:01 to 14:01, it recorded 11:01, so three hours at 2% would
   count toward the 10% stage.
4. **"Mark it" replaces the method and start of an outage that's being typed, and keeps its reason.**
   A half-typed phone outage, "Mobile down", became a card outage with that reason.

## 8 January 2027, at eb1df83

One bug was found. Every case here was seen on the page, on Mon 1 March 2027 at 11:00 with the plan
that it comes with, and a 2% stage that began with the first period. Counts are successes/failures.
Any that isn't given is 9,800/200 on the old version and 2,940/60 on the new.

**Tried, with no bug found:** 13 spellings of times, including offsets, 24:00, both clock changes and
the year 9999, each pasted again after a reload; decimal commas and thousands marks in the plan; the
edges of a minimum, the age limit, an outage and a lead-up; a blackout up to 9999; two tabs pasting
one period; removing periods under a filter; undoing a removal and a new rollout; a damaged file and
a handover; and full storage. In Chromium, 8,064 ticked periods took 5 s, and 2,688 incomplete ones
near the tolerance took 4 s at most.

### Bug: the lines under a refused header are read with successes and failures swapped

**Input.** Start at 08:00 and paste this, unticked. The header is typed with commas, and the rows
have semicolons. Tabs, as copied from a spreadsheet, do the same.

```
from,to,method,version,failures,successes
2027-03-01 08:00;2027-03-01 09:00;card;old;490;48510
2027-03-01 08:00;2027-03-01 09:00;card;new;2000;4000
2027-03-01 08:00;2027-03-01 09:00;phone;old;490;48510
2027-03-01 08:00;2027-03-01 09:00;phone;new;2000;4000
2027-03-01 08:00;2027-03-01 09:00;app;old;490;48510
2027-03-01 08:00;2027-03-01 09:00;app;new;2000;4000
```

**Right answer.** Either Retreat, since a third fail on the new version and 1% on the old, or all six
rows refused. README.md says that a header may reorder the columns, and that the lines under one
which doesn't give the six names are refused. With commas throughout, it says Retreat.

**What it did.** The dialog said "6 lines of new counts" and "1 line refused: Line 1: It has 1
column, and should have 6", just as for a harmless title. It took the failures for successes, and
the board said **Widen**, with every method passed at 2,000.

It also said Widen with commas in the rows, under each of these headers:

- `from to method version failures successes`
- `"from", "to", "method", "version", "failures", "successes"`
- `from,to,method,version,failures,"successes`
- `,,,,failed,ok`

### For the owner to decide

None of these is counted as a bug, since each follows a choice that README.md records or that an
owner could have wanted. Each could hurt a user.

1. **Correcting one refused line turns another into a zero.** Ticked, paste 08:00–10:00 with
   `card,new,10,1,900` and `phone,new,2,940,60` for the second hour. Both are refused and left
   missing. Now paste just the corrected phone line. The tick is remembered, so the dialog says
   "1 line taken as zero", and new card becomes 0/0. Its correction, 10/1,900, is then refused, and
   the board says Widen. Should the page remember that a line was refused or blank?
2. **Harm that's pasted after a widening is ignored.** Widen at 10:00 on the counts for 08:00–09:00,
   and then paste 09:00–10:00 with new card at 0/3,000. The board gives no warning, and says Widen
   again once the 10% stage has its minimums. Only Periods and Steps show the failures. Reports come
   late, so should this hold the next stage?
3. **A fault can vanish with no sign-ins since it.** Each of these turned Hold into Widen:
   - Paste 08:00–11:00, with new card at 20/30 and no line for new app in the last hour. Then paste
     it again, ticked. The zero for app completes the hour, and card's harm is diluted.
   - Paste 00:00–03:00, and 10:00–11:00 with new card at 20/30. Then paste a healthy 09:00–10:00.
   - After a healthy 07:00–08:00, paste 08:00–09:00 and 10:00–11:00, each with new card at 0/3 and
     new app blank. Then paste 09:00–10:00, also with new app blank.
4. **Failures are dropped if the successes are blank.** After a healthy hour, `card,new,,1900` leaves
   Widen on the board. The dialog only says that a period has missing data. A pivot table writes
   just that when every sign-in fails.
5. **A ticked report can still put a zero over real failures.** With new card at 10/900 and its day
   mistyped as 11 March, the line is refused as not having ended, and its place gets a zero. So does
   the last line of a report that's cut short. The board said Widen both times.
6. **A period whose every line is refused as different still gets its zero,** and begins to count
   with the earlier figures. README.md says "A period that's refused gets no zeros", which doesn't
   hold for that kind of refusal.
7. **A counted period with no old attempts shows no fault, if it's three hours or more.** After a
   healthy day with new card at 29,400/600 and old at 98,000/2,000, paste 00:00–06:00 ticked, with
   new card at 0/200 and no line for old card. It says Widen.
8. **Work that's easy to lose.** After a save fails and room is freed, pasting the report again is
   "seen before" and saves nothing, so a reload loses it. A look at Practice empties Undo, so a
   rollout that was just cleared can't be brought back.
9. **Removing a harmful period** turns Retreat into Widen, with no record of it.

The limits on outages, which the owner has accepted, are as README.md gives them. An unmarked outage
on the old version let card pass at 9% failures, and marking an hour in which both versions failed
turned Hold into Widen, with "Without outages, it would be Hold".
