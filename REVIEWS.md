# Reviews

## 8 January 2027, at eb1df83

One bug was found. Every case here was seen on the page, on Mon 1 March 2027 at 11:00 with the plan
that it comes with, and a 2% stage that began with the first period. Counts are successes/failures.
Any that isn't given is 9,800/200 on the old version and 2,940/60 on the new.

**Tried, with no bug found:** 13 spellings of times, including offsets, 24:00, both clock changes and
the year 9999, each pasted again after a reload; decimal commas and thousands marks in the plan; the
edges of a minimum, the age limit, an outage and a lead-up; a blackout up to 9999; two tabs pasting
one period; removing periods under a filter; undoing a removal and a new rollout; a damaged file and
a handover; and full storage. In Chromium, 8,064 ticked periods took 5 s, and 2,688 incomplete ones
near the tolerance took 4 s at most.

### Bug: the lines under a refused header are read with successes and failures swapped

**Input.** Start at 08:00 and paste this, unticked. The header is typed with commas, and the rows
have semicolons. Tabs, as copied from a spreadsheet, do the same.

```
from,to,method,version,failures,successes
2027-03-01 08:00;2027-03-01 09:00;card;old;490;48510
2027-03-01 08:00;2027-03-01 09:00;card;new;2000;4000
2027-03-01 08:00;2027-03-01 09:00;phone;old;490;48510
2027-03-01 08:00;2027-03-01 09:00;phone;new;2000;4000
2027-03-01 08:00;2027-03-01 09:00;app;old;490;48510
2027-03-01 08:00;2027-03-01 09:00;app;new;2000;4000
```

**Right answer.** Either Retreat, since a third fail on the new version and 1% on the old, or all six
rows refused. README.md says that a header may reorder the columns, and that the lines under one
which doesn't give the six names are refused. With commas throughout, it says Retreat.

**What it did.** The dialog said "6 lines of new counts" and "1 line refused: Line 1: It has 1
column, and should have 6", just as for a harmless title. It took the failures for successes, and
the board said **Widen**, with every method passed at 2,000.

It also said Widen with commas in the rows, under each of these headers:

- `from to method version failures successes`
- `"from", "to", "method", "version", "failures", "successes"`
- `from,to,method,version,failures,"successes`
- `,,,,failed,ok`

### For the owner to decide

None of these is counted as a bug, since each follows a choice that README.md records or that an
owner could have wanted. Each could hurt a user.

1. **Correcting one refused line turns another into a zero.** Ticked, paste 08:00–10:00 with
   `card,new,10,1,900` and `phone,new,2,940,60` for the second hour. Both are refused and left
   missing. Now paste just the corrected phone line. The tick is remembered, so the dialog says
   "1 line taken as zero", and new card becomes 0/0. Its correction, 10/1,900, is then refused, and
   the board says Widen. Should the page remember that a line was refused or blank?
2. **Harm that's pasted after a widening is ignored.** Widen at 10:00 on the counts for 08:00–09:00,
   and then paste 09:00–10:00 with new card at 0/3,000. The board gives no warning, and says Widen
   again once the 10% stage has its minimums. Only Periods and Steps show the failures. Reports come
   late, so should this hold the next stage?
3. **A fault can vanish with no sign-ins since it.** Each of these turned Hold into Widen:
   - Paste 08:00–11:00, with new card at 20/30 and no line for new app in the last hour. Then paste
     it again, ticked. The zero for app completes the hour, and card's harm is diluted.
   - Paste 00:00–03:00, and 10:00–11:00 with new card at 20/30. Then paste a healthy 09:00–10:00.
   - After a healthy 07:00–08:00, paste 08:00–09:00 and 10:00–11:00, each with new card at 0/3 and
     new app blank. Then paste 09:00–10:00, also with new app blank.
4. **Failures are dropped if the successes are blank.** After a healthy hour, `card,new,,1900` leaves
   Widen on the board. The dialog only says that a period has missing data. A pivot table writes
   just that when every sign-in fails.
5. **A ticked report can still put a zero over real failures.** With new card at 10/900 and its day
   mistyped as 11 March, the line is refused as not having ended, and its place gets a zero. So does
   the last line of a report that's cut short. The board said Widen both times.
6. **A period whose every line is refused as different still gets its zero,** and begins to count
   with the earlier figures. README.md says "A period that's refused gets no zeros", which doesn't
   hold for that kind of refusal.
7. **A counted period with no old attempts shows no fault, if it's three hours or more.** After a
   healthy day with new card at 29,400/600 and old at 98,000/2,000, paste 00:00–06:00 ticked, with
   new card at 0/200 and no line for old card. It says Widen.
8. **Work that's easy to lose.** After a save fails and room is freed, pasting the report again is
   "seen before" and saves nothing, so a reload loses it. A look at Practice empties Undo, so a
   rollout that was just cleared can't be brought back.
9. **Removing a harmful period** turns Retreat into Widen, with no record of it.

The limits on outages, which the owner has accepted, are as README.md gives them. An unmarked outage
on the old version let card pass at 9% failures, and marking an hour in which both versions failed
turned Hold into Widen, with "Without outages, it would be Hold".
