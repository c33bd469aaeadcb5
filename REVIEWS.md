# Reviews

## 2027-01-09, at 67a8f11

### What was tried
- In scenes: old screens and lost replies when letting people go, handing in, declining and closing a
  run; being offline; both changes of the clocks; the first and last dates of the calendar; names
  that look like formulas or have quotes and line breaks, in a run's file; corrections to and from
  "didn't work"; and inviting again, withdrawing, disabling and promoting around a night.
- On the built server, with 200 sorters on 366 nights, one of them worked: 100 withdrawals racing
  releases, 8 callers accepting the same sheets and closing the same run, a stranger and a sorter on
  others' routes, and a kill and restart. Each race had one winner, the run added up, its file was
  the same after the restart, and no call that was timed took half a second.
- In Chromium: planning nights, and typing a run's last night.

Not tried: years of accepted sheets, and data from an earlier version.

### Bugs

**1. "Plan nights" changes its own guarantee, finish and crew while it's open, and saves those.**
- Input: the latest night is January 10, from 22:00 to 04:00, with 4 hours guaranteed and Ana, Ben
  and Cy. A supervisor opens "Plan nights" for the next week, sees those terms and that crew, and
  leaves them as they are. In another session, someone plans February 6 from 20:00 to 02:00, with
  1 hour guaranteed and only Ben. A few seconds later, the first presses "Add to the schedule".
- Right: the week is planned as they had it, or they're stopped and told what changed, as "Change
  hours" does. The guarantee decides pay, and a night within 4 hours can't be mended.
- Seen, in Chromium: the form changed with no notice, and the week was saved as 22:00 to 02:00, which
  nobody chose, with 1 hour guaranteed and only Ben. A field that they had edited kept its value.
  Taking Ana off the latest night's crew is enough too: the open form unticks her, and she's left off
  the new nights.

**2. Withdrawing the invitation of someone who was sent home leaves a shift that can never be paid or
cleared.**
- Input: Flo is invited and hasn't joined yet. She's on March 1, from 22:00 to 04:00 with 4 hours
  guaranteed, and is sent home at 23:00. The next morning her invitation is withdrawn, as it would be
  to mend her address, and she's invited again and joins.
- Right: she can hand in for that shift and get its guarantee, as SPEC.md promises anyone who is sent
  home. Or else the supervisor is stopped or warned first, as before disabling, and can settle it.
- Seen: the question only says "Their past shifts stay". Flo has no sheet to hand in, even at the same
  address. Sheets chases the old shift as "Not handed in", and marking it absent is refused. Pay runs
  warns that it's left out, and still counts it 400 days later. Adding her to the night again does pay
  her 4 hours, but with no record that she was sent home. The night then lists her twice, with a
  "Guarantee cost" of 6h where 3h was paid, and "1 of 2" sheets accepted.

### For the owner to decide
Each of these was seen, and is allowed by NOTES.md or the ticket, but could hurt someone.
- **A supervisor alone can take away a guarantee.** They can undo a sending home within 10 minutes
  and mark the sorter absent, who then can't hand in or dispute it. Or, 30 minutes before a fixed
  night, they can disable a sorter and enable them again, which takes them off its crew.
- **A volunteer who is disabled during the night can still be released,** and lose the guarantee,
  though they can no longer sign in to withdraw.
- **Someone can be sent home while a volunteer waits, with no warning.** If Ben ticks while "Let 1
  sorter go now?" is open for Ana, she's still sent home, at a cost of 3 hours, and he stays.
- **Two sorters with one name look the same in the line,** and in the question before they're let go,
  so the wrong one could be told to leave. Neither shows an address.
- **Choosing to leave uses up no turn.** A volunteer who left at 23:00 by their own choice is first in
  line again the next night, and Turns shows that night as "Volunteered, not let go".
- **A sheet shields its sorter.** One for 22:00 to 22:00 stops them being sent home. Someone who
  wasn't there can't be marked absent even once theirs is returned, until they take it back.
- **Pay runs doesn't warn of a correction that's been asked for** and not yet handed in, so a sheet
  that a supervisor doubts goes to payroll unremarked.
- **Nothing records a renaming,** though payroll reads the names. And inviting "Gus" at the address
  of Flo, who hasn't joined yet, renames her without asking.
