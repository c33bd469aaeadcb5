# Reviews

## 2027-01-09, at 67a8f11

### What was tried
- In scenes: old screens and lost replies when letting people go, handing in, declining and closing a
  run; being offline; both changes of the clocks; the first and last dates of the calendar; names
  that look like formulas or have quotes and line breaks, in a run's file; corrections to and from
  "didn't work"; and inviting again, withdrawing, disabling and promoting around a night.
- On the built server, with 200 sorters on 366 nights, one of them worked: 100 withdrawals racing
  releases, 8 callers accepting the same sheets and closing the same run, a stranger and a sorter on
  others' routes, and a kill and restart. Each race had one winner, the run added up, its file was
  the same after the restart, and no call that was timed took half a second.
- In Chromium: planning nights, and typing a run's last night.

Not tried: years of accepted sheets, and data from an earlier version.

### Bugs

**1. "Plan nights" changes its own guarantee, finish and crew while it's open, and saves those.**
- Input: the latest night is January 10, from 22:00 to 04:00, with 4 hours guaranteed and Ana, Ben
  and Cy. A supervisor opens "Plan nights" for the next week, sees those terms and that crew, and
  leaves them as they are. In another session, someone plans February 6 from 20:00 to 02:00, with
  1 hour guaranteed and only Ben. A few seconds later, the first presses "Add to the schedule".
- Right: the week is planned as they had it, or they're stopped and told what changed, as "Change
  hours" does. The guarantee decides pay, and a night within 4 hours can't be mended.
- Seen, in Chromium: the form changed with no notice, and the week was saved as 22:00 to 02:00, which
  nobody chose, with 1 hour guaranteed and only Ben. A field that they had edited kept its value.
  Taking Ana off the latest night's crew is enough too: the open form unticks her, and she's left off
  the new nights.

**2. Withdrawing the invitation of someone who was sent home leaves a shift that can never be paid or
cleared.**
- Input: Flo is invited and hasn't joined yet. She's on March 1, from 22:00 to 04:00 with 4 hours
  guaranteed, and is sent home at 23:00. The next morning her invitation is withdrawn, as it would be
  to mend her address, and she's invited again and joins.
- Right: she can hand in for that shift and get its guarantee, as SPEC.md promises anyone who is sent
  home. Or else the supervisor is stopped or warned first, as before disabling, and can settle it.
- Seen: the question only says "Their past shifts stay". Flo has no sheet to hand in, even at the same
  address. Sheets chases the old shift as "Not handed in", and marking it absent is refused. Pay runs
  warns that it's left out, and still counts it 400 days later. Adding her to the night again does pay
  her 4 hours, but with no record that she was sent home. The night then lists her twice, with a
  "Guarantee cost" of 6h where 3h was paid, and "1 of 2" sheets accepted.

### For the owner to decide
Each of these was seen, and is allowed by NOTES.md or the ticket, but could hurt someone.
- **A supervisor alone can take away a guarantee.** They can undo a sending home within 10 minutes
  and mark the sorter absent, who then can't hand in or dispute it. Or, 30 minutes before a fixed
  night, they can disable a sorter and enable them again, which takes them off its crew.
- **A volunteer who is disabled during the night can still be released,** and lose the guarantee,
  though they can no longer sign in to withdraw.
- **Someone can be sent home while a volunteer waits, with no warning.** If Ben ticks while "Let 1
  sorter go now?" is open for Ana, she's still sent home, at a cost of 3 hours, and he stays.
- **Two sorters with one name look the same in the line,** and in the question before they're let go,
  so the wrong one could be told to leave. Neither shows an address.
- **Choosing to leave uses up no turn.** A volunteer who left at 23:00 by their own choice is first in
  line again the next night, and Turns shows that night as "Volunteered, not let go".
- **A sheet shields its sorter.** One for 22:00 to 22:00 stops them being sent home. Someone who
  wasn't there can't be marked absent even once theirs is returned, until they take it back.
- **Pay runs doesn't warn of a correction that's been asked for** and not yet handed in, so a sheet
  that a supervisor doubts goes to payroll unremarked.
- **Nothing records a renaming,** though payroll reads the names. And inviting "Gus" at the address
  of Flo, who hasn't joined yet, renames her without asking.

## 2027-01-09, at 75217cc

The code is the same as at 67a8f11, so the two bugs above are still open. This review looked
elsewhere, and found no wrong pay, no lost record and no leak.

### What was tried
- Years of sheets, on the built server with 200 sorters. The nights and sheets were put in by a
  scratch build. With a year of weekly runs, Pay runs opened in 0.2 s in Chromium, and with three
  years its query took 0.3 s. A first run of 146,000 rows closed in 0.7 s, and its total and its
  file's length were right.
- Data saved by 81d889f, 57b92a4 and dfd1558, and then opened by this build. Sessions, pay, returns
  and histories carried over, a release on a tick from before a sending home was refused, and the old
  sheets could be corrected and sent. Each old build then refused to start, and left the run intact.
- In Chromium: double clicks on Accept and Undo, a row that moves under the pointer, typing "How many
  can go", letting 60 go at once, and thousands of waiting or missing sheets.
- In scenes: names and addresses with capitals, accents and spaces; two admins disabling each other;
  a restart once the first admin is demoted; joining by "Forgot your password?"; two sorters on one
  browser; Back and reload after a tick; a promotion during the night; and a sending home, a
  cancellation or a new sheet while a form or a question is open.

Not tried: hundreds of open screens at once, a real mail relay, and restoring a backup.

### Bugs

**1. A tie in the line isn't alphabetical if a name has a small letter or an accent.**
- Input: de Souza, Émile and Zoe are on March 1. None has ticked, or has ever been sent home. At 23:00
  the supervisor says that one can go.
- Right: de Souza, Émile, Zoe, as People lists them. NOTES.md says that a tie goes by name, and it
  decides who is sent home, and loses the rest of the night's pay beyond the guarantee.
- Seen: the line is Zoe, de Souza, Émile, and the app suggests Zoe. Choosing de Souza gets "This
  passes over Zoe." In the same way "DeShawn" goes before "Dean", and "ben" after "Zoe". A name with
  a space typed before it, " Yan", shows as "Yan" and goes ahead of Ana.
- A run's file, which should go by email, has the same fault: Cy@example.com and Zoe@example.com come
  before ana@example.com, though signing in ignores the capitals.

**2. A large backlog of sheets can't be accepted together.** This takes a big hub and a long wait.
- Input: 200 sorters have handed in 22:00 to 04:00 for 45 nights, and 8,996 of those sheets are
  waiting. The supervisor presses "Accept 8996 with nothing to check", and confirms.
- Right: they're accepted, or as many are offered as can be. No rule limits them, and the owner has
  asked for 200 sorters.
- Seen, in Chromium: "the request is too large", and none is accepted. There's no way to choose fewer,
  so about 1,300 would have to be accepted singly first. 31 nights' 6,200 sheets did go through.

### For the owner to decide
Each of these was seen, and breaks no rule, but could hurt someone.
- **A mistaken absence is easy to miss.** After the night, "Mark absent" takes one press, with no
  question. The shift then vanishes from that sorter's My shifts, with no message, and Sheets, Hours
  and Pay runs stop warning of it. If it was a Sunday, their My hours opens on the next week.
- **A disabled sorter's waiting sheet isn't marked as such,** in Sheets or in the form that returns
  it. Once it's returned, it can't be accepted or answered unless they're enabled again.
- **The Return form closes by itself** if a new sheet pushes its row onto the next page. With 25
  waiting, a reason was being typed for the last when a 26th came in. The text is quoted in a notice,
  but the doubted sheet is still one of "Accept 26 with nothing to check".
- **Letting many go hides the cost and the button.** With 60 chosen of 200, in a window of 1366 by
  768, "Let 60 go now" only came into view at the foot of the crew, 11,500 pixels down. With 50 it
  was in reach.
- **A sorter who is promoted during a night stays in its line.** If they're first, their own screen
  suggests letting them go, and that's then refused.
