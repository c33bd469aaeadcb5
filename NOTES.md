# Notes

## Open questions
None.

## Rules that must always hold

### Who may see and do what
- A **sorter** sees their own shifts, sheets, pay and place in line, and nobody else's. They tick or
  untick their own shifts, and hand in their own times and corrections.
- A **supervisor** sees everyone's. They plan nights and crews, release volunteers, send people
  home, mark absences, accept or return sheets, ask for corrections and decide on them, close and
  download pay runs, and invite or disable sorters.
- An **admin** is a supervisor who also gives out roles.
- Anyone else sees only the sign-in form. Nobody joins without an invitation.

### Names
- A sorter never changes a name. A supervisor who isn't an admin changes only a sorter's, or their
  own. An admin changes anyone's.
- Changing a name changes nobody's pay, crews, ticks or last turn.
- Changing a name never changes what an earlier history entry or a closed run says.

### Volunteering and leaving
- Only I can mark myself as a volunteer, or take that back. Someone else clears my tick only by
  taking me off the crew, or by undoing my sending home, which always clears it.
- I'm never released on a tick that I made before I was sent home from that shift.
- I'm only released while I'm a volunteer. If I've withdrawn, a release from an old screen fails.
- Only a supervisor releases me, sends me home or marks me absent, and only once the night has
  begun. Nobody does that for their own shift.
- Once I've been released or sent home, that stands, unless it's undone within 10 minutes.
- My tick, and the record that I left, have the time at which they were really made.
- Volunteers are suggested before anyone is sent home, starting with whoever has waited longest.

### Pay
- If I'm released as a volunteer, or say that I chose to leave early, I'm paid for my minutes worked.
- If I'm sent home, or stay, I'm paid the greater of my minutes worked and the guarantee.
- So I'm never paid for less than I worked, and I only lose the guarantee by my own tick.
- If I'm marked absent, I have no sheet and no pay, until a supervisor undoes that.
- If my accepted correction says that I didn't work, that shift pays nothing.
- A week's totals and its report count each of my accepted sheets once, as corrected, and nothing
  else.
- A night is planned with the hours, guarantee and crew that its supervisor had chosen.
- From 4 hours before a night starts, it's *fixed*: its hours and its guarantee never change, and it
  isn't canceled. A change can't bring its start to within 4 hours.
- I only come off a fixed night's crew if I'm disabled or promoted, or my invitation is withdrawn,
  and never once it has begun.

### Sheets
- Only I can enter my times, or hand them in.
- Only a supervisor accepts or returns my sheet, and never their own. They decide on the sheet as
  they saw it. Once it's returned, it isn't accepted until I've handed it in again.
- Once my sheet has been returned, no later one for that shift counts as having nothing to check.
- While I have a sheet, even a returned one, nobody changes how that shift ended.
- My accepted sheet changes only by a correction that I handed in, and that a supervisor other than
  me accepted, as they saw it. Until then, the old sheet counts everywhere.
- I'm not paid twice for the same minute. While my correction waits, my other sheets and corrections
  overlap neither its times nor the accepted ones.
- A shift is never chased for a sheet once its sorter's invitation has been withdrawn.
- A shift's history is never rewritten.

### Pay runs
- When a run closes, all the runs together have sent exactly the accepted pay of each shift up to
  its last night.
- A closed run never changes, and is never removed.

## Other rules that a user would notice
- There's one night for each date, named by the date that it starts on. It lasts up to 14 hours, its
  guarantee is in quarter hours and no longer than it is, and it can't overlap another night.
- A night's times are in the time zone that it was planned in. When the clocks change, the minutes
  that count are those that really passed. If they show a time on a sheet twice, its sorter has to
  say which they mean. For a night's own start or end, it's the first.
- A night can be planned from a year ahead until it ends. The form warns if it would be fixed at
  once.
- "Plan nights" starts out like the latest night. Once it's open, only its user changes its week,
  hours, guarantee, time zone and ticks. A date or a sorter that can no longer be chosen drops out,
  and one that wasn't offered when it opened comes in unticked.
- The screens say when a night is fixed, and stop offering to change it, cancel it or take someone
  off its crew.
- Only sorters are put on a crew. One can be added late, even after the night. A sorter who is
  disabled or promoted, or whose invitation is withdrawn, comes off the nights that haven't begun,
  even those that are fixed.
- Disabling is never refused for pay that's owed. But its question first lists the sorter's shifts
  that have begun and have no sheet or a returned one, however old, apart from absences. It says
  that those can't be paid unless the sorter is enabled again and hands in. Sheets and Hours mark
  the sorter as disabled where they show such a shift.
- Withdrawing an invitation is never refused for pay either. Its question first lists their shifts
  that have begun, apart from absences, and says that those are paid only if they're invited again
  and added to those nights. That gives them a new shift, with a history of its own.
- The old shift keeps its history, and its night shows it as "Invitation withdrawn", or as absent if
  it's marked so. It's in no warning, and isn't counted in that night's guarantee cost or sheets. It
  leaves the line, and can't be let go or marked absent. If they'd been sent home, that night and
  Turns still count it. All of that goes for invitations that an earlier version withdrew, too.
- A sorter can tick or untick until they've left or the night has ended. Ticking again counts as a
  new tick. Someone who comes off a crew and is added again has no tick.
- When an undo clears a tick, the history says so and why, and so does My shifts until the sorter
  ticks again or their shift ends. Undoing a release or an absence leaves the tick as it was.
- A volunteer's wait runs from their last release. Someone who has never been released goes first,
  and who ticked first only breaks a tie.
- A volunteer can be sent home too, as when a belt breaks, and then keeps the guarantee.
- If there are too few volunteers, the app suggests sending home whoever was last sent home longest
  ago. Any tie that's left goes by name. Only a release uses up a volunteer's turn.
- Going by name is alphabetical, ignoring capitals, accents and spaces at either end, in the line and
  in every list. A space inside a name comes before any letter, so de Souza is ahead of Dean.
- People are let go only while the night is under way. The supervisor may choose other people than
  those suggested, and a group goes all together or not at all.
- Anyone with an account, and no exit or sheet, can be marked absent, even after the night or an
  undone sending home. It's first confirmed, by a question that names the sorter and the night, and
  says that the shift will pay nothing.
- My shifts lists an absence for four weeks from when it was marked, unless it's undone, and says to
  ask a supervisor if it's wrong. A sorter can't dispute it in the app.
- The cost that's shown assumes that everyone started on time and leaves now.
- A sheet starts at most 4 hours before its night does, and before that ends. It lasts up to 16
  hours, and can't finish in the future. Its sorter can change it, or take it back, until it's
  accepted.
- Breaks are paid. Minutes worked run from the start time to the finish time.
- If someone leaves early and the supervisor recorded nothing, their sheet asks whether that was
  their own choice. If it wasn't, they keep the guarantee.
- Someone who starts late still has the guarantee. The supervisor is shown that they were late.
- A time that's over 15 minutes from what was expected is pointed out to the supervisor. A sheet with
  such a time, or with a note, is left out when the rest are accepted together.
- Missing sheets are chased, and turns are shown, for the last four weeks. A sorter sees all of their
  own unsettled sheets, however old.
- Once a shift's history has 100 entries, its sorter can't tick it again, or change a sheet that's
  waiting. They can hand in a correction only when asked, and can't change it or take it back. They
  can always withdraw, hand in a sheet, and answer a return.
- Returning a sheet takes a reason, which its sorter sees. Each later sheet for that shift is
  pointed out to the supervisor with the latest reason until it's accepted, and is left out when the
  rest are accepted together.
- A week runs from Monday's night to Sunday's. A sheet is in Hours and the report of the week that
  was worked, however late it's accepted or corrected. The report's last column, "Accepted", has the
  date and time of its latest acceptance, by the night's clocks. The download is labeled as a
  report, since pay goes by the runs.
- Hours warns of the week's shifts that have no accepted sheet, and counts separately those that
  aren't due a sheet yet, which include its nights that haven't begun.
- "How many can go" can be typed. A number that's more than those at work means all of them.

### Renaming
- Someone else is renamed from their menu under People, even if they're invited or disabled.
  Supervisors and admins change their own name on their account's page, where a sorter is told to
  ask a supervisor.
- A name isn't blank, and has up to 100 characters. Two people may share one.
- The form starts with the present name. If that's no longer their name, saving is refused and says
  so, until the form is opened again. A name that was changed and changed back counts as unchanged.
- The new name is used at once, with no new sign-in: in a tie in the line, in the next run, and also
  in past weeks' reports. Each history entry, and each closed run with its file, keeps the name that
  the person had at the time.
- The top bar cuts a long name short.
- Renaming leaves their email, password and role as they are, and sends no mail.

### Corrections
- A correction is for an accepted sheet, needs a note, and is checked, previewed and paid as any
  sheet is. A shift has at most one waiting, which its sorter can change or take back.
- It may say that they didn't work. Once that's accepted, the shift isn't chased, has no row in the
  report, takes up none of their time, and can be corrected again.
- Someone who was sent home can't say that they didn't work. They can correct their times down to no
  minutes, and keep the guarantee.
- Sheets shows a correction with the old and new times and the difference in pay, and never accepts
  it together with the rest. If one has been asked for or declined since the sheet was last
  accepted, it's shown with the latest reason.
- Declining takes a reason. The shift's page has it until the next correction or request, and My
  shifts for up to four weeks.
- Asking for a correction takes a reason, and changes no pay. My shifts and Sheets show the request
  until a correction is handed in or a supervisor drops it, and taking that correction back doesn't
  revive it. Nobody asks while there's a request or a correction waiting, and nobody asks or drops
  for their own shift.

### Pay runs
- A run's last night is any date that the supervisor chooses, by default the latest Sunday before
  tonight. It has a row for each shift up to then, however old, whose accepted minutes worked or
  added differ from what earlier runs sent. The row holds the difference.
- Sheets that were accepted before there were pay runs count as unsent.
- Before closing, the supervisor sees the run's total and each sorter's, with any negative one
  pointed out. They're warned of waiting corrections, and of shifts with no accepted sheet, begun or
  not, up to that night and apart from absences and withdrawn invitations. Neither stops the run.
- Closing is refused if there are no rows, or if the rows aren't those that they saw.
- Runs are numbered from 1, and listed with their last night, their total, and who closed them and
  when.
- A run's file is ordered by night and then email, with names and addresses as they were when it
  closed. Kind is "sheet" the first time that a shift is sent, and "correction" afterward. A
  negative number is plain, as -60.
- My hours and a shift's page say which runs sent how much for it, and what isn't sent yet.
