# Notes

## Open questions
None.

## Rules that must always hold

### Who may see and do what
- A **sorter** sees their own shifts, sheets, pay and place in line, and nobody else's. They tick or
  untick their own shifts, and hand in their own times and corrections.
- A **supervisor** sees everyone's. They plan nights and crews, release volunteers, send people
  home, mark absences, accept or return sheets, ask for corrections and decide on them, close and
  download pay runs, and invite or disable sorters.
- On a shift of their own, a supervisor doesn't record how it ended, decide on its sheet or its
  correction, or ask for one or drop that request.
- An **admin** is a supervisor who also gives out roles.
- Anyone else sees only the sign-in form. Nobody joins without an invitation.
- A sorter never changes a name. A supervisor who isn't an admin changes only a sorter's, or their
  own, and an admin changes anyone's. That changes nobody's pay, crews, ticks or last turn, and
  nothing that an earlier history entry or a closed run says.

### Nights
- A night is planned with the hours, guarantee and crew that its supervisor had chosen.
- From 4 hours before a night starts, it's *fixed*: its hours and its guarantee never change, and it
  isn't canceled. A change can't bring its start to within 4 hours.
- I only come off a fixed night's crew if I'm disabled or promoted, or my invitation is withdrawn,
  and never once it has begun.

### Volunteering and leaving
- Only I can mark myself as a volunteer, or untick. Someone else clears my tick only by taking me
  off the crew, or by undoing my sending home, which always clears it.
- I'm only released while I'm a volunteer, even from an old screen, and never on a tick that I made
  before I was sent home from that shift.
- Only a supervisor releases me, sends me home or marks me absent, and only once the night has
  begun.
- Once I've been released or sent home, that stands, unless it's undone within 10 minutes.
- My tick, and the record that I left, have the time at which they were really made.
- Volunteers are suggested before anyone is sent home, starting with whoever has waited longest.

### Pay
- If I'm released as a volunteer, or say that I chose to leave early, I'm paid for my minutes worked.
  If I'm sent home, or stay, I'm paid the greater of those and the guarantee. So I'm never paid for
  less than I worked, and I only lose the guarantee by my own tick.
- If I'm marked absent, I have no sheet and no pay, until a supervisor undoes that.
- If my accepted correction says that I didn't work, that shift pays nothing.
- I'm not paid twice for the same minute. While my correction waits, my other sheets and corrections
  overlap neither its times nor the accepted ones.
- A week's totals and its report count each of my accepted sheets once, as corrected, and nothing
  else.
- When a run closes, all the runs together have sent exactly the accepted pay of each shift up to
  its last night.
- A closed run never changes, and is never removed.

### Sheets
- Only I can enter my times, or hand them in.
- Only a supervisor accepts or returns my sheet, as they saw it. Once it's returned, it isn't
  accepted until I've handed it in again, and no later sheet for that shift counts as having nothing
  to check.
- While I have a sheet, even a returned one, nobody changes how that shift ended.
- My accepted sheet changes only by a correction that I handed in, and that a supervisor accepted as
  they saw it. Until then, the old sheet counts everywhere.
- A shift is never chased for a sheet once its sorter's invitation has been withdrawn.
- A shift's history is never rewritten.

## Other rules that a user would notice

### Nights and crews
- There's one night for each date, named by the date that it starts on. It can be planned from a
  year ahead until it ends, and its guarantee is in quarter hours.
- A night's times are in the time zone that it was planned in. When the clocks change, the minutes
  that count are those that really passed. If they show a time on a sheet twice, its sorter has to
  say which they mean. For a night's own start or end, it's the first.
- "Plan nights" starts out like the latest night, and keeps its week while it's open. A date or a
  sorter that can no longer be chosen drops out, and one that wasn't offered when it opened comes in
  unticked.
- The screens say when a night is fixed, and stop offering to change it, cancel it or take someone
  off its crew.
- Only sorters are put on a crew. One can be added late, even after the night. A sorter who is
  disabled or promoted, or whose invitation is withdrawn, comes off all the nights that haven't
  begun.

### Volunteering and leaving
- Ticking again counts as a new tick. Someone who comes off a crew and is added again has no tick.
- When an undo clears a tick, the history says so and why, and so does My shifts until the sorter
  ticks again or their shift ends.
- A volunteer can be sent home too, as when a belt breaks. Only a release uses up their turn.
- "How many can go" can be typed, and a number that's more than those at work means all of them. A
  group goes all together or not at all.
- Anyone with an account, and no exit or sheet, can be marked absent, even after the night or an
  undone sending home. The question first names the sorter and the night, and says that the shift
  will pay nothing. Unless it's undone, My shifts lists the absence for four weeks from when it was
  marked, and says to ask a supervisor if it's wrong.

### Sheets
- A sorter can change a sheet, or take it back, until it's accepted.
- Minutes worked run from the start time to the finish time, so breaks are paid. Someone who starts
  late still has the guarantee.
- If someone leaves early and the supervisor recorded nothing, their sheet asks whether that was
  their own choice.
- A start or a finish that's over 15 minutes from what was expected is pointed out to the
  supervisor. A sheet with such a time, or with a note, is left out when the rest are accepted
  together.
- Returning a sheet takes a reason, which its sorter sees. The supervisor is shown the latest one on
  each later sheet, until that's accepted.
- Missing sheets are chased, and turns are shown, for the last four weeks. A sorter sees all of their
  own unsettled sheets, however old.
- Even once a shift's history has 100 entries, its sorter can untick, hand in a sheet, and answer a
  return or a request. They can't then take back a sheet or a correction that's waiting.

### Corrections
- A correction is checked and previewed as any sheet is, and a shift has at most one waiting.
- Once it's accepted that they didn't work, the shift isn't chased, takes up none of their time, and
  can be corrected again.
- Someone who was sent home can correct their times down to no minutes, and keep the guarantee.
- Sheets shows a correction with the old and new times and the difference in pay, and never accepts
  it together with the rest. If one has been asked for or declined since the sheet was last
  accepted, it's shown with the latest reason.
- Declining takes a reason. The shift's page has it until the next correction or request, and My
  shifts for up to four weeks.
- Asking for a correction takes a reason, and changes no pay. My shifts and Sheets show the request
  until a correction is handed in or a supervisor drops it, and taking that correction back doesn't
  revive it. Nobody asks while there's a request or a correction waiting.

### Hours and pay runs
- A week runs from Monday's night to Sunday's. A sheet is in Hours and the report of the week that
  was worked, however late it's accepted or corrected. The report's last column, "Accepted", has the
  date and time of its latest acceptance, by the night's clocks.
- Hours warns of the week's shifts that have no accepted sheet, and counts separately those that
  aren't due a sheet yet, which include its nights that haven't begun.
- A run's last night is any date that the supervisor chooses, by default the latest Sunday before
  tonight. It has a row for each shift up to then, however old, whose accepted minutes worked or
  added differ from what earlier runs sent. The row holds the difference.
- Before closing, the supervisor sees the run's total and each sorter's, with any negative one
  pointed out. They're warned of waiting corrections, and of shifts with no accepted sheet, begun or
  not, up to that night and apart from absences. Neither stops the run.
- Runs are numbered from 1, and listed with their last night, their total, and who closed them and
  when.
- In a run's file, Kind is "sheet" the first time that a shift is sent, and "correction" afterward.
  A negative number is plain, as -60.
- My hours and a shift's page say which runs sent how much for it, and what isn't sent yet.

### People
- Neither disabling someone nor withdrawing their invitation is refused for pay that's owed. But the
  question first lists their shifts that have begun and have no sheet or a returned one, however
  old, apart from absences. It says what it would take to pay those.
- Someone who is disabled has to be enabled again to hand in. Sheets and Hours mark them as disabled
  where they show such a shift.
- Someone whose invitation is withdrawn has to be invited again and added to those nights, which
  gives them new shifts. An old one keeps its history, and its night shows it as "Invitation
  withdrawn", or as absent if it's marked so. It's in no warning, isn't counted in that night's
  guarantee cost or sheets, and can't be let go. If they'd been sent home, that night and Turns
  still count it.
- Someone else is renamed from their menu under People, even if they're invited or disabled.
  Supervisors and admins change their own name on their account's page, where a sorter is told to
  ask a supervisor. The form starts with the present name. If that's no longer their name, saving is
  refused and says so, until the form is opened again. A name that was changed and changed back
  counts as unchanged.
- A name isn't blank, and has up to 100 characters, though the top bar cuts a long one short. A new
  one is used at once, with no new sign-in, even in a tie in the line and in past weeks' reports.
