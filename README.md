# Sent Home Early

This is a timesheet for an overnight parcel hub. Its sorters are guaranteed some paid hours each shift, and give those up only if they choose to leave early. So the app keeps volunteering apart from being sent home, and shares out the early finishes fairly.

- **Sorters** tick the nights on which they'd like to leave early, and see their place in line. Afterward they hand in a sheet with their actual times, and see what it pays and why. If an accepted sheet is wrong, they hand in a correction.
- **Supervisors** plan the nights and their crews. On a light night they say how many can go, and the app suggests who, starting with the volunteers who have waited longest. A volunteer who is *released* is paid for the minutes worked, and anyone who is *sent home* keeps the guarantee. Supervisors then accept the sheets, and close a pay run, whose file goes to payroll. The weekly download under Hours is only a report, so don't pay from it.
- **Admins** are supervisors who also give out roles, and they can demote or disable each other. Nobody joins without an invitation.

[NOTES.md](NOTES.md) has the rules.

## Trying it

This example goes from an empty hub to a pay run's file. You need Stet, and Node 22.15 or later. Start the app from this folder:

    ADMIN_EMAIL=admin@example.com ADMIN_PASSWORD=try-the-night-shift stet run

1. Once it prints "ready", open http://127.0.0.1:8080, and sign in with that address and password. You're called "Admin" until you change that on your account's page.
2. Under **People**, press "Invite someone", and invite Ana at ana@example.com. Then invite Ben at ben@example.com. No mail is sent, but the terminal prints a link for each of them, on a line that has "mail:".
3. Under **Schedule**, press "Plan nights". Set "Starts" to an hour ago and "Ends" to five hours from now, and tick only the date on which that starts. Leave the guarantee at 4h and both sorters on the crew, and press "Add to the schedule".
4. Open Ana's link in a private window, choose a password, and sign in as her. Tick "I'd like to leave early".
5. In the admin's window, open **Tonight**, and type 2 in "How many can go". The app suggests releasing Ana and sending Ben home, which costs about 3 guaranteed hours. Press "Let 2 go now", and then "Let them go".
6. In Ana's window, press "Hand in". Set "Finished" to exactly an hour after "Started", and press "Hand in" again. Then open Ben's link in that window, sign in as him, and hand in the same times.
7. In the admin's window, open **Sheets**, and accept both. Ana's pays 1h, and Ben's pays 4h.
8. Under **Pay runs**, set "Last night in the run" to that night's date. Press "Close run 1", then "Close it", and then "Download".

You get pay-run-1.csv, which has your night's date in place of this one:

    Run,Night,Sorter,Email,Kind,Minutes worked,Minutes added,Minutes paid
    "1","2027-03-01","Ana","ana@example.com","sheet","60","0","60"
    "1","2027-03-01","Ben","ben@example.com","sheet","60","180","240"

## Limits

- A release stands after 10 minutes, even if its volunteer should have been sent home.
- A supervisor alone can take away a guarantee. They can undo a sending home and mark an absence, or disable and enable someone before a fixed night, which is one that starts within 4 hours.
- Two sorters with one name look the same in the line.
- Someone who is disabled or promoted during a night stays in its line. A disabled volunteer can still be released.
- Leaving by one's own choice uses up no turn, and even a late release uses one.
- Any sheet stops its sorter being sent home or marked absent.
- Pay runs doesn't warn of a correction that has only been asked for.
- Nothing records a renaming, or a change to a night's hours.
- About 9,000 sheets are too many to accept together, though 6,200 aren't.

## What's proved

The proofs are about the server, the sums for pay and turns that it shares with the page, and the page's asking before an absence. They trust Stet's store, its sign-in and the server's clock. Each says what happens if a request succeeds, and they all rest on some things that are [only tested](#whats-only-tested). These commands run the proofs and the tests:

    stet prove --thorough
    stet test --thorough --scripts

### Every change

These are proved for every way of changing the data, including any that's added later, and checked again as each change is saved.

- A sorter never changes a name. A supervisor who isn't an admin changes only a sorter's or their own, even by inviting someone again. Withdrawing an invitation can remove a name, but only with its account, which is checked on every call.
- The names that are kept for earlier versions' records never change once this version has started.
- Only a sorter can mark themselves as a volunteer, or untick, and only until they've left or the night is over. Someone else can clear a tick only by taking its sorter off the crew, or by undoing their sending home.
- Only someone who is a volunteer at that moment is released. Undoing a sending home always clears the tick, so nobody is released on one that they made before they were sent home.
- Only a supervisor releases someone, sends them home or marks them absent, never before the night begins, and never on their own shift. Nobody is released or sent home once it's over. A release or a sending home stands, unless it's undone within 10 minutes.
- A tick, a release or a sending home has the time at which it was made, so nobody can backdate one to move up the line or to stretch those 10 minutes.
- An accepted sheet pays the minutes worked if its sorter was released, or says that they chose to leave and wasn't sent home. Otherwise it pays the greater of those minutes and the guarantee. Nothing is paid without a sheet, and someone who is marked absent has none.
- A correction is paid in the same way, unless it says that they didn't work, which pays nothing. A first sheet can't say that, and nor can someone who was sent home.
- Someone is only recorded as having had their invitation withdrawn if they have no account, and that record is never removed.
- Only its sorter enters a sheet's times or hands it in, and it can't finish in the future. Only a supervisor other than them accepts or returns it, and only while it's handed in, so a returned sheet waits for its sorter. While there's a sheet, the record of how that shift ended can't change.
- An accepted sheet changes only to the times of the correction that's waiting for it, when a supervisor other than its sorter accepts that. Only its sorter hands in a correction, changes it or takes it back, and it has a note and doesn't finish in the future. Only another supervisor declines one, asks for one or drops a request.
- When a pay run closes, all the runs that are saved hold, together, exactly the accepted minutes, both worked and added, of each shift up to its last night. They hold none for a shift with no accepted sheet, and it adds none for a later night.
- Only a supervisor closes a run. It gets the next number, and records who closed it, their name at the time, and when. After that it never changes and is never removed, down to each shift's minutes, name and address.
- Only a supervisor plans a night or picks its crew. From 4 hours before it starts, its hours and its guarantee never change, and it can't be canceled. Nor can a change bring its start that near. In those 4 hours, only someone who is disabled, promoted or no longer has an account comes off its crew, and once it has begun, nobody does.
- An entry in a shift's history is never changed or removed. Once it has 100 entries, its sorter can't tick again, change a waiting sheet or correction, or hand in a correction unless they're asked.
- In a hub that began empty, no two nights overlap. Nor do the times on a sorter's sheets or waiting corrections for different nights. A night lasts up to 14 hours, and at least its guarantee. A sheet or a correction starts during its night or up to 4 hours before, and lasts up to 16 hours.

### What a call does

- If the server says that a sorter has ticked or unticked, that was saved.
- Letting a group go records each of them as the supervisor chose, so nobody who is sent home is recorded as released. It changes nobody else's shift. The group doesn't have to follow the line, so someone can be sent home while a volunteer stays.
- Renaming someone changes nothing but their name, in the hub's records or in any account. So everyone's shifts, sheets, payments, crews, ticks and last turns stay as they were.
- A sheet or a correction is accepted for the pay that the supervisor was shown.
- A run is saved with the number, the last night and the total that its supervisor was shown.

### What people are shown

- **The line** that a supervisor gets, until the night ends, has everyone on the crew once, apart from those who have been let go, are marked absent, have a sheet or have had their invitation withdrawn. Volunteers come first, starting with whoever's latest release is oldest, and then by who ticked first. The rest go by when they were last sent home. Someone who has never had such a turn goes ahead of those who have.
- **A suggestion** is the front of that line. It never includes someone who would rather stay while it leaves out a volunteer.
- **Its cost** is the unworked part of the guarantee for each person who'd be sent home, if they started on time and left now. "Paid hours saved" is the rest of the night for each who goes, less that cost, and it's never negative.
- **Working longer** never pays less, and being sent home never pays less than being released.
- **Once a return is in a shift's history,** any sheet that's waiting for that shift is flagged for the supervisor.
- **Sheets never chases** a shift for its first sheet once its sorter's invitation has been withdrawn.
- **"Mark absent"** is only sent by a screen once a question has been answered yes.
- **A shift's history and the list of closed runs** say just the same, whatever anyone's name is changed to.
- **A week's totals,** for a sorter, for the hub and in each sorter's row, add up each accepted sheet of that week once, at the pay that it was last accepted for, and nothing else. A night that wasn't worked is left out.
- **The week's report** has one row for each of those sheets, with its date, its minutes, and the address that was looked up for its sorter.

### Privacy

- A shift, a sheet, a correction, a payment or a history can only be read through the functions that src/main.stet lists, which the compiler enforces. Those give the record only to its sorter or a supervisor. Whether someone has a sheet or a correction, whether it's waiting or asked for, which runs had their shift, and a run's total aren't guarded in that way.
- Nothing in another sorter's shift, sheet, correction or payments makes any difference to a sorter's own sheet or its preview, or to how those are refused.

## What's checked as it runs

A change that broke one of these would be refused, but it isn't proved that none tries to.

- Every shift has its night, and every sheet has its shift and belongs to that sorter. The totals find sheets by their shifts, so they rest on this, as do the runs.
- Every correction and payment has its sheet, and belongs to that sorter.
- A run's total is the sum of what it sent.
- A night's time zone is within 26 hours of UTC. The proof about overlaps rests on this.

## What's only tested

All of the proofs rest on these three:

- A valid request succeeds. src/routes.tests runs three nights of random calls against a plain model, and compares each refusal, line, place, total, report and pay run. It isn't proved that everyone who is owed pay can hand in a sheet, and someone who is disabled or whose invitation was withdrawn can't.
- A screen sends what its user chose, and shows what the server answered. The tests include old screens, races, lost replies, crashes and restarts.
- Each person has the role that they were given. The tests also cover invitations, and who can be put on a crew.

Nothing below is proved either.

- **Nights.** A night is saved with the hours, guarantee and crew that were chosen. "Plan nights" keeps those while others change the schedule, and warns of a night that would be fixed at once. The right night is tonight, and the right shifts are listed as coming or as owing a sheet.
- **Turns.** A tie in the line goes by name, and a sorter is told their true place. Turns, and a night's "Guarantee cost" for those who have gone, show the right figures.
- **Absences.** The question names the right shift, and My shifts then lists it for four weeks.
- **Times.** Clock times become the right moments, across midnight and a change of the clocks. Pay is proved from those moments. A preview agrees with handing in.
- **Decisions.** An old screen's decision is stopped by any change to the sheet or the correction, and not only to its pay. The flag for an earlier return gives the latest reason, and keeps that sheet out of those that are accepted together. Sheets and My shifts list the right corrections and requests, with the right difference in pay.
- **Hours.** It has the right counts of shifts that are accepted, unsettled or not yet due. The report has the right addresses, and is written correctly as CSV. Its other columns, such as when a sheet was accepted, are right too.
- **Pay runs.** The screen has the right default last night, sorters' totals and warnings. Closing is refused if there are no rows, or if they've changed. The file that goes to payroll has what the run saved, in order, with the right kind, name and address. The same goes for what a sorter is told was sent.
- **Disabling, and withdrawing an invitation.** The right shifts are listed beforehand, and marked afterward. A shift whose invitation was withdrawn has no sheet, and Hours, Pay runs and its night leave it out.
- **Names.** Renaming saves the name that was typed, refuses an old form and sends no mail. The screens, the report and the next run use the new name. Lists that go by name are alphabetical.
- **Histories.** Each change adds the right entry, with the name that its person had at the time.
- **Privacy.** Another sorter's history makes no difference to a sorter's sheet. On the other routes, a sorter learns nothing of another's shifts beyond their own place among the volunteers.
- **Data from earlier versions.** Everyone's name is kept for the old records, and the invitations that were withdrawn are found. Nobody is released on a tick that such a version left after they were sent home.

The access test prints three kinds of "Not tested" note. Its set-up has to accept a sheet before anyone can correct one, so it can't replay that call as everyone. Shifts have no ids for a disabled person to try. And a list of absences has only dates, so it can't tell whose they are. src/access.tests has scenes for all three.

## The order of names

A tie in the line goes alphabetically, ignoring capitals, accents and spaces at either end of a name, and so do the lists that go by name. A space inside a name comes before any letter, so de Souza is ahead of Dean. No one language's rules are used, so Å sorts as A, Ø as O and ß as ss. Numbers in a name go by their value.

Names in other alphabets come after those in the Latin one, and aren't transliterated. Greek comes first, then Cyrillic, then the rest, each in Unicode's order of characters. That's alphabetical for Greek and Russian, whose capitals and accents are ignored too. But Icelandic Þ comes after Z, and Chinese names don't go by their sound. A table that's sorted by its column of names uses the browser's own order for the page's language, which may differ for those. A run's file goes by night and then address, with capitals first.

## Finding your way

Start with src/state.stet, which has the saved data, and then read src/rules.stet, src/overlaps.stet and src/access.stet.

- share/pay.stet works out pay, and share/stage.stet says which shifts count for what.
- src/lineup.stet builds a night's line, and share/line.stet puts it in order and works out its cost.
- src/runs.stet works out what's still to be sent to payroll.
- src/settled.stet, src/privacy.stet, src/name_proofs.stet and src/replies.stet are only for proofs.
- src/upgrade.stet fills in what earlier versions didn't save, and is tested on the data in test/earlier_release/.
- Most other files in src/ export what the screens in site/src/ call.
- A .tests file tests the file beside it, or else says at its top what it's about. src/example.tests follows the example above.

While you edit, `stet run --watch` serves the page at http://127.0.0.1:8081. The links that it prints still say 8080, so change that to open one.

The page uses Stet's data table, dialogs, menus, toasts and combobox. A crew is picked with checkboxes rather than `MultiSelect`, since it's usually most of the hub. A night's line is a numbered list rather than a data table, since its order is the point and mustn't be sorted.

## Putting it online
Stet's pages are experimental.

For a hosting service, run `stet release --verify --target x86_64-linux-gnu` and then `stet deploy docker`, which adds a Dockerfile and out/backup. Ship everything in out/, and give it these settings. `stet doc DEPLOY BACKUPS` has the rest.
- HOST=0.0.0.0 serves other machines, and PORT is 8080 by default. HOSTS lists the names that people call it by, separated by commas, such as notes.example.com or a router's nas.lan or nas.fritz.box. The server refuses any other, apart from an address or a local name such as localhost.
- STET_BEHIND_PROXY=https says that a proxy in front of it handles TLS. With no proxy, as on a local network, set it to `none`. Passwords and cookies then travel unencrypted.
- DATA is the folder that it saves in, which has to be on a disk that lasts. After the first start, set DATA_THERE=1, so that it won't start empty if that disk is missing. Back it up with `out/backup --from FOLDER --to NEW_FOLDER`, and never with cp.
- ADMIN_EMAIL and ADMIN_PASSWORD add an admin. Use an address that's yours, since its mail can reset the password. If no admin can sign in, a new address adds another.
- SMTP is the mail relay's HOST:PORT, and SMTP_LOGIN is user:password@HOST if it needs a login. MAIL_FROM is the sender's address, and SITE_URL is where a mail's links lead.

## Upgrading from an earlier version

Take a backup first, since earlier versions can't read what this one saves.

**Put right any names before you upgrade.** A history entry or a closed run keeps the name that the person had at the time. Earlier versions didn't save that name, so their entries and runs keep the one that the person has when this version first starts, even if it was changed before then. It can't be mended afterward. A run's file has always kept its names.

**Cancel one of any two nights that overlap,** since they would stop the first start. Old sheets are only checked for overlaps when they next change. If two overlap, neither can be accepted or returned until its sorter changes one, and any that were accepted stay paid until they're corrected.

**If you've been paying from the weekly files,** the first run would pay those sheets again, since any that were accepted before there were pay runs count as unsent. So do this once, before you accept any more sheets or any correction:

1. Under Pay runs, choose the last night that you've already paid for, and close run 1.
2. **Don't pay run 1's file.** It only records those sheets as sent.
3. Compare that file with what you did pay. A sheet that was accepted after you'd paid its week is in it too, and won't be in a later run, so pay any that you missed by hand. The "Accepted" column of each week's report helps to find them.

Pay every later run as it is.
