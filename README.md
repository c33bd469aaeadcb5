# Sent Home Early

A timesheet for an overnight parcel hub, which tells volunteering to leave apart from being sent home.

- **Sorters** tick the nights that they'd like to leave early, and see their place in line. Afterward they hand in their actual times, and see what those pay and why, and which pay run sent it. If an accepted sheet is wrong, they hand in a correction.
- **Supervisors** plan nights and crews. On a light night they say how many can go, and the app suggests who, starting with the volunteers who have waited longest, and shows the cost in guaranteed hours. They accept or return the sheets, decide on corrections, and close pay runs, whose files go to payroll. The weekly download under Hours is only a report, so don't pay from it.

[NOTES.md](NOTES.md) has the rules.

## Starting it

    ADMIN_EMAIL=you@example.com ADMIN_PASSWORD=… stet run --watch

Open http://127.0.0.1:8081, sign in, invite sorters under People, and plan their nights under Schedule. `stet run` prints each invitation's link in place of mailing it. To try a release straight away, plan a night for today that began an hour ago.

Nobody joins without an invitation. Admins give out roles, and can demote or disable each other. The first is called "Admin" until they change that on their account's page, and other people are renamed under People. It needs Node 22.15 or later.

    stet prove --thorough
    stet test --thorough --scripts

### If you've been paying from the weekly files

Sheets that were accepted before there were pay runs count as unsent, so the first run would pay them again. Do this once, before you accept any more sheets or any correction:

1. Under Pay runs, choose the last night that you've already paid for, and close run 1.
2. **Don't pay run 1's file.** It only records those sheets as sent.
3. Compare that file with what you did pay. A sheet that was accepted after you'd paid its week is in it too, and won't be in a later run, so pay any that you missed by hand. The "Accepted" column of each week's report helps to find them.

Pay every later run as it is. The earlier release can't read what this one saves, so take a backup before you upgrade.

### The order of names

A tie in the line goes alphabetically, ignoring capitals, accents and spaces at either end of a name, and so do the lists that go by name. No one language's rules are used, so Å sorts as A, Ø as O and ß as ss. Numbers in a name go by their value.

Names in other alphabets come after those in the Latin one, and aren't transliterated. Greek comes first, then Cyrillic, then the rest, each in Unicode's order of characters. That's alphabetical for Greek and Russian, whose capitals and accents are ignored too. But Icelandic Þ comes after Z, and Chinese names don't go by their sound. A table that's sorted by its column of names uses the browser's own order for the page's language, which may differ for those. A run's file goes by night and then address, with capitals first.

### Names in records from earlier versions

A history entry or a closed run keeps the name that the person had at the time. Earlier versions didn't save that name, so their entries and runs keep the one that the person has when this version first starts, even if it was changed before then. It can't be mended afterward, so put right any name before you upgrade. A run's file has always kept its names. Take a backup first, since earlier versions can't read what this one saves.

## What's proved

The proofs are about the server, the sums for pay and turns that it shares with the page, and the page's asking before an absence. They trust Stet's store, its sign-in and the server's clock. Three things that all of them rest on are only tested:

- that a valid request succeeds, since each proof says what happens if it does
- that a screen sends what its user chose, and shows what the server answered
- that each person has the role that they were given

### Every change

These are proved for every way of changing the data, including any that's added later, and checked again as each change is saved.

- A sorter never changes a name. A supervisor who isn't an admin changes only a sorter's or their own, even by inviting someone again. Withdrawing an invitation can remove a name, but only with its account, which is checked on every call.
- The names that are kept for earlier versions' records never change once this version has started. That everyone's is kept is only tested.
- Only a sorter can mark themselves as a volunteer, or withdraw, and only until they've left or the night is over. Someone else can clear a tick only by taking its sorter off the crew, or by undoing their sending home.
- Only someone who is a volunteer at that moment is released. Undoing a sending home always clears the tick, so nobody is released on one that they made before they were sent home. A tick like that in data from an earlier version is refused too, which is only tested.
- Only a supervisor releases someone, sends them home or marks them absent, never before the night begins, and never on their own shift. Nobody is released or sent home once it's over. A release or a sending home stands, unless it's undone within 10 minutes.
- A tick, a release or a sending home has the time at which it was made, so nobody can backdate one to move up the line or to stretch those 10 minutes.
- An accepted sheet pays the minutes worked if its sorter was released, or says that they chose to leave and wasn't sent home. Otherwise it pays the greater of those minutes and the guarantee. Someone who is marked absent has no sheet, and so no pay.
- A correction is paid in the same way, unless it says that they didn't work, which pays nothing. A first sheet can't say that, and nor can someone who was sent home.
- Nothing is paid without a sheet, and it isn't proved that everyone who is owed can hand one in. Someone who is disabled can't, and someone whose invitation was withdrawn has to be invited again and added to that night.
- Someone is only recorded as having had their invitation withdrawn if they have no account, and that record is never removed.
- Only its sorter enters a sheet's times or hands it in, and it can't finish in the future. Only a supervisor other than them accepts or returns it, and only while it's handed in, so a returned sheet waits for its sorter. While there's a sheet, the record of how that shift ended can't change.
- An accepted sheet changes only to the times of the correction that's waiting for it, when a supervisor other than its sorter accepts that. Only its sorter hands in a correction, changes it or takes it back, and it has a note and doesn't finish in the future. Only another supervisor declines one, asks for one or drops a request.
- When a pay run closes, all the runs together hold exactly the accepted minutes, both worked and added, of each shift up to its last night. They hold none for a shift with no accepted sheet, and it adds none for a later night. That's proved of what's saved. The file that goes to payroll is only tested.
- Only a supervisor closes a run. It gets the next number, and records who closed it, their name at the time, and when. After that it never changes and is never removed, down to each shift's minutes, name and address.
- Only a supervisor plans a night or picks its crew. From 4 hours before it starts, its hours and its guarantee never change, and it can't be canceled. Nor can a change bring its start that near. In those 4 hours, only someone who is disabled, promoted or no longer has an account comes off its crew, and once it has begun, nobody does. That a night is saved with the hours, guarantee and crew that were chosen is only tested.
- An entry in a shift's history is never changed or removed. That each change adds the right entry is only tested. Once it has 100 entries, its sorter can't tick again, change a waiting sheet or correction, or hand in a correction unless they're asked.
- No two nights overlap. Nor do the times on a sorter's sheets or waiting corrections for different nights. A night lasts up to 14 hours, and at least its guarantee. A sheet or a correction starts during its night or up to 4 hours before, and lasts up to 16 hours.

That last rule is proved of a hub that began empty. If an earlier version saved the data, its nights are checked at the first start, but its sheets only when they next change. Two old nights that overlap stop that start, so cancel one beforehand. Of two old sheets that overlap, neither can be accepted or returned until its sorter corrects one, and any that were accepted stay paid until they're corrected.

### What a call does

- If the server says that a tick or a withdrawal was saved, it was.
- Letting a group go records each of them as the supervisor chose, so nobody who is sent home is recorded as released. It changes nobody else's shift. The group doesn't have to follow the line, so someone can be sent home while a volunteer stays.
- Renaming someone changes their name, and nothing else in the hub's records or in any account. So everyone's shifts, sheets, payments, crews, ticks and last turns stay as they were. That the name is the one that was typed, that an old form is refused, and that no mail is sent are only tested.
- A run is saved with the number, the last night and the total that its supervisor was shown. That it's refused if it has no rows, or if its rows have changed since, is only tested.

### What people are shown

- **The line** that a supervisor gets, until the night ends, has everyone on the crew once, apart from those who have been let go, are marked absent, have a sheet or have had their invitation withdrawn. Volunteers come first, starting with whoever's latest release is oldest, and then by who ticked first. The rest go by when they were last sent home. Someone who has never had such a turn goes ahead of those who have. Breaking any other tie by name, and the place that a sorter is told, are only tested.
- **A suggestion** is the front of that line. It never includes someone who would rather stay while it leaves out a volunteer.
- **Its cost** is the unworked part of the guarantee for each person who'd be sent home, if they started on time and left now. "Paid hours saved" is the rest of the night for each who goes, less that cost, and it's never negative. A night's "Guarantee cost", for those who have already gone, is only tested.
- **Working longer** never pays less, and being sent home never pays less than being released.
- **A sheet or a correction is accepted** for the pay that the supervisor was shown. That any other change to it stops an old screen's decision is only tested.
- **Once a return is in a shift's history,** any sheet that's waiting for that shift is flagged for the supervisor. That the flag gives the latest reason, and keeps the sheet out of those that are accepted together, is only tested.
- **Sheets never chases** a shift for its first sheet once its sorter's invitation has been withdrawn. That such a shift has no sheet, that Hours, Pay runs and its night leave it out too, and that earlier versions' withdrawals are found, are only tested.
- **"Mark absent"** is only sent by a screen once a question has been answered yes. What the question says, and that My shifts then lists the absence for four weeks, are only tested.
- **A shift's history and the list of closed runs** say just the same, whatever anyone's name is changed to. That an entry has the name that its person had at the time is only tested.
- **A week's totals,** for a sorter, for the hub and in each sorter's row, add up each accepted sheet of that week once, at the pay that it was last accepted for, and nothing else. A night that wasn't worked is left out. The counts of shifts that are accepted, unsettled or not yet due are only tested.
- **The week's report** has one row for each of those sheets, with its date, its sorter's address and its minutes. Its other columns, such as when the sheet was accepted, looking up the addresses and writing the rows as CSV are only tested.

### Privacy

- A shift, a sheet, a correction, a payment or a history can only be read through the functions that src/main.stet lists, which the compiler enforces. Those give the record only to its sorter or a supervisor. Whether someone has a sheet or a correction, whether it's waiting or asked for, which runs had their shift, and a run's total aren't guarded in that way.
- Nothing in another sorter's shift, sheet, correction or payments makes any difference to a sorter's own sheet or its preview, or to how those are refused. That the same goes for another's history is only tested.
- For the other routes, it's only tested that a sorter learns nothing of another's shifts beyond their own place among the volunteers.

## What's checked as it runs

A change that broke one of these would be refused, but it isn't proved that none tries to.

- Every shift has its night, and every sheet has its shift and belongs to that sorter. The totals find sheets by their shifts, so they rest on this, as do the runs.
- Every correction and payment has its sheet, and belongs to that sorter.
- A run's total is the sum of what it sent.
- A night's time zone is within 26 hours of UTC. The proof about overlaps rests on this.

## What's only tested

- That what should be allowed does succeed. src/routes.tests runs three nights of random calls against a plain model, and compares each refusal, line, place, total, report and pay run.
- Turning clock times into the right moments, across midnight and a change of the clocks. Pay is proved from those moments.
- Which night is tonight, and which shifts are listed as coming or as owing a sheet.
- What Turns shows.
- That a preview agrees with handing in.
- What Pay runs shows: its default last night, each sorter's total and the warnings.
- A run's file: that it has what the run saved, in order, with the right kind, name and address. The same goes for what a sorter is told was sent.
- Which corrections and requests Sheets and My shifts list, and the difference in pay that's shown.
- That the lists go by name alphabetically.
- That the screens, the report and the next run use a new name.
- Invitations, roles, and who can be put on a crew.
- Which shifts are listed before someone is disabled or their invitation is withdrawn, and marked afterward.
- That "Plan nights" keeps what its user chose while others change the schedule, and its warning that a night would be fixed at once.
- The screens, old screens, races, lost replies, crashes and restarts.

The access test prints three kinds of "Not tested" note. Its set-up has to accept a sheet before anyone can correct one, so it can't replay that call as everyone. Shifts have no ids for a disabled person to try. And a list of absences has only dates, so it can't tell whose they are. src/access.tests has scenes for all three.

## Finding your way

Start with src/state.stet, which has the saved data, src/rules.stet, src/overlaps.stet and src/access.stet. share/pay.stet and share/line.stet work out pay and turns, and src/runs.stet what's still to be sent. src/settled.stet, src/privacy.stet and src/name_proofs.stet are only for proofs. src/upgrade.stet fills in what earlier versions didn't save, and is tested on the data in test/earlier_release/. The other files in src/ export what the screens in site/src/ call, and each .tests file tests the file beside it.

The page uses Stet's data table, dialogs, menus, toasts and combobox. A crew is picked with checkboxes rather than `MultiSelect`, since it's usually most of the hub. A night's line is a numbered list rather than a data table, since its order is the point and mustn't be sorted.

## Putting it online
Stet's pages are experimental.

For a hosting service, run `stet release --verify --target x86_64-linux-gnu` and then `stet deploy docker`, which adds a Dockerfile and out/backup. Ship everything in out/, and give it these settings. `stet doc DEPLOY BACKUPS` has the rest.
- HOST=0.0.0.0 serves other machines, and PORT is 8080 by default. HOSTS lists the names that people call it by, separated by commas, such as notes.example.com or a router's nas.lan or nas.fritz.box. The server refuses any other, apart from an address or a local name such as localhost.
- STET_BEHIND_PROXY=https says that a proxy in front of it handles TLS. With no proxy, as on a local network, set it to `none`. Passwords and cookies then travel unencrypted.
- DATA is the folder that it saves in, which has to be on a disk that lasts. After the first start, set DATA_THERE=1, so that it won't start empty if that disk is missing. Back it up with `out/backup --from FOLDER --to NEW_FOLDER`, and never with cp.
- ADMIN_EMAIL and ADMIN_PASSWORD add an admin. Use an address that's yours, since its mail can reset the password. If no admin can sign in, a new address adds another.
- SMTP is the mail relay's HOST:PORT, and SMTP_LOGIN is user:password@HOST if it needs a login. MAIL_FROM is the sender's address, and SITE_URL is where a mail's links lead.
