# Sent Home Early

A timesheet for an overnight parcel hub, which tells volunteering to leave apart from being sent home.

- **Sorters** tick the nights that they'd like to leave early, and see their place in line. Afterward they hand in their actual times, and see what those pay and why.
- **Supervisors** plan nights and crews. On a light night they say how many can go, and the app suggests who, starting with the volunteers who have waited longest, and shows the cost in guaranteed hours. They accept or return the sheets, and download each week's for payroll.

[NOTES.md](NOTES.md) has the rules, and the questions that the brief left open.

## Starting it

    ADMIN_EMAIL=you@example.com ADMIN_PASSWORD=… stet run --watch

Open http://127.0.0.1:8081, sign in, invite sorters under People, and plan their nights under Schedule. `stet run` prints each invitation's link in place of mailing it. To try a release straight away, plan a night for today that began an hour ago.

Nobody joins without an invitation. Admins give out roles, and can demote or disable each other. It needs Node 22.15 or later.

    stet prove --thorough
    stet test --thorough --scripts

## What's proved

These are proved for every mutation, and checked again as each change is saved. The proofs trust Stet's store and its sign-in.

- Only a sorter can mark themselves as a volunteer, or withdraw. A tick also goes if its sorter is taken off the crew.
- Only someone who is a volunteer at that moment is released.
- Only a supervisor releases someone, sends them home or marks them absent, never before the night begins, and never on their own shift. A release or a sending home can only be undone, and only within 10 minutes.
- A sheet is accepted for the minutes worked if its sorter was released, or says that they chose to leave and wasn't sent home. Otherwise it's for the greater of those minutes and the guarantee.
- Only its sorter enters a sheet's times, and only a supervisor other than them accepts or returns it. While it's handed in, the record of how that shift ended can't change. Once it's accepted, the sheet can't either.
- Only a supervisor plans a night or picks its crew. Once it has begun, its hours and its guarantee are fixed, and nobody comes off its crew.

These are proved of the functions in share/, which the screens use.

- The line has volunteers first, then goes by who has waited longest, and then by who ticked first. A suggestion never includes someone who would rather stay while it leaves out a volunteer. Finding each person's last turn is only tested.
- A suggestion's cost is the unworked part of the guarantee, once for each person who'd be sent home. Working longer never pays less, and being sent home never pays less than being released.

## What's only tested

- That a sorter's sheets don't overlap, and that a shift's history isn't rewritten. Both are also checked as each change is saved.
- That a sorter sees nothing of another's shifts, beyond their own place among the volunteers. Sheets and history are private rows, which the compiler only lets a query open through one function. That's proved to open a row just for its owner or a supervisor.
- Turning clock times into minutes, across midnight and a change of the clocks.
- That what should be allowed does succeed, and all that the screens and the payroll file show.
- Old screens, races, lost replies, crashes and restarts.

## Finding your way

Start with src/state.stet, which has the saved data, src/rules.stet and src/access.stet. share/pay.stet and share/line.stet work out pay and turns. The other files in src/ export what the screens in site/src/ call, and each .tests file tests the file beside it.

The page uses Stet's data table, dialogs, menus, toasts and combobox. A crew is picked with checkboxes rather than `MultiSelect`, since it's usually most of the hub. A night's line is a numbered list rather than a data table, since its order is the point and mustn't be sorted.

## Putting it online
Stet's pages are experimental.

For a hosting service, run `stet release --verify --target x86_64-linux-gnu` and then `stet deploy docker`, which adds a Dockerfile and out/backup. Ship everything in out/, and give it these settings. `stet doc DEPLOY BACKUPS` has the rest.
- HOST=0.0.0.0 serves other machines, and PORT is 8080 by default. HOSTS lists the names that people call it by, separated by commas, such as notes.example.com or a router's nas.lan or nas.fritz.box. The server refuses any other, apart from an address or a local name such as localhost.
- STET_BEHIND_PROXY=https says that a proxy in front of it handles TLS. With no proxy, as on a local network, set it to `none`. Passwords and cookies then travel unencrypted.
- DATA is the folder that it saves in, which has to be on a disk that lasts. After the first start, set DATA_THERE=1, so that it won't start empty if that disk is missing. Back it up with `out/backup --from FOLDER --to NEW_FOLDER`, and never with cp.
- ADMIN_EMAIL and ADMIN_PASSWORD add an admin. Use an address that's yours, since its mail can reset the password. If no admin can sign in, a new address adds another.
- SMTP is the mail relay's HOST:PORT, and SMTP_LOGIN is user:password@HOST if it needs a login. MAIL_FROM is the sender's address, and SITE_URL is where a mail's links lead.
