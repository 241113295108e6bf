# What the Tower Can See

Controllers report what they can see from each desk in a mock control tower, and this web app finds the blind spots that open when desks are unstaffed.

- **Draft.** A design lead lists the desks and the airfield points, and publishes them as a numbered revision.
- **Try a desk.** A controller sits at a desk with a phone, and taps Seated, Standing only or Hidden for each point.
- **Coverage.** A grid shows the worst reported view of each point from each desk, with the reports and notes behind it. It downloads as a spreadsheet.
- **Quiet night.** The lead ticks the staffed desks, and sees the lost points on a plan of the airfield, along with the pair of desks that covers the most.
- **Revisions.** Each layout keeps its own reports, so one can be compared with the next.

[NOTES.md](NOTES.md) has the rules, and the questions that the brief leaves open.

## Starting it

It's written in Stet. Its tests and `stet run --watch` need Node 22.15 or later, and a few tests need Chromium or Python.

    ADMIN_EMAIL=you@example.com ADMIN_PASSWORD=a-long-password stet run --watch

Sign in at http://127.0.0.1:8081, publish a layout under Draft, and invite controllers and leads under People. `stet run` prints each invitation in place of mailing it. The server also starts with no settings, but nobody can sign in until those two have added an admin. Admins give roles, and can demote or disable each other.

    stet prove --thorough
    stet test --thorough --scripts

## What's proved

For every change that the server can make, in src/state.stet:

- A published layout never changes. Only a lead edits the draft or publishes, and each revision takes the next number.
- Only the current revision's reports change, each by its own author, and each is about a desk and a point of that revision.
- Only a lead changes a quiet night, only in the current revision, and only with that revision's desks.

For every input to the functions that decide:

- A report passes the server's check exactly when it names the current revision, and one of its desks and points. That an open screen keeps naming its own revision, and that the report is saved under the one that it names, are only tested.
- The worst of a cell's reports decides it, and a cell with none never counts as coverage. Gathering each cell's reports is only tested.
- A point is lost exactly when an empty desk covers it and no staffed one does. It's only called in view if it has been seen from a staffed desk from which nobody found it hidden.
- Each pair's count of covered points is right, and no pair covers more than the one that's ranked first. How ties are settled is only tested.
- The function that opens a report gives it only to its author or a lead. The compiler checks that the only other code that can look inside one is the function that counts a cell's views.

## What's only tested

Everything that the page shows, including the grid, the figures, the plan and the spreadsheet. Also that visitors and people who have left get nothing, that no reply tells a controller what's in the draft or who reported what, and what happens with stale screens, simultaneous changes, lost replies, crashes and restarts. In a small team, a controller may still guess who reported a view by watching the counts.

## Reading the code

Start with share/coverage.stet and share/staffing.stet, which the server and the page both use. In src/, state.stet has the saved data and its rules, access.stet says who may see what, and the other files export what the screens in site/src/ call. src/mock_up.tests has the small tower that the tests share.

The page uses Stet's look, data tables, sortable lists, zoomable pictures, dialogs, menus, toasts and icons. It leaves out the data table's cell cursor, since nobody edits the grid; tabs, since each screen has its own address; and tooltips, since a controller's phone has no pointer to hover.

## Putting it online
Stet's pages are experimental, and `stet doc KNOWN.pages` lists their known bugs.

For a hosting service, run `stet release --verify --target x86_64-linux-gnu` and then `stet deploy docker`, which adds a Dockerfile and out/backup. Ship everything in out/, and give it these settings. `stet doc DEPLOY BACKUPS` has the rest.
- HOST=0.0.0.0 serves other machines, and PORT is 8080 by default. HOSTS lists the names that people call it by, separated by commas, such as notes.example.com or a router's nas.lan or nas.fritz.box. The server refuses any other, apart from an address or a local name such as localhost.
- STET_BEHIND_PROXY=https says that a proxy in front of it handles TLS. With no proxy, as on a local network, set it to `none`. Passwords and cookies then travel unencrypted.
- DATA is the folder that it saves in, which has to be on a disk that lasts. After the first start, set DATA_THERE=1, so that it won't start empty if that disk is missing. Back it up with `out/backup --from FOLDER --to NEW_FOLDER`, and never with cp.
- ADMIN_EMAIL and ADMIN_PASSWORD add an admin. Use an address that's yours, since its mail can reset the password. If no admin can sign in, a new address adds another.
- SMTP is the mail relay's HOST:PORT, and SMTP_LOGIN is user:password@HOST if it needs a login. MAIL_FROM is the sender's address, and SITE_URL is where a mail's links lead.
