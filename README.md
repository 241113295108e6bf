# What the Tower Can See

Controllers report what they can see from each desk in a mock control tower, and this web app finds the blind spots that open when desks are unstaffed.

- **Draft.** A design lead lists the desks and the airfield points, and publishes them as a numbered revision. They're warned first of each critical or required mark that would go.
- **Try a desk.** A controller sits at a desk with a phone, and taps Seated, Standing only or Hidden for each point. Under each desk, a lead sees who has tried it, and how many points each has reported. A controller sees only their own name there, and whether others have tried it.
- **Coverage.** A grid shows the worst reported view of each point from each desk, with the reports and notes behind it. It downloads as a spreadsheet.
- **Quiet night.** The lead ticks the staffed desks, and sees the lost points on a plan of the airfield, along with the pair of desks that covers the most. They can mark points as critical, which must be seen seated, and desks as required. The night then suggests the fewest desks that keep the critical points, and the fewest that lose nothing.
- **Revisions.** Each layout keeps its own reports, so one can be compared with the next.

[NOTES.md](NOTES.md) has the rules.

## Limits

- Controllers don't see who else has tried a desk, only whether anyone has.
- "Stand 1" and "Stand1" are different names, as are the Turkish "IŞIK" and "Işık". So a layout can have both.
- Where people are listed by name under a desk, Ł, Đ and Ø count as letters of their own, after Z.
- There's no limit on revisions, or on one person's calls.
- A very wide grid doesn't print whole. The download has every desk.
- A person's name can't be corrected once they've joined.
- Only the server's log tells of an invitation that couldn't be delivered.
- An invitation with no known sender still works. That's one that was saved before the app recorded senders. To end it, withdraw it under People. Sending it again or changing its role gives it a sender.

## Starting it

It's written in Stet. Its tests and `stet run --watch` need Node 22.15 or later, and a few tests need Chromium or Python.

    ADMIN_EMAIL=you@example.com ADMIN_PASSWORD=a-long-password stet run --watch

Sign in at http://127.0.0.1:8081, publish a layout under Draft, and invite controllers and leads under People. `stet run` prints each invitation in place of mailing it. The server also starts with no settings, but nobody can sign in until those two have added an admin. Admins give roles, and can demote or disable each other.

Disabling or demoting someone ends the open invitations that they couldn't send now.

    stet prove --thorough
    stet test --thorough --scripts

## What's proved

The proofs take Stet's word for its store, for who is signed in, and for which names differ only in their capitals.

They cover what the server saves and sends, and the calculations behind the screens. It's only tested that a tap sends the right call, that a screen gives those calculations the right ticks, marks and "Count seated views only" switch, and that it shows their answers.

For every change that the server can make, in src/state.stet:

- Only a lead is recorded as an invitation's sender, and only by a change that they made themselves.
- A published layout never changes. Only a lead edits the draft or publishes, and each revision takes the next number.
- No change takes the draft or a published layout over 26 desks or 99 points, gives two of its desks or points the same id, or gives two desks or two points the same name.
- Only the current revision's reports change, each by its own author, and each is about a desk and a point of that revision.
- Only a lead changes a quiet night, only in the current revision, and only with that revision's desks and points. Each tick and each mark is listed once.

From a report to the quiet night, for every input:

- A report is taken exactly when it names the current revision, and one of its desks and points. Its view is saved under that revision, desk and point, and no other report changes. That an open screen keeps naming its own revision is only tested.
- A note or a withdrawal touches only the report that it names, and a note never changes the view. That a valid one is taken is only tested.
- The grid that the server sends has the revision's desks and points, in order. Each cell counts every report for that revision, desk and point once, and no others.
- The worst of a cell's reports decides it, and a cell with none never counts as coverage.
- On the night, a desk covers a point if its worst view is seated. Standing only also covers it, unless the point is critical or only seated views count.
- A point is "Seen seated" exactly when a staffed desk covers it seated, and "Standing only" when staffed desks cover it but none does so seated. It's "Lost" exactly when an empty desk covers it and no staffed one does.
- So a point is only called in view if someone has reported it from a staffed desk in that revision, and nobody has reported it hidden from that same desk. For a critical point, nobody had to stand there either. Staffing one more desk never makes a point worse off.
- Each pair of desks is ranked once: by the most points covered, then the fewest critical points missed, then the most points seen seated, and then in the layout's order. All three counts are what staffing that pair would give.
- Setting or clearing a tick or a mark changes nothing else in the saved night, and staffing a set ticks exactly its desks. A lead's change to the current night is refused only if it would staff or mark a desk or a point that isn't there, or staff a pair of one desk. The night that's sent with a grid is the one that's saved for that revision.
- What's published is the layout that the lead's screen sent, under the number that it sent. Its night keeps the ticks and marks of just the desks and points that remain, and whether standing counts. That a valid layout is taken, and that an open dialog keeps to its own number, are only tested.
- The warnings that the server sends a lead name just the current revision's critical points and required desks whose marks publishing would drop, each once and under that revision's name. That the draft and its Publish dialog show them, and follow the draft and the marks, is only tested.

For who has tried each desk, in src/testers.stet:

- The server sends a list for each desk of the current revision. A lead's has exactly the people who have a report from that desk in that revision, each once and under their own name.
- The count beside a name is the number of points that the person has reported from that desk in that revision.
- The order of the names is only tested.

For the fewest desks, in site/src/suggestion_proofs.stet, on any grid of up to 26 desks like those that the server sends:

- Ticking just a suggestion's desks staffs every required desk, and loses none of the points that it's for. The night then has the figures that the suggestion gives, and the points that it left aside are those that are never covered.
- No smaller set that includes the required desks would do, and none of the same size ranks higher by its figures. That a full tie goes by the layout's order is only tested.
- A suggestion is left out exactly when no desk covers any of its points.
- That the search ends, and how soon, are only tested.

On the plan, in site/src/marker_placement.stet:

- Each desk and each point is given a spot. No two desks overlap there and nor do two points, the desks are inside the cab, and the points are outside it, with their middles inside the outer ring. That goes by the file's own measures of distance and of a marker's size. That the page draws them so, and that the search ends with markers that are large enough to read, are only tested.

What's kept from a controller:

- Nothing in the draft affects what a controller gets from the six queries that their screens use to read the tower. Those are listed by hand in src/privacy.stet. That no other call gives the draft away, and that the draft's own calls refuse a controller, are only tested.
- The reports behind a cell, and the notes under the grid, include only a controller's own. That a lead gets them all is only tested.
- A controller's list of who has tried a desk names nobody else. It has them if they've tried it, and says whether anyone else has. That the list doesn't give away how many others is only tested. The grid does give a minimum, since a cell with six reports was tried by six people.
- A report's view and note are opened only for its author or a lead, or to count a cell's views. The compiler checks that no other code opens one. That doesn't protect who made a report, so it's only tested that no other reply names them.

## What's checked as it runs

- Only a lead can set someone else's name. Each change is checked for that.
- Nobody accepts an invitation whose known sender is disabled or couldn't send it now. Each change is checked for that, in case the invitation wasn't ended.
- A layout has at least one desk and one point, and each name, note, bearing and distance is within its limits.
- A release won't start on saved layouts that break the limits on desks, points, ids and names. Reports and nights that another release saved aren't checked, though a desk that's listed twice in a night is read once.

## What's only tested

- Everything that the page shows, including the grid, the plan, the spreadsheet, the night's warnings, which pairs are marked as equally good, that the suggestions follow reports and marks, and that the line under each desk follows reports. The largest layout is taken through each of the tower's screens, and so are the longest words at a phone's width. The links in the bar and on the screens that show a published layout are each pressed.
- That a marker only moves if it has no room, stays nearby and is joined to its true place, and that ticks, marks and reports move nothing. src/plan.tests reads the plan back for generated layouts, and for the most crowded one, whose outlines and labels test/crowded_plan.py also measures in Chromium.
- That nothing covers a marker while a plan is shown whole. test/uncovered_plan.py asks Chromium what's on top wherever a marker could be, on each screen that has a plan, at widths from 320 to 1,920 pixels. It doesn't open dialogs or menus, or wait for a toast, which all go over the page for a while.
- That the grid's headings stay in view. test/grid_headings.py scrolls both the page and the grid in Chromium, in five sizes of window.
- That a sentence's names are drawn in order, whatever their scripts. test/name_order.py measures each character in Chromium.
- That views and points are green, amber or red as they should be. test/colors.py reads Chromium's pixels, in light and dark, for the grid, the plan, the night's legend and list of lost points, and a desk's answers. It also checks that a critical point keeps its color, and has its white disc.
- The suggestions' speed. They're worked out in a Web Worker on the reader's device, so the server does none of that work. test/fewest_desks.py times 26 desks and 99 points in Chromium against two seconds. It also tries the hardest layout that we know of, where 490,000 sets tie, and checks that the page doesn't freeze. That took about half a second on a desktop. site/src/suggestions.tests compares the search with trying every set, on up to nine desks.
- That a name is refused if it only looks the same as another, as with a second space, an invisible or control character, or the blank Braille cell. Letters of different scripts that look alike aren't noticed.
- The figures above the grid, the list of revisions, and the answers that a desk's screen is sent. src/model.tests compares the server with a plain model on generated actions.
- That an invitation's sender is recorded, and which invitations end when someone is disabled or demoted. src/people_model.tests compares the server with a plain model of that.
- That visitors and people who have left get nothing, and that a disabled person's reports still count.
- That no other reply tells a controller who reported what. In a small team, they may still guess by watching the counts.
- What happens with stale screens, simultaneous changes, lost replies, crashes and restarts.

No test looks at the icons, the other colors, or the names that appear when a pointer rests on the plan.

## Reading the code

Start with share/coverage.stet and share/staffing.stet, which the server and the page both use. In src/, state.stet has the saved data and its rules, access.stet says who may see what, and the other files export what the screens in site/src/ call. report_specs.stet and well_formed.stet define the words that the claims use. src/mock_up.tests has the two small towers that the tests share.

In site/src/, plan_geometry.stet gives each marker's true place, and marker_placement.stet moves them apart. suggestions.stet turns a grid into a question about sets of desks, desk_search.stet answers it, and fewest_desks.stet shows the answer.

The page uses Stet's look, data tables, sortable lists, zoomable pictures, dialogs, menus, toasts and icons. It leaves out the data table's cell cursor, since nobody edits the grid; tabs, since each screen has its own address; the combobox's MultiSelect, since marks work like ticks, a box for each, and a lead shouldn't have to search for each point; and tooltips, since a controller's phone has no pointer to hover.

## Putting it online
Stet's pages are experimental, and `stet doc KNOWN.pages` lists their known bugs.

For a hosting service, run `stet release --verify --target x86_64-linux-gnu` and then `stet deploy docker`, which adds a Dockerfile and out/backup. Ship everything in out/, and give it these settings. `stet doc DEPLOY BACKUPS` has the rest.
- HOST=0.0.0.0 serves other machines, and PORT is 8080 by default. HOSTS lists the names that people call it by, separated by commas, such as notes.example.com or a router's nas.lan or nas.fritz.box. The server refuses any other, apart from an address or a local name such as localhost.
- STET_BEHIND_PROXY=https says that a proxy in front of it handles TLS. With no proxy, as on a local network, set it to `none`. Passwords and cookies then travel unencrypted.
- DATA is the folder that it saves in, which has to be on a disk that lasts. After the first start, set DATA_THERE=1, so that it won't start empty if that disk is missing. Back it up with `out/backup --from FOLDER --to NEW_FOLDER`, and never with cp.
- ADMIN_EMAIL and ADMIN_PASSWORD add an admin. Use an address that's yours, since its mail can reset the password. If no admin can sign in, a new address adds another.
- SMTP is the mail relay's HOST:PORT, and SMTP_LOGIN is user:password@HOST if it needs a login. MAIL_FROM is the sender's address, and SITE_URL is where a mail's links lead.
