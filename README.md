# What the Tower Can See

This web app finds a control tower's blind spots before the tower is built. A design lead lists the desks in a full-size mock-up and the airfield points that must be watched. Controllers sit at each desk with a phone, and report whether they see each point seated, only standing, or not at all. The lead then ticks the desks that are staffed on a quiet night, and sees which points are lost and which pair of desks covers the most.

## Trying it

The app is written in Stet, and needs Node 22.15 or later. Start an empty server from this folder:

    ADMIN_EMAIL=lee@example.com ADMIN_PASSWORD=a-long-password stet run

1. Open http://127.0.0.1:8080, and sign in with that address and password. You're an admin, which is a design lead who also gives out roles.
2. Choose **Draft the first layout**. Use **Add desk** for Air at bearing 0, Ground at 90 and Delivery at 180. Use **Add point** for Threshold at bearing 20 and 2000 meters, and for Apron at 160 and 300 meters.
3. Choose **Publish…** and then **Publish**. The layout is now revision 1, and its grid is untested.
4. Under **People**, choose **Invite someone**, and invite Ann at ann@example.com as a controller. No mail is set up, so the server prints her link in your terminal.
5. Open that link in a private window. Set a password, choose **Sign in with it**, and sign in as Ann.
6. As Ann, go to **Try a desk**, and give these answers at each desk in turn.

   | Desk | Threshold | Apron |
   |-|-|-|
   | Air | Seated | Hidden |
   | Ground | Standing only | Hidden |
   | Delivery | Hidden | Seated |

7. Back in your own window, go to **Quiet night**, and tick Air and Ground. Apron turns red on the plan, and is listed under "Lost with this staffing" as "Seen seated from Delivery."
8. The pair that covers the most is Air and Delivery, which "Covers 2 of 2, with 2 seated". Choose **Staff only these** beside it, and the night says "Every point stays in view."

The server keeps all of that in the folder data/, so stop it and delete that to start afresh. Nobody can sign in to an empty server until those two settings have added an admin. Any admin can demote or disable any other.

**Coverage** shows the worst reported view of each point from each desk, with the reports and notes behind it, and downloads as a spreadsheet. On the night, a lead can mark points as critical, which must be seen seated, and desks as required, and the app suggests the fewest desks that will do. When the mock-up changes, the lead publishes a new revision, which starts with no reports, and **Revisions** compares it with the others. [NOTES.md](NOTES.md) has the rules.

## Limits

- Controllers don't see who else has tried a desk, only whether anyone has.
- "Stand 1" and "Stand1" are different names, as are the Turkish "IŞIK" and "Işık". So a layout can have both.
- Where people are listed by name under a desk, Ł, Đ and Ø count as letters of their own, after Z.
- There's no limit on revisions, or on one person's calls.
- A very wide grid doesn't print whole. The download has every desk.
- A person's name can't be corrected once they've joined.
- Only the server's log tells of an invitation that couldn't be delivered.
- An invitation with no known sender still works. That's one that was saved before the app recorded senders. To end it, withdraw it under People. Sending it again or changing its role gives it a sender.

## What's proved, and what's only tested

These two commands check everything. A few of the tests need Chromium or Python.

    stet prove --thorough
    stet test --thorough --scripts

The proofs cover what the server saves and sends, and the calculations behind the screens. They take Stet's word for its store, for who is signed in, and for which names differ only in their capitals. These things are proved for every input:

- Only a lead edits the draft, publishes, changes the current night or is recorded as an invitation's sender. No change alters a published layout, or a replaced revision's reports or night.
- No change gives a layout over 26 desks or 99 points, a repeated id, or two desks or two points with the same name. A night that's saved lists only its revision's desks and points, each once in a list.
- A report is taken exactly when it names the current revision and one of its desks and points. Only its author changes or withdraws it, and doing so touches no other report.
- Each cell of the grid counts just that revision's reports for its desk and point. The worst of them decides it, and a cell with none never counts as coverage.
- A point is only called in view on the night if someone has reported it from a staffed desk, and nobody has reported it hidden from there. For a critical point, nobody had to stand there either. It's called lost exactly when an empty desk covers it and no staffed one does.
- Every pair of desks is ranked by the figures that staffing it would give, and none covers more than the first. A suggestion gives the figures that it says, and no smaller set with the required desks would do.
- Setting or clearing a tick or a mark changes nothing else in the night. Publishing keeps those of the desks and points that remain, and the server's warnings name just the marks that go.
- The server's list of who has tried a desk has the right people and counts, and a controller's names nobody else.
- A controller is sent only their own reports behind a cell and in the notes. The draft makes no difference to the six queries that are listed in src/privacy.stet.
- The places that are worked out for the plan's markers keep desks apart inside the cab, and points apart outside it, by that code's own measures.

Some rules aren't proved, but are checked on every change. Only a lead sets someone else's name, nobody accepts an invitation that its known sender couldn't send now, a published layout has a desk and a point, and each name, note, bearing and distance is within its limits. A release also checks the saved layouts before it starts, but not the reports or nights that another release saved.

Everything else is at most tested, including these things:

- Scenes test that a tap sends the right call for its own revision, that a screen gives the calculations the right ticks and marks, and all that it then shows. Scripts measure the colors, the markers, the grid's headings and the order of names in Chromium. No test looks at the icons or at another browser.
- Tests show that visitors and disabled people get nothing, and that no other reply gives away the draft or who reported what. In a small team, a controller may still guess by watching the counts.
- Plain models are compared with the grid's figures, the list of revisions, and the invitations that end when their sender is disabled or demoted.
- Tests show that a valid layout, note or withdrawal is taken, and that a name is refused if it only looks like another. Letters of different scripts that look alike aren't noticed.
- The searches for suggestions and for markers' places are only tested to end, and the suggestions to come within two seconds on the largest layout.
- Scenes try stale screens, simultaneous changes, lost replies, crashes and restarts.

## Reading the code

Start with share/coverage.stet and share/staffing.stet, which the server and the page both use.

The server is in src/. There, state.stet has the saved data, state_rules.stet has the rules for every change to it, access.stet says who may see what, and naming.stet has the rule on the names of desks and points. The files that routes.stet lists export what the screens call. The words that the claims use are defined in report_specs.stet and well_formed.stet.

The page is in site/src/, and app.stet lists its screens. For the plan of the airfield, plan_geometry.stet gives each marker's true place, and marker_placement.stet moves them apart. For the fewest desks, suggestions.stet turns a grid into a question about sets of desks, desk_search.stet answers it in a Web Worker, and fewest_desks.stet shows the answer.

Most tests are scenes in src/, which run the real page against the real server. They share the helpers and the three towers in src/testing/, and src/readme.tests follows the example above. The scripts in test/ drive the built server.

The page uses Stet's look, data tables, sortable lists, zoomable pictures, dialogs, menus, toasts and icons. It leaves out the data table's cell cursor, since nobody edits the grid; tabs, since each screen has its own address; the combobox's MultiSelect, since marks work like ticks, a box for each, and a lead shouldn't have to search for each point; and tooltips, since a controller's phone has no pointer to hover.

## Putting it online

Stet's pages are experimental, and `stet doc KNOWN.pages` lists their known bugs.

For a hosting service, run `stet release --verify --target x86_64-linux-gnu` and then `stet deploy docker`, which adds a Dockerfile and out/backup. Ship everything in out/, and give it these settings. `stet doc DEPLOY BACKUPS` has the rest.
- HOST=0.0.0.0 serves other machines, and PORT is 8080 by default. HOSTS lists the names that people call it by, separated by commas, such as notes.example.com or a router's nas.lan or nas.fritz.box. The server refuses any other, apart from an address or a local name such as localhost.
- STET_BEHIND_PROXY=https says that a proxy in front of it handles TLS. With no proxy, as on a local network, set it to `none`. Passwords and cookies then travel unencrypted.
- DATA is the folder that it saves in, which has to be on a disk that lasts. After the first start, set DATA_THERE=1, so that it won't start empty if that disk is missing. Back it up with `out/backup --from FOLDER --to NEW_FOLDER`, and never with cp.
- ADMIN_EMAIL and ADMIN_PASSWORD add an admin. Use an address that's yours, since its mail can reset the password. If no admin can sign in, a new address adds another.
- SMTP is the mail relay's HOST:PORT, and SMTP_LOGIN is user:password@HOST if it needs a login. MAIL_FROM is the sender's address, and SITE_URL is where a mail's links lead.
