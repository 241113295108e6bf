# Notes

## Rules that always hold

Who may see and do what:

- A visitor sees nothing of the tower. People get in only by invitation, and never by one whose known sender is disabled or could no longer send it.
- A controller sees every published layout, its coverage grid and its quiet night, and reports what they can see. They see how many people reported each view, as those counts change, but are never sent who those were or what they noted.
- A design lead can do all that, and also drafts and publishes layouts, ticks and marks the night, reads everyone's reports, and invites or disables controllers. Nobody else sees the draft.
- An admin is a design lead who also gives out roles.
- Nobody can make, change or withdraw a report for someone else. So a lead can't strike one out, even if its author has left.

Revisions:

- A published layout never changes and is never removed. A change is a new revision, with the next number. Once a revision is replaced, its reports, ticks and marks never change either.
- A layout has 1 to 26 desks and 1 to 99 points, each with an id of its own. No two desks share a name, whatever its capitals, and nor do two points. The same goes for the draft, which may also be empty.
- A report belongs to one revision, and is about a desk and a point of that revision. None carries over, even for a desk that didn't move, and a screen left open on an older layout can't add to the new one.
- Only a desk of that revision can be ticked or required for its quiet night, and only a point of it can be critical. The night lists each tick and each mark once.
- Publishing drops no critical or required mark that the lead's screen, once up to date, hasn't named, and it names none that stays.

Coverage:

- The worst reported view decides each desk and point, however many people saw better. An untested view never counts as coverage.
- On the night, only a seated view covers a critical point. Standing covers any other, unless a lead has chosen "Count seated views only". The night's figures, lists, pairs, suggestions, plan and lines of sight all follow that.
- A point is lost when some desk covers it, but no staffed desk does. A point that no desk covers is shown too, apart from the lost ones.
- A lost point or a hidden view never looks like one that's seen, nor a standing view like a seated one. Seated is green, standing only is amber, and lost or hidden is red.
- No pair of desks covers more points than the pair that's shown as the best.
- Staffing a suggestion gives just what it says, and no smaller set that includes the required desks would do.
- Working out the suggestions never holds up anyone's report.
- Someone is listed under a desk only if they have a report from it in the current revision, and only once. The count beside their name is exactly the number of points that they've reported from it.

The plan of the airfield:

- No marker hides another, on any screen and in any layout that the limits allow. While a plan is shown whole, nothing else covers one, at any width from 320 pixels, so the zoom buttons are below the picture.
- Desks stay inside the cab. Points stay outside it, and within the plan.
- Where a marker goes depends on the layout alone, so ticks, marks and reports move nothing.

## Other rules

Invitations:

- An open invitation is one that hasn't been accepted, even if its link has expired or its invitee is disabled. Its sender is whoever last sent it or changed it to another role, and People shows their name beside "Invited".
- Disabling someone ends all of their open invitations, in the same change. Demoting them ends those that they couldn't send now: all of them for a controller, and those for leads and admins for a lead.
- An ended invitation is like a withdrawn one. It leaves People, neither its link nor a password reset lets anyone in, and the address can be invited afresh. Enabling or promoting its sender doesn't bring it back.

The draft:

- The leads share one draft. They may publish the same desks and points again, as after changing the mock-up itself.
- A desk or a point can't be given a name that's all invisible, or that differs from another's only in invisible characters or in how many spaces come between or around its words. Control characters and blanks, such as the blank Braille cell, count as invisible, and a blank can't stand in for a space either. Only a name that's being given is judged, and it's saved as it was typed.
- A new revision keeps the ticks and marks of the desks and points that remain, and whether standing counts. One that's removed and added again is new, and starts unmarked.
- The draft's list of changes and the Publish dialog each say "Threshold will no longer be critical" or "Ground will no longer be required", once for each mark that would go. They use the current revision's names and order, with the points first. They follow the draft and the marks without a reload, and never stop a lead from publishing.
- A Publish dialog is for one revision. Once another lead has published that, it says so, warns of nothing and publishes nothing.

Reports:

- Each person has one report for a desk and a point, which they may correct or withdraw until the revision is replaced. A slip of the thumb mustn't condemn a view.
- A report can have a note of up to 200 characters, which stays when its view is corrected, and goes when it's withdrawn.
- The reports of someone who has been disabled still count, and still list them under a desk.
- A desk's screen shows only the person's own answers, so that others' don't sway them.
- A desk's screen stays on its revision when a new one is published, and says that it's closed. The other screens move on to the new revision, unless an older one was asked for.

The line under each desk on "Try a desk":

- A lead sees everyone who has reported from that desk, whatever the view, as in "Tried by Bo (3), Ann (2) and Lee (1)". The most points come first, and ties go by name, ignoring capitals. An accented letter, such as É or Ö, comes just after its plain one. Two people with the same name are listed apart.
- To a controller, anyone else is "others", however many they are, as in "Tried by Ann (2) and others" or "Tried by others". The screen then says that only leads see other people's names.
- A desk with no reports says "Nobody has tried this desk yet", to everyone.
- The line follows reports and new revisions without a reload. Long names and a large team wrap inside the desk's card.

The quiet night:

- Each revision has one night, which the leads share and everyone sees. A tick or a mark needs no new revision, and two leads' changes don't undo each other. Clearing one that isn't there changes nothing, and a desk that's named twice is ticked once.
- The marks and the switch apply to the night alone, so the grid's figures and the list of revisions always count standing views.
- Above the figures, a warning names each critical point that's lost or never covered. If there are critical points and none is out of view, it says that all are seen seated.
- A critical point stands out by more than color. It's labeled in the night's lists, and is a diamond on a white disc on the plan and in its legend.
- Requiring a desk doesn't tick it, and doesn't limit the ticks or the pairs. The night warns while a required desk is unticked.
- The lists for marking come after the night's findings and its plan.

Pairs and suggestions:

- "Keeps the critical points" is the smallest set of desks that includes every required desk and covers every critical point. "Loses nothing" is the same for all points. Ticks affect neither.
- Pairs, and sets of the same size, are ranked by the points that they cover, then by the critical ones, then by those seen seated, and then by the layout's order, comparing their first desks first. Pairs that differ only in that order are shown as equally good, but only the best set is suggested.
- A pair or a suggestion says how many critical points it misses, if any. That includes those that no desk covers.
- A suggestion leaves aside the points that no desk covers, and says how many, if any. One with no points left isn't shown, even if a desk is required.
- If both suggestions have the same desks, they're shown once, under both names, with how many points were left aside and how many of those are critical.
- "Staff only these" ticks exactly a pair's or a suggestion's desks, in one change, and says "Staffed" when they're the ones ticked. A pair takes two different desks.
- The suggestions follow reports and marks, and a replaced revision shows its own. While they're being worked out again, the last ones are dimmed and can't be staffed.

How things are drawn:

- Wherever a sentence lists names, they run from left to right in the list's order, with any count just to the right of its own name. Each name reads in its own direction, which is that of its first letter.
- Whenever the grid's rows are in view, each column's letter and name are above it, clear of the app's bar, and the points' names stay at the left. On a screen, a grid that's taller than the window scrolls in a box of its own. On paper it has every row.
- A marker on the plan stays at its true place if it has room. Of two that would overlap, the earlier in the layout stays.
- One that hasn't room is moved nearby: a point by up to about a fifth of the plan's width, and a desk by half that. If some desk can't be placed like that, all the desks shrink until each can. So do the points.
- A thin white line joins a moved marker to a dot at its true place, and runs under any marker that's in the way. Lines of sight run from marker to marker.
