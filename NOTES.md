# Notes

## Open questions

There are none.

## Rules that always hold

Who may see and do what:

- A visitor sees nothing of the tower. People get in only by invitation.
- Nobody gets in by an invitation whose known sender is disabled, or could no longer send it.
- A controller sees every published layout, its coverage grid and its quiet night, and reports what they can see.
- A design lead also drafts and publishes layouts, ticks the night's desks, marks points critical and desks required, reads everyone's reports, and invites or disables controllers. Nobody else sees the draft.
- An admin is a design lead who also gives out roles.
- A controller sees how many people reported each view, as those counts change, but is never sent who they were or what they noted.

Revisions and reports:

- A published layout never changes and is never removed. A change is a new revision, with the next number.
- A layout has 1 to 26 desks and 1 to 99 points, each with an id of its own. No two desks share a name, whatever its capitals, and nor do two points. The same goes for the draft, which may also be empty.
- A report belongs to one revision, and is about a desk and a point of that revision.
- No report carries over to a new revision, even for a desk that didn't move.
- A screen left open on an older layout can't add to the new one.
- Once a revision is replaced, its reports and its quiet night stay as they were, marks included.
- Nobody can make, change or withdraw a report for someone else. So a lead can't strike one out, even if its author has left.
- Only a desk of that revision can be ticked or required for its quiet night, and only a point of it can be critical. The night lists each tick and each mark once.
- Publishing drops no critical or required mark that the lead's screen, once up to date, hasn't named, and it names none that stays.

Coverage:

- The worst reported view decides each desk and point, however many people saw better.
- An untested view never counts as coverage.
- A lost point or a hidden view never looks like one that's seen. Seated is green, standing only is amber, and lost or hidden is red.
- A point is lost on a quiet night when some desk covers it, but no staffed desk does. A point that no desk covers is shown too, apart from the lost ones.
- No pair of desks covers more points than the pair that's shown as the best.
- A critical point is never shown as in view on the night, unless a staffed desk's worst reported view of it is seated.
- Staffing a suggestion gives just what it says, and no smaller set that includes the required desks would do.
- Working out the suggestions never holds up anyone's report.

Who has tried a desk:

- Nobody is listed for a desk unless they have a report from it in the current revision, and nobody is listed twice for one desk.
- The count beside a name is exactly the number of points that the person has reported from that desk.

The plan:

- No marker on the plan hides another, on any screen and in any layout that the limits allow.
- While a plan is shown whole, nothing covers a marker, at any width from 320 pixels. The zoom buttons are below the picture.
- Desks stay inside the cab. Points stay outside it, and within the plan.
- Where a marker goes depends on the layout alone, so ticks, marks and reports move nothing.

## Other rules

Invitations:

- An open invitation is one that hasn't been accepted, even if its link has expired or its invitee is disabled. Its sender is whoever last sent it or changed its role, and People shows their name beside "Invited". Giving it the role that it already has changes nothing.
- Disabling someone ends all of their open invitations, in the same change. Demoting them ends those that they couldn't send now: all of them for a controller, and those for leads and admins for a lead.
- An ended invitation is like a withdrawn one. It leaves People, neither its link nor a password reset lets anyone in, and the address can be invited afresh. Enabling or promoting its sender doesn't bring it back.
- People who have accepted keep their accounts and roles, whatever happens to their sender.

The tower:

- Standing counts as coverage, unless a lead switches it off for the night, or the point is critical. It's always marked apart from a seated view.
- Each person has one report for a desk and a point, which they may correct or withdraw until the revision is replaced. A slip of the thumb mustn't condemn a view.
- A lead may report, under their own name.
- There's no limit on revisions, or on one person's calls.
- The leads share one draft. Editing it changes nothing for controllers until it's published.
- A desk or a point can't be given a name that differs from another's only in how many spaces come between or around its words, or in invisible characters. Nor can it be given one that's all invisible. Control characters and blanks, such as the blank Braille cell, count as invisible, and a blank can't stand in for a space either.
- A name is saved as it was typed. A layout that already has such names still opens and can be published, and those desks and points can be moved without being renamed.
- Wherever a sentence lists names, they run from left to right in the list's order, with any count just to the right of its own name. Each name reads in its own direction, which is that of its first letter.
- A Publish dialog is for one revision. Once another lead has published that, it says so and publishes nothing.
- A report can have a note of up to 200 characters, which stays when its view is corrected, and goes when it's withdrawn.
- Of two pairs that cover as many points, the better is the one that covers more critical points, and then the one that covers more points seated. Pairs that still tie are shown as equally good, in the layout's order.
- Staffing a pair takes two different desks, and unticks the others.
- Each revision has one quiet night, which the leads share. A new revision keeps the ticks and marks of the desks and points that remain, and whether standing counts.
- A desk's screen stays on its revision when a new one is published, and says that it's closed. The other screens move on to the new revision, unless an older one was asked for.
- A desk's screen shows only the person's own answers, so that others' don't sway them.
- A lead may publish the same desks and points again, as after changing the mock-up itself.
- Whenever the grid's rows are in view, each column's letter and name are above it, clear of the app's bar, and the points' names stay at the left. On a screen, a grid that's taller than the window scrolls in a box of its own. On paper it has every row.
- The grid's figures and the list of revisions always count standing views, whatever the quiet night counts.
- The reports of someone who has been disabled still count.

The line under each desk on "Try a desk":

- A lead sees everyone who has a report from that desk in the current revision, whatever its view, as in "Tried by Bo (3), Ann (2) and Lee (1)". That includes leads, and people who have since been disabled.
- Whoever has reported the most points comes first, and ties go by name, ignoring capitals. An accented letter, such as É or Ö, comes just after its plain one, but Ł, Đ and Ø count as letters of their own, after Z. Two people with the same name are listed apart.
- A controller sees only their own name and count. Anyone else is "others", however many they are, as in "Tried by Ann (2) and others" or "Tried by others". The screen then says that only leads see other people's names.
- A desk with no reports says "Nobody has tried this desk yet", to everyone.
- The line follows reports and new revisions without a reload. Long names and a large team wrap inside the desk's card.

Critical points and required desks:

- Marks work like ticks. Everyone sees them, marking needs no new revision, and two leads' changes don't undo each other. Clearing a mark that isn't there changes nothing.
- On the night, only a seated view covers a critical point, whatever the switch says. The figures, lists, pairs, suggestions, plan and lines of sight all follow that. Coverage, its download, Revisions and a desk's screen ignore the marks.
- Above the figures, a warning names each critical point that's lost or never covered. If there are critical points and none is out of view, it says that all are seen seated.
- A critical point stands out by more than color. It's labeled in the night's lists, and is a diamond on a white disc on the plan and in its legend.
- A pair or a suggestion says how many critical points it misses, if any. That includes those that no desk covers.
- Requiring a desk doesn't tick it, and doesn't limit the ticks or the pairs. The night warns while a required desk is unticked.
- The draft's list of changes and the Publish dialog each say "Threshold will no longer be critical" or "Ground will no longer be required", once for each mark that publishing would drop. They use the current revision's names and order, with the points first.
- Those warnings follow the draft and the marks without a reload, and never stop a lead from publishing. A dialog whose revision has already been published has none.
- A desk or a point that's removed and added again is new, and starts unmarked.
- The lists for marking come after the night's findings and its plan.

The fewest desks:

- "Keeps the critical points" is the smallest set of desks that includes every required desk and covers every critical point. "Loses nothing" is the same for all points. Both follow the switch, and ticks affect neither.
- A point that no desk covers is left aside, and a suggestion says how many of its points were, if any. One with no points left isn't shown, even if a desk is required.
- Sets of the same size are ranked as pairs are, and only the best is shown. For the layout's order, their first desks are compared, then their second, and so on.
- If both suggestions have the same desks, they're shown once, under both names, with how many points were left aside and how many of those are critical.
- "Staff only these" ticks exactly a suggestion's desks, in one change. It says "Staffed" when they're the ones ticked. A call that names a desk twice ticks it once.
- The suggestions follow reports and marks, and a replaced revision shows its own. While they're being worked out again, the last ones are dimmed and can't be staffed.

Markers on the plan:

- A marker that has room stays at its true place. Of two that would overlap, the earlier in the layout stays.
- One that hasn't room is moved nearby: a point by up to about a fifth of the plan's width, and a desk by half that. A thin white line joins it to a dot at its true place, and runs under any marker that's in the way.
- If some desk can't be placed like that, all the desks shrink until each can. So do the points.
- Lines of sight run from marker to marker.
