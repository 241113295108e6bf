# Reviews

## 2027-01-09, at 241812b

I found two small bugs, both about unusual letters in names. I found no wrong coverage, lost report, leak or panic.

### Bugs

1. **Łukasz is listed after Zoe.**
   - Input: Émile, Lars, Łukasz, Mia and Zoe each report one point from Air. A lead opens "Try a desk".
   - Right answer: Émile, Lars, Łukasz, Mia, Zoe. NOTES.md says that ties go by name, and that an accented letter comes just after its plain one.
   - What it did: the order was Émile, Lars, Mia, Zoe, Łukasz. Đorđe and Øystein also come after Zoe, though Ölaf doesn't. The counts are right.
2. **A point's name can be blank, or look the same as another's.**
   - Input: a lead adds "Stand 1", then "Stand 1" followed by U+2800 (the blank Braille cell), then U+2800 alone, and publishes. It would have to be pasted in, so it's unlikely by accident.
   - Right answer: the last two are refused. NOTES.md rules out a name that's all invisible, or that differs from another only in invisible characters.
   - What it did: it took all three. The grid has two rows that read "Stand 1", and one with no name. The draft also takes the control character U+0001 in the same two ways.

### For the owner to decide

- **Should an invitation with no known sender still work?** README.md names this gap. One that was saved before senders were recorded still lets its holder in after the admin who sent it is demoted and disabled, as the last test in src/invitations.tests shows. It only matters for data of that age, and withdrawing it under People ends it.
- **Are "Stand 1" and "Stand1" the same name?** Both are taken, as are the Turkish "IŞIK" and "Işık". NOTES.md refuses names that differ only in spacing or capitals, which could be read to cover them. A point that's listed twice splits its reports, so a "hidden" on one row wouldn't decide the other.

### What I tried

- **The night, in Chromium:** 96 random states over 12 revisions on one open screen, with desks and points replaced, corrections, ticks, marks and the switch. The four figures, the best pair and both suggestions always matched a separate model that tries every set.
- **Access:** the leads' calls as a visitor and as a controller, revisions that don't exist, a lead inviting an existing member or an invited lead, links after their sender is demoted or their invitee disabled, and demoting or disabling a lead whose screens are open.
- **A bad network:** late, lost and repeated taps, withdrawals, ticks and publishing, a reload during a tap, and going offline. Each change was either saved or reported as unsaved.
- **Editing:** two people changing one desk, one note from two places, a half-typed note followed by another desk, a sorted grid as reports arrive, odd numbers and addresses, and names that a spreadsheet would run or convert.
- **Size and restarts:** 100 revisions of 26 desks and 99 points, with 28,000 reports. The list of revisions took 0.2 s, and no screen took much over a second. After the server was killed, the current grid and night came back unchanged.
- **Not tried:** a real mail relay, backups, and reports or nights that another release saved.

## 2027-01-09, at 6f9c7e6

A second review, of what the first left out. I found two small bugs, both in what the page draws. I found no wrong coverage, lost report, leak or panic. The code hasn't changed, so the two bugs above are still open.

### Bugs

1. **The plan's zoom button can hide a lost point on a phone.**
   - Input: publish the desks Air (bearing 0) and Ground (180), and the points Threshold (155, 2,000 m) and Apron (270, 300 m). Report Threshold seated from Ground and Apron seated from Air. Tick Air alone, and open "Quiet night" on a screen that's 360 pixels wide.
   - Right answer: a red marker 1 that can be read. README.md says that the lead sees the lost points on the plan.
   - What it did: the "+" button covers all but a sliver of the marker, so the only point that can be read is green. Its number is hidden at 375 pixels too, and it's clear at 412. At 320, a point at bearing 160 and 2,000 m can't be seen at all. The draft's plan does the same, and so does a desk's plan on a tablet that's 1,024 wide. The night's figures and its list of lost points are right.
2. **Two names in Arabic script swap places on "Try a desk".**
   - Input: from one desk, Ann reports 23 points, Mohammed 12, Ali 8 and Bo 4. A lead opens "Try a desk". The two middle names are typed in Arabic:
     - Mohammed is محمد
     - Ali is علي
   - Right answer: "Tried by Ann (23), Mohammed (12), Ali (8) and Bo (4)". NOTES.md puts the most points first, with each person's count beside their name.
   - What it did: from left to right, the line is "Tried by Ann (23), (8) Ali ,(12) Mohammed and Bo (4)". So Ali comes first, and is followed by Mohammed's count. It's only right for someone who reads that stretch of the English sentence from right to left.

### For the owner to decide

- **Should publishing warn that a critical mark will go?** I marked Threshold and Hold critical, removed Threshold from the draft, added it again with the same name and place, and published. With Threshold then reported hidden and Hold in view, the night said "All critical points are seen seated." It counts as a new point, as NOTES.md allows, but neither the draft's list of changes nor the Publish dialog mentions the mark.
- **Should a lead be told when an invitation can't be delivered?** If the relay refuses the address, inviting still succeeds, and People lists them as invited like anyone else. Only the server's log says that it gave up.
- **Should a name be correctable?** Nobody's can be changed once they've accepted, and everyone who is added by ADMIN_EMAIL is "Admin" for good. Two such admins can't be told apart by name under a desk or behind a cell.
- **Should a large grid be easier to read and print?** With 30 points, the desks' names scroll off the top, which leaves unlabeled columns. Printing 26 desks on portrait Letter paper leaves out the last ten, with no warning. Ten desks printed whole.

### What I tried

- **Mail, through a small SMTP server on this machine:** refused, deferred and slow recipients among good ones, odd addresses, several forms of SITE_URL, and killing the app while the relay was down. After the restart, the waiting invitations came once each and worked, and a withdrawn one didn't come.
- **An upgrade from the first release (94249ab),** with reports, look-alike names, a night that had a desk twice, and screens left open. Nothing was lost, and going back was refused. A night that was left open on the old release ignored critical marks until it was reloaded.
- **Starting:** ADMIN_EMAIL set to a controller's address or a disabled admin's gave nobody a role back or a new one. A second server on the same folder, and a data file cut in half, were both refused.
- **A shared tablet on plain HTTP:** signing out in another tab, Back after signing out, nine tabs, and someone else signing in over an ended session. Nobody got another person's answers or half-typed note. Changing a password ended the other session and an unused reset link.
- **A busy trial:** 30 people reporting at once on 26 desks and 99 points, with 2,970 notes and twelve screens open. No report took over 30 ms, and the lead's four screens each matched a fresh load.
- **The page in Chromium:** quick taps, reordering by mouse and keyboard, Remove, Discard and Publish while another lead edits, the notes' pages and filters across revisions, markup in names and notes, forced colors, printing, and the plan at widths from 320 to 1,280.
- **Not tried:** backups, since `stet deploy` needs a tool that this machine lacks, a relay with TLS or a login, and other browsers.
