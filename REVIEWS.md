# Reviews

## 2027-01-09, at 241812b

I found two small bugs, both about unusual letters in names. I found no wrong coverage, lost report, leak or panic.

### Bugs

1. **Łukasz is listed after Zoe.**
   - Input: Émile, Lars, Łukasz, Mia and Zoe each report one point from Air. A lead opens "Try a desk".
   - Right answer: Émile, Lars, Łukasz, Mia, Zoe. NOTES.md says that ties go by name, and that an accented letter comes just after its plain one.
   - What it did: the order was Émile, Lars, Mia, Zoe, Łukasz. Đorđe and Øystein also come after Zoe, though Ölaf doesn't. The counts are right.
2. **A point's name can be blank, or look the same as another's.**
   - Input: a lead adds "Stand 1", then "Stand 1" followed by U+2800 (the blank Braille cell), then U+2800 alone, and publishes. It would have to be pasted in, so it's unlikely by accident.
   - Right answer: the last two are refused. NOTES.md rules out a name that's all invisible, or that differs from another only in invisible characters.
   - What it did: it took all three. The grid has two rows that read "Stand 1", and one with no name. The draft also takes the control character U+0001 in the same two ways.

### For the owner to decide

- **Should an invitation with no known sender still work?** README.md names this gap. One that was saved before senders were recorded still lets its holder in after the admin who sent it is demoted and disabled, as the last test in src/invitations.tests shows. It only matters for data of that age, and withdrawing it under People ends it.
- **Are "Stand 1" and "Stand1" the same name?** Both are taken, as are the Turkish "IŞIK" and "Işık". NOTES.md refuses names that differ only in spacing or capitals, which could be read to cover them. A point that's listed twice splits its reports, so a "hidden" on one row wouldn't decide the other.

### What I tried

- **The night, in Chromium:** 96 random states over 12 revisions on one open screen, with desks and points replaced, corrections, ticks, marks and the switch. The four figures, the best pair and both suggestions always matched a separate model that tries every set.
- **Access:** the leads' calls as a visitor and as a controller, revisions that don't exist, a lead inviting an existing member or an invited lead, links after their sender is demoted or their invitee disabled, and demoting or disabling a lead whose screens are open.
- **A bad network:** late, lost and repeated taps, withdrawals, ticks and publishing, a reload during a tap, and going offline. Each change was either saved or reported as unsaved.
- **Editing:** two people changing one desk, one note from two places, a half-typed note followed by another desk, a sorted grid as reports arrive, odd numbers and addresses, and names that a spreadsheet would run or convert.
- **Size and restarts:** 100 revisions of 26 desks and 99 points, with 28,000 reports. The list of revisions took 0.2 s, and no screen took much over a second. After the server was killed, the current grid and night came back unchanged.
- **Not tried:** a real mail relay, backups, and reports or nights that another release saved.
