# Reviews

## 2027-01-08, at b80a543
**I found no bug.** I tried the built server, its page in Chromium, and a few scenes:
- **Figures.** Six random histories of 120 steps, with backdated, corrected and canceled counts and both sorts of write-off. What's owed, missing and extra matched a separate model at each step, and the statement and the spreadsheet agreed with it. test/long_log.py passes on its 7,300 counts.
- **Notes and search.** Blank, 1,000 and 1,001 characters, emoji, control characters, formulas, ß, Ł, Greek and curly apostrophes. Searches of 2,000 and 2,001 bytes, typing on a slow line, and impossible pages and months. The log from 320 to 1,280 pixels wide, and in print.
- **Strangers.** A visitor, the laundry, a housekeeper made a contact with the log open, and the laundry signing in on a housekeeper's browser. None saw a note.
- **Repeats and races.** A triple click, a lost reply across midnight, and a call repeated after `kill -9`. Twelve agreements, twelve edits of a note and sixty counts at once. A proposal, count or note that changed under an open form. Nothing was saved twice or overwritten, and unsaved typing came back or was quoted.

### For the owner to decide
Each of these is as the rules allow, but could hurt someone. I saw them all, with the starting terms. The worst is first.

1. **A disabled head housekeeper can get back in by an invitation that they sent.** Dee invites her own second address as a head housekeeper, and is then disabled. The link still works, and the new account has every right. It does show under People as Invited. Should disabling someone end their open invitations?
2. **A write-off made by mistake can't be put right.** Both sides write off Bag 1's 10 towels, and then someone enters the forgotten delivery that brought them back. The write-off stands, the 10 show as extra, and the bag can't be canceled. Should both sides be able to agree to reverse one?
3. **A laundry that's a day slow looks as if it had lost a bag.** Send 10 towels daily, and get every one back on the fourth day. The overview shows 10 probably lost, with none late or missing, and both sides can write them off for good. Only README.md names this limit, and the screen says just "An estimate".
4. **Writing off new damage hides an older loss.** With 10 towels sent daily and back in 3 days, 3 that were lost weeks ago show as probably lost. Both sides write off 3 other towels from today's bag, and the figure drops to 0 with no warning. Likewise, if linen comes back in 2 days, the same loss shows as 0, though there the overview warns.
5. **The order of typing decides a same-day return.** Enter a delivery of 10 towels dated 20 days ago, and then the bag that it returned, with the same date. That gives 10 missing and 10 extra, where the other order gives none of either.
6. **The spreadsheet puts its ' inside a note too.** A note of three lines, `Room 12`, `- wine stain` and `- torn hem`, downloads with `'- wine stain` and `'- torn hem`. That guards against formulas, but marks every line of an ordinary list.
7. **A search can give away a word of a note.** Search for "wine" and print the log. The notes are left out, but the page has "wine" above the bags whose notes say it. The word is also in the address, so the laundry saw it by pressing Back on the same browser. A guest's name would show in the same way.
