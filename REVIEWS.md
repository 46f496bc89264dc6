# Reviews

## 2027-01-08, at b80a543
**I found no bug.** I tried the built server, its page in Chromium, and a few scenes:
- **Figures.** Six random histories of 120 steps, with backdated, corrected and canceled counts and both sorts of write-off. What's owed, missing and extra matched a separate model at each step, and the statement and the spreadsheet agreed with it. test/long_log.py passes on its 7,300 counts.
- **Notes and search.** Blank, 1,000 and 1,001 characters, emoji, control characters, formulas, ß, Ł, Greek and curly apostrophes. Searches of 2,000 and 2,001 bytes, typing on a slow line, and impossible pages and months. The log from 320 to 1,280 pixels wide, and in print.
- **Strangers.** A visitor, the laundry, a housekeeper made a contact with the log open, and the laundry signing in on a housekeeper's browser. None saw a note.
- **Repeats and races.** A triple click, a lost reply across midnight, and a call repeated after `kill -9`. Twelve agreements, twelve edits of a note and sixty counts at once. A proposal, count or note that changed under an open form. Nothing was saved twice or overwritten, and unsaved typing came back or was quoted.

### For the owner to decide
Each of these is as the rules allow, but could hurt someone. I saw them all, with the starting terms. The worst is first.

1. **A disabled head housekeeper can get back in by an invitation that they sent.** Dee invites her own second address as a head housekeeper, and is then disabled. The link still works, and the new account has every right. It does show under People as Invited. Should disabling someone end their open invitations?
2. **A write-off made by mistake can't be put right.** Both sides write off Bag 1's 10 towels, and then someone enters the forgotten delivery that brought them back. The write-off stands, the 10 show as extra, and the bag can't be canceled. Should both sides be able to agree to reverse one?
3. **A laundry that's a day slow looks as if it had lost a bag.** Send 10 towels daily, and get every one back on the fourth day. The overview shows 10 probably lost, with none late or missing, and both sides can write them off for good. Only README.md names this limit, and the screen says just "An estimate".
4. **Writing off new damage hides an older loss.** With 10 towels sent daily and back in 3 days, 3 that were lost weeks ago show as probably lost. Both sides write off 3 other towels from today's bag, and the figure drops to 0 with no warning. Likewise, if linen comes back in 2 days, the same loss shows as 0, though there the overview warns.
5. **The order of typing decides a same-day return.** Enter a delivery of 10 towels dated 20 days ago, and then the bag that it returned, with the same date. That gives 10 missing and 10 extra, where the other order gives none of either.
6. **The spreadsheet puts its ' inside a note too.** A note of three lines, `Room 12`, `- wine stain` and `- torn hem`, downloads with `'- wine stain` and `'- torn hem`. That guards against formulas, but marks every line of an ordinary list.
7. **A search can give away a word of a note.** Search for "wine" and print the log. The notes are left out, but the page has "wine" above the bags whose notes say it. The word is also in the address, so the laundry saw it by pressing Back on the same browser. A guest's name would show in the same way.

## 2027-01-08, at e6b93e8
**I found one bug,** which only affects an email address with a letter outside ASCII.

### 1. An address with an accented domain works in the settings, but not in the page
The server starts on each of these settings with no warning. I typed the addresses in Chromium.

| Input | The right answer, and why | What it did |
|-|-|-|
| Start with `ADMIN_EMAIL=hana@gästehaus.example`, and sign in with that address and its password. | She's signed in, as README.md says. | "Those details don't match an account." "Forgot your password?" sends her nothing. She's the only account, so nobody can get in by the page. |
| Start with `LAUNDRY_EMAILS=lena@wäscherei.example`, and invite exactly that address as the laundry contact. Lena accepts, signs in and opens Write-offs. | She can agree a write-off, since NOTES.md says that an address is listed if it differs from an entry in nothing but capitals. | People shows `lena@xn--wscherei-0za.example` as "Not listed". She's told that her address isn't the laundry's, and has no buttons, so nothing can be written off. |
| The same, with `lena@weiß.example`. | The invitation goes to that address, or is refused. Its link gives an account to whoever reads it. | It's mailed to `lena@weiss.example`, which is another domain. The link made an account, though not a listed one. |

The first two work if the setting is written in its `xn--` form, which README.md doesn't mention. Also, `josé@laundry.example` can be listed, but the invitation form refuses it.

### What else I tried
I used the built server, its page in Chromium and a few scenes, and kept to what the last review left out.
- **Mail,** through a small SMTP relay of my own that refused, deferred and hung, with a `kill -9` while mail was queued. One bad mailbox didn't hold up another, and deferred mail came after about five minutes.
- **Accounts.** Repeated, withdrawn and disabled invitations, look-alikes of a listed address, a new ADMIN_EMAIL, and two heads demoting each other at once, 30 times.
- **Saved data.** An upgrade from 592988f with a write-off and an open proposal kept both. Going back, a second server on the folder, and a journal that was cut short or damaged were each refused.
- **Unfinished counts.** Two tabs, plain HTTP on a local name, midnight, a lost reply and then a reload, a 40-second outage, a session that ended, and a correction that someone else's overtook. None was lost or logged twice.
- **Dates and sizes.** All 598 time zones, five browser languages and zones, and eight screens from 320 to 1,280 pixels wide with long names. With 1,000 bags out and 500 write-offs, the Write-offs screen took 4 seconds.

I couldn't try a backup and its restore, since this copy of Stet lacks the tool that `stet deploy docker` needs.

### For the owner to decide
These are beside the last review's seven. I saw them all, and the worst is first.

1. **Linen that's already at the laundry when the log begins hides later losses.** Send 10 towels daily, back in 3 days, and begin logging with 30 already out. Each day's delivery is entered before its bag. A month after 8 are lost, the overview shows 18 owed where 38 are, and 0 probably lost. It says that linen is coming back early, which isn't so. Nothing tells a new user to enter the bags that are already out.
2. **The head housekeeper changes the "agreed" days alone, and the laundry isn't told.** Setting them to 0 and 1 made a two-day-old bag of 40 towels missing and probably lost on the laundry's overview. No mail went, and Terms says who last set them, but not what they were.
3. **Renaming an account changes who seems to have agreed.** Rename Lena to Max, and her old write-offs say Max. The list still gives her address to heads and contacts, but the spreadsheet has only "Head housekeeper and Max".
4. **An unfinished correction keeps its numbers, but not its reason.** Fill in both, press Escape and open it again. The numbers are back, and the reason is gone. After a reload it's only quoted in a notice. NOTES.md says that a correction stays until it's saved or discarded.
