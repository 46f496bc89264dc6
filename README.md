# Back From the Laundry

A guesthouse's linen log, which tells the pieces that are only late from those that the laundry has probably lost.

Housekeepers count each bag out and each delivery in, and every return is credited to the oldest bag that's still owed that kind. What's still out hangs on a washing line by age: in the wash, running late, or missing. Newer linen can keep making up a loss, so each kind also has a figure for what's probably lost. The head housekeeper and the laundry's contact settle that, or a single bag's shortage, by agreeing a write-off, and each is emailed when the other answers. There's a monthly statement to print, and the log downloads as a spreadsheet. A count's house note is in its row of the log, in the search and in the spreadsheet, for the guesthouse's people only. [NOTES.md](NOTES.md) has the rules.

## Starting it
    ADMIN_EMAIL=you@example.com ADMIN_PASSWORD=choose-a-password LAUNDRY_EMAILS=lena@laundry.example stet run --watch

Open http://127.0.0.1:8081 and sign in with those, as the head housekeeper. From the menu under your name, enter the terms, and then go to People to put in your own name and invite the others. Invite lena@laundry.example as the laundry contact, since only a contact whose address is in LAUNDRY_EMAILS can agree a write-off. The invitations' links are printed in the terminal.

**Before counting the first delivery, enter any linen that's already at the laundry,** as bags dated the day that they left.

To check it, run `stet prove --thorough` and `stet test --thorough --scripts`, which need Node 22.15 or later, Chromium and Python 3.

## What's probably lost
A bag is due once it has been out the usual days, and a day's gap is what the due bags were still owed at its end, after every write-off. The figure is the smallest gap of the last 13 days, with the starting terms, or the number missing if that's more. It's part of the total owed. Write-offs shows each day's gap, so that the laundry can check it.

The figure is an estimate, with these limits:
- A laundry that's always a few pieces behind looks as if it had lost them.
- The app only knows the linen that's in the log. If some was out before the log began and isn't entered, its return settles newer bags or shows as extra. Too little is then owed, a loss can be hidden, and linen seems to come back early. Entering it later puts the figures right, but a bag can only be dated 90 days back.
- A new loss takes the whole period to show.
- Linen that's back sooner than the usual days can hide a loss. So enter the laundry's quickest regular turnaround as the usual days. The overview says when linen is coming back early.

## What's proved and what's tested
**Proved of the figures,** for any saved log and write-offs, including counts that were canceled, corrected or entered late:
- Each piece in a bag is back, written off or still out, and each piece in a delivery is credited or extra. That holds for each kind by itself, so a towel never settles a sheet.
- A return goes to the oldest bag that's short, and never to a bag that left after it. It's only extra if no bag that had left by then is short.
- The overview's totals account for every piece, and it shows what each bag is still owed. Those pieces are late once the bag has been out more than the usual days, and missing once it has been out more than the agreed days.
- Each day's gap, and the overview's figure for what's probably lost, are as NOTES.md defines them. The figure is never less than what's missing, or more than what's owed. That the Write-offs screen is sent those same gaps and figures is only tested.
- Settling a loss takes its pieces from the oldest bags that are owed them, and lowers both the overview's figure and its total owed by exactly the agreed quantity.
- A statement adds up, and begins where the month before ended. The latest one ends at the overview's total. Which month and which line each piece is put in is only tested, so "Came back", "Written off" and the extras aren't proved one by one.

**Proved of the notes in the log:**
- Each row on a page of the log has that count's own note, whole and as it's saved. It has none if the note is blank, or if the laundry is looking.
- A count matches a search exactly when each word is in its title, its counter's name or that same note. So a note never stops a count from matching, and the laundry's search never matches a note. That the log then lists just the counts that matched is only tested, as are its filters, order, paging and number found. So are splitting a search into words, and ignoring capitals and accents.

**Proved of every change that a user can make,** and also checked on every save:
- A write-off is made from one side's open proposal and the other side's consent to the same quantity, given from a different account. It uses that proposal up.
- The account that consented for the laundry has a listed address, and a contact who isn't listed never makes, answers or withdraws a proposal. No account changes the list.
- People only count and agree in their own name, and only agree for their own side. Only the other side declines a proposal, and nobody can revive it in its author's name. That only its own side withdraws one is only tested.
- The laundry never counts or writes a note. Only a head housekeeper changes someone else's count or name, or sets the terms.
- Nobody is saved as an invitation's sender but whoever made that change. That inviting someone saves a sender is only tested.
- No count is given a date in the future.
- A write-off takes no more than its bag is still owed, going by the counts that have been entered when it's agreed.
- A settled loss is for no more than the figure, and its shares are all saved in one change, and add up to the agreed quantity.
- A write-off is never changed or removed, and its bags are never canceled or left with fewer pieces than were written off. The server won't start on data from another release whose bags lack those pieces.
- No count is erased. A change to one keeps what it said, and who changed it.

**Proved of privacy and the laundry's addresses:**
- Only one function can open a house note, and it never does so for the laundry. The one that gives the address beside a write-off never gives it to a housekeeper. Both go by the caller's role when they asked, and by their account's role too. That they're given the current accounts, and that no address gets out another way, is only tested.
- No request changes the list of the laundry's addresses. Starting with a new list leaves the log, the write-offs and the terms as they were.
- The app never uses Stet's calls for changing an account's address, setting someone's password for them, or handing over an invitation without mailing it.

**Where the proofs stop.** They assume that saved data is read back as it was saved. They say nothing of a call that ends in an internal error, or of how the page shows the server's answers. Finding today's date from the clock and the time zone is only tested. Reading LAUNDRY_EMAILS and telling whether two addresses are the same are only tested too.

**Checked on every save, but not proved:** that no count is empty, that an open invitation's sender, if known, is a head housekeeper who isn't disabled, and that the caller still has the role that their call began with. The proofs above go by that role. That the author of the laundry's proposal is still listed is checked each time that one is agreed, and the proof of consent rests on that check.

**Everything else is only tested,** including the page, the rest of the log's rows, each entry's story, the lists of shortages, losses and write-offs, the delivery form's preview, the lapsing of proposals, the note that linen is back early, the spreadsheet and its notes, the mail, and that a valid request is accepted.
- Drawn histories, in which the terms change and the contact leaves the list and returns, go through the real mutations and through a piece-by-piece model. The two have to agree on each refusal, and on the overview, the shortages, the losses with their gaps, the open proposals, the stories, the preview, the statements and the spreadsheet's monthly totals. They use up to 14 agreed days, and up to five pieces of a kind in each count.
- People act at once in some 200 orders for each of six races. One sets an agreement against eight things that could overtake it, another the settling of a loss against six, and a third the disabling of a head housekeeper against her invitations.
- Ten kinds of change and six of query are each overtaken by every change of role.
- Someone who has left is refused by every route that needs an account, and is sent no more mail.
- Drawn histories of invitations, roles and disabling say which links should still work. Every pair of ten spellings of an address goes through the list, signing in, resets and invitations.
- A search's words are looked for on the printout, in the address, in the page's storage and on the next account's screens, in Chromium.
- Other tests cover stale screens, interrupted counts, lost replies, crashes, leaks of notes and email addresses, and a log of 7,300 counts with a note of 1,000 characters on each, and up to 365 agreed days.

**Whoever runs the server, or can read the laundry's mail, is trusted.** The first can list any address, and the second can set the password of the laundry's account. Either could agree for the laundry. A write-off that's already agreed stands whoever agreed it, so check the address beside it.

## Finding your way around
- share/settling.stet, src/ledger.stet and src/books.stet work out what's owed, and src/losses.stet what's probably lost. No figure is saved, only the log and the write-offs.
- src/state.stet has the data and its rules, and src/access.stet says who may do what. src/laundry_emails.stet reads the list of the laundry's addresses, and src/addresses.stet says when two are the same.
- src/proofs/on_record.stet says what the saved rows mean to the claims, src/proofs/running_totals.stet has the lemmas behind the gaps, and src/model.tests is the tests' plain version of the app.
- site/src/ has a file for each screen.

The page uses Stet's look, data table, dialogs, menus, tabs, toasts, combobox, avatars and icons. It leaves out tooltips, since housekeepers use phones and every figure is labeled. The washing line and the counters are its own, as Stet has no such parts. The daily gaps are tiles and not a data table, whose row for each day would take four times the room on a phone.

## Putting it online
Stet's pages are experimental, and `stet doc KNOWN.pages` lists their known bugs.

For a hosting service, run `stet release --verify --target x86_64-linux-gnu` and then `stet deploy docker`, which adds a Dockerfile and out/backup. Ship everything in out/, and give it these settings. `stet doc DEPLOY BACKUPS` has the rest.
- HOST=0.0.0.0 serves other machines, and PORT is 8080 by default. HOSTS lists the names that people call it by, separated by commas, such as linen.example.com or a router's nas.lan or nas.fritz.box. The server refuses any other, apart from an address or a local name such as localhost.
- STET_BEHIND_PROXY=https says that a proxy in front of it handles TLS. With no proxy, as on a local network, set it to `none`. Passwords and cookies then travel unencrypted.
- DATA is the folder that it saves in, which has to be on a disk that lasts. After the first start, set DATA_THERE=1, so that it won't start empty if that disk is missing. Back it up with `out/backup --from FOLDER --to NEW_FOLDER`, and never with cp.
- ADMIN_EMAIL and ADMIN_PASSWORD add the first head housekeeper. Use an address that's yours, since its mail can reset the password. If none can sign in, a new address adds another. Head housekeepers can demote or disable each other, which withdraws that person's open invitations. Anyone whom they invited and who has already accepted stays, so look over People afterward.
- LAUNDRY_EMAILS lists the laundry's addresses, separated by commas. Without it, nobody can agree a write-off for the laundry, and if an entry isn't an address, the server doesn't start. Give it at every start, since that's when an open proposal by a contact who isn't listed lapses. A changed list is saved before anything is served, so that start needs room on the disk.
- SMTP is the mail relay's HOST:PORT, and SMTP_LOGIN is user:password@HOST if it needs a login. MAIL_FROM is the sender's address, and SITE_URL is where a mail's links lead. Any address can have an accent in its domain. One with an accent before its @ can only be mailed if the relay offers SMTPUTF8, and can't be MAIL_FROM. Nobody can be invited without mail, so to try a built server with no relay, set SMTP=log.
