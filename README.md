# Back From the Laundry

This is a guesthouse's linen log. It tells the pieces that are only late from those that the laundry has probably lost.

Housekeepers count the sheets, towels and pillowcases that go out in each bag, and those that come back in each delivery. Every returned piece is credited to the oldest bag that's still owed that kind. Pieces that aren't coming back are written off, once the head housekeeper and the laundry's contact agree how many. There's also a monthly statement, a spreadsheet of the log, and a house note on each count that the laundry can't see.

The terms with the laundry have two numbers:
- The **usual days** are how long the laundry takes, and start at 3. Pieces are in the wash for that long, and after that they're running late.
- The **agreed days** are how long the guesthouse will wait, and start at 14. Pieces that have been out for longer are missing.

## Trying it
Start the server from this folder:

    ADMIN_EMAIL=hana@example.com ADMIN_PASSWORD=choose-a-password LAUNDRY_EMAILS=lena@example.com stet run

1. Open http://127.0.0.1:8080 and sign in with that address and password. You're the head housekeeper.
2. Open People from the menu under your name, and choose "Invite someone". Invite Lena at lena@example.com, as the laundry contact. Her link is printed in the terminal. Open it in a private window, set her password, and sign in there as Lena.
3. In your own window, go to the overview and choose "Send a bag". Type 20 beside Sheets, set the date to 20 days ago, and choose "Log this bag". Then enter the other three counts in the same way, using "Count a delivery" for the deliveries.

   | Count | Sheets | Date |
   |-|-|-|
   | Bag 1 | 20 | 20 days ago |
   | Delivery 1 | 15 | 17 days ago |
   | Bag 2 | 20 | 10 days ago |
   | Delivery 2 | 20 | 7 days ago |

4. The overview now has 5 sheets owed. Delivery 2 made up what Bag 1 was short, so they're owed to Bag 2, and are only running late. But the laundry has been 5 short ever since Delivery 1, so they're also shown as probably lost.
5. Open Write-offs, choose "Propose a write-off", and propose the 5. The mail to Lena is printed in the terminal.
6. In Lena's window, open Write-offs, and choose "Agree to 5" and then "Write off". Now no sheets are owed or probably lost, and the write-off is listed with both names.

That example is saved in the folder data, so delete that before you begin a real log. Then enter your own days under "Terms with the laundry", and your own name under People. **Before you count the first delivery, enter any linen that's already at the laundry,** as bags dated the day that they left.

## What's probably lost
A small loss may never become missing, since each newer bag makes it up. So the app looks for a shortage that doesn't go away. A bag is due once it has been out the usual days, and a day's gap is what the due bags were still owed at its end. A kind's figure is its smallest gap in a period that ends today, or the number missing if that's more. The period is 13 days with the starting terms. Write-offs shows each day's gap, so that the laundry can check it.

The figure is an estimate, and has these limits:
- A laundry that's always behind looks as if it had lost what it's behind by. One that's always a day slow looks as if it had lost a bag.
- A new loss takes the whole period to show.
- Writing off pieces of a new bag lowers an older loss's figure for a while.
- Linen that's back sooner than the usual days can hide a loss, so enter the laundry's quickest regular turnaround. The overview says when linen is coming back early.
- If linen was out before the log began and isn't entered, its return settles newer bags or shows as extra. Too little is then owed, and a loss can be hidden. Entering it later puts that right, but a bag can only be dated 90 days back.

## Who is trusted
Whoever runs the server can list any address as the laundry's, and whoever reads the laundry's mail can set its account's password. Either could agree a write-off for the laundry. An old write-off shows each account's present name, which a head housekeeper can change, so the address beside it is what to check.

A head housekeeper sets the usual and the agreed days alone, and no mail tells the laundry. Head housekeepers can also demote or disable each other. Anyone who has already accepted that person's invitation stays, so look over People afterward.

## What's proved and what's tested
To check it all, run `stet prove --thorough` and `stet test --thorough --scripts`. They need Node 22.15 or later, Chromium and Python 3.

**These are proved,** however counts were corrected, canceled or entered late:
- Every piece that was sent is back, written off or still out, and every piece that came back is credited or extra. A return goes to the oldest bag that had left and is short of that kind.
- The overview's totals, ages and figures for what's probably lost follow from the log, and so do the daily gaps. Writing off a loss lowers its figure and the total owed by exactly the agreed quantity.
- A statement adds up, and begins where the month before ended. The latest one ends at the overview's total.
- A write-off takes both sides' consent to the same quantity, from two accounts, and the laundry's has a listed address. It takes no more than was owed or probably lost when it was agreed, and is saved whole. It then stays as it is, and its bags keep its pieces.
- People only count and agree in their own name. The laundry never counts or writes a note, and only a head housekeeper sets the terms or changes someone else's count. No count is erased or given a future date, and no request changes the list of the laundry's addresses.
- Only one function opens a house note, and it never does so for the laundry. A row of the log has its own count's note, and a note never stops a count from matching a search.

The proofs assume that saved data is read back as it was saved, and say nothing of a call that ends in an internal error.

**These are checked on every save, and not proved:** no count is empty, an open invitation's known sender is still a head housekeeper, and the caller still has the role that their call began with. Each agreement to the laundry's proposal also checks that its author is still listed. The proofs rest on those last two checks.

**The rest is only tested.** That includes the page, the spreadsheet, the mail, the lapsing of proposals, and that a valid request is accepted. It also includes what goes into the proved code and what comes out: finding today's date, reading and comparing addresses, giving it the current accounts, listing what a search matched, sending the gaps to Write-offs, and which month and line of a statement each piece is in. The tests compare drawn histories with a piece-by-piece model, race people against each other, crash the server, look for leaks of notes, addresses and searches, and load a log of 7,300 counts.

## Putting it online
Stet's pages are experimental, and `stet doc KNOWN.pages` lists their known bugs.

Run `stet release --verify --target x86_64-linux-gnu` and then `stet deploy docker`, which adds a Dockerfile and out/backup. Ship everything in out/, and give it these settings. `stet doc DEPLOY BACKUPS` has the rest.
- HOST=0.0.0.0 serves other machines, and PORT is 8080 by default. HOSTS lists the names that people call it by, separated by commas, such as linen.example.com or nas.lan. The server refuses any other, apart from an address or a local name such as localhost.
- STET_BEHIND_PROXY=https says that a proxy in front of it handles TLS. With no proxy, set it to `none`. Passwords and cookies then travel unencrypted.
- DATA is the folder that it saves in, which has to be on a disk that lasts. After the first start, set DATA_THERE=1, so that it won't start empty if that disk is missing. Back it up with `out/backup --from FOLDER --to NEW_FOLDER`, and never with cp.
- ADMIN_EMAIL and ADMIN_PASSWORD add the first head housekeeper. Use an address that's yours, since its mail can reset the password. If none can sign in, a new address adds another.
- LAUNDRY_EMAILS lists the laundry's addresses, separated by commas. Give it at every start, since nobody can agree for the laundry without it. If an entry isn't an address, the server doesn't start, and a start with a changed list needs room on the disk.
- SMTP is the mail relay's HOST:PORT, and SMTP_LOGIN is user:password@HOST if it needs a login. MAIL_FROM is the sender's address, and SITE_URL is where a mail's links lead. An address with an accent before its @ needs a relay that offers SMTPUTF8, and can't be MAIL_FROM. Nobody can be invited without mail, so to try a built server with no relay, set SMTP=log.

## Working on it
[NOTES.md](NOTES.md) has the rest of the rules, and [AGENTS.md](AGENTS.md) says where things are in the code.

The page uses Stet's look, data table, dialogs, menus, tabs, toasts, combobox, avatars and icons. It leaves out tooltips, since housekeepers use phones. The washing line and the counters are its own, as Stet has no such parts. The daily gaps are tiles, since a data table would take four times the room on a phone.
