# Notes

## Rules that must always hold
### Who may see and do what
| | Housekeeper | Head housekeeper | Laundry contact |
|-|-|-|-|
| See the figures, the log, write-offs and statements | yes | yes | yes |
| Count a bag out or a delivery in | yes | yes | no |
| Correct or cancel a count | their own | any | no |
| Read and write the guesthouse's notes | yes | yes | no |
| Propose, agree to or decline a write-off | no | for the guesthouse | for the laundry, if listed |
| See the address that agreed a write-off for the laundry | no | yes | yes |
| Set the terms, see other email addresses, invite people and give roles | no | yes | no |

- Nobody joins without an invitation, and a visitor sees nothing.
- Nothing is saved in a role that its author has lost, even if it was already on its way.
- Disabling or demoting a head housekeeper ends every unaccepted invitation of theirs, for good.
- An invitation or a reset link goes only to the address that it's for, and no other mailbox passes for a listed one.

### The figures
- Every piece that was sent is back, written off or still out, and is only counted once.
- A return always settles the oldest bag that's still owed that kind, so a towel never settles a sheet. What comes back beyond that is shown separately, as extra, and never settles a bag that's sent later.
- A piece is missing once it has been out for more than the agreed days. A kind's "Probably lost" figure is never less than what's missing, or more than what's owed.

### Write-offs
- A write-off counts only when a head housekeeper and the laundry have agreed to the same quantity, each in their own name and from a different account. Nothing that the guesthouse's people can do in the app, with any number of accounts, gets round that.
- An account speaks for the laundry only if it has the contact's role, and its address is listed in LAUNDRY_EMAILS. Being listed gives no role. Nothing in the app changes the list, and a new list changes no write-off or count.
- No piece is written off twice. A write-off takes no more than its bag is still owed. One for a loss takes no more than the figure, and lowers both that and the total owed by exactly the agreed quantity.
- A write-off is saved whole or not at all, and its shares add up to what both sides agreed.
- A write-off can't be reversed or changed, even if its pieces turn up or an earlier delivery is entered afterward. Those pieces settle the next bag, or are extra. Its bag can't be canceled, or corrected to fewer pieces than were written off.

### The log and its notes
- No count is ever erased. A correction or a cancellation keeps what was there, and says who changed it and why.
- No count is empty, or dated in the future.
- A note that's shown or matched in the log is that count's own, as it's saved now.
- Nothing tells the laundry what a note says, or that there is one: not a row, a search, the number found or the spreadsheet.
- A search finds a count, even a canceled one, if each word is in its title, its counter's name or its whole note. So a note never hides a count.
- A search's words are never printed, put in the page's address or left in the browser for the next account.

## Other rules that a user would notice
### Counts
- There's one guesthouse and one laundry, and a count has up to 999 of each kind.
- Counts take effect in the order of their dates, and within a day in the order that they were entered. So a same-day return that's entered before its bag can't settle that bag.
- Any count can be dated up to 90 days back. Entering or correcting one late changes the credits and statements that follow it.
- An unfinished count or correction, with its reason, stays on the device for that account until it's saved or discarded. A count from an earlier day waits for "Continue here", and keeps that day's date.
- Until the first count, even one that's later canceled, the overview and the delivery form tell those who count to enter the linen that's already out.

### Days and time zones
- A bag's age is in calendar days, in the guesthouse's time zone. A change to the usual or the agreed days also applies to bags that are already out.
- Counts keep their dates if the time zone is changed, even one whose day hasn't yet begun there. Such a delivery counts as today's in the gaps and the period, and such a bag isn't due, even with 0 usual days.

### What's probably lost
- The period's length is the agreed days less the usual days, plus 2. If that's over 31 days, its gaps are folded away until someone opens them.
- A day's gap goes by the counts dated up to it, and today's is as things stand. Every write-off counts in every day's gap, whenever it was agreed. Its pieces are left out of their bag, and if that bag wasn't yet due, or hadn't left, they come off the gap instead. No gap is below 0.
- Linen is coming back early if a delivery in the period was credited to a bag that wasn't due by the delivery's date. The overview then names linen that was out before the log began as a possible cause, and tells those who count to enter it.

### Proposals and write-offs
- Either side can propose a write-off for one bag's shortage of one kind, however young. They can also propose one for a kind's loss, which names no bag and is for 999 at most.
- Each shortage and each loss has one proposal at a time, and the two never answer each other. A different number from either side replaces the proposal. Whoever names the other side's number is asked to confirm.
- A proposal lapses for good as soon as its bag is owed fewer than that, or for a loss, as soon as the figure is lower. It also lapses if its author is disabled or given another role, or if it's open and the server starts without its contact on the list. That start leaves their declined proposals, and the refusals that they gave.
- The other side is emailed when a write-off is proposed, agreed or declined, but not when a proposal is withdrawn or lapses.
- A loss is written off from the bags that are owed that kind when it's agreed, oldest first, and stays with them. It has one mail and one row in the list. Each bag's story has its share, and the spreadsheet has a row for each.
- There are no quotas on proposals, their mail or corrections, since a nuisance can be disabled.

### Statements, the spreadsheet and printouts
- Statements and the spreadsheet date a write-off by the day that it was agreed, but never date a share before its bag.
- The latest statement is for the newest month that has a count or a write-off, if a change of time zone has taken the guesthouse back before that month.
- The spreadsheet leaves out canceled counts. Its last column has each count's whole note, and is empty for a write-off. A ' is put before whatever a spreadsheet would run as a formula or change as a number, such as =2+2 or 007. It can also go before a note's later lines, as in a list whose lines begin with a dash.
- A printout, of a count or of the log, leaves out the house notes. One of a search says only that it's part of the log.

### Notes and searches
- A count's row in the log shows two lines of its note at most, skipping blank ones. A note that's all blank counts as none.
- A search ignores capitals and accents, and part of a word is enough. It's refused if it's over 2,000 bytes, with its filters and order.
- Back returns to a search, but a reload or a sign-out forgets it. An older address that has a search's words loses them.

### Accounts
- Two addresses are the same, for signing in, resets, invitations and the laundry's list, if they differ in nothing but capitals and whether the domain has its xn-- spelling. A +tag or a look-alike letter makes another address, and weiß isn't weiss. Spaces round an address are dropped, and a blank entry in the list is skipped.
- An account shows its address as it was first typed. If older data has an account in each spelling, the password says which is meant. Where that doesn't decide it, as for a reset, it's the one that can sign in, and then the one that's spelled as typed.
- An invitation belongs to whoever last sent it. One from before senders were saved goes when any head housekeeper, even one who is only invited, is disabled or given another role. Whoever disables or demotes a head housekeeper is told which invitations went.
- A screen that was already loading when someone was disabled or demoted may still be answered, for up to about five seconds.
