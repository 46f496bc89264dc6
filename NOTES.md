# Notes

## Rules that must always hold
### Who may see and do what
| | Housekeeper | Head housekeeper | Laundry contact |
|-|-|-|-|
| See the figures, the log, write-offs and statements | yes | yes | yes |
| Count a bag out or a delivery in | yes | yes | no |
| Correct or cancel a count | their own | any | no |
| Read and write the guesthouse's notes | yes | yes | no |
| Propose, agree to or decline a write-off | no | for the guesthouse | for the laundry, if listed |
| See the address that agreed a write-off for the laundry | no | yes | yes |
| Set the agreed days, see other email addresses, invite people and give roles | no | yes | no |

Nobody joins without an invitation, and a visitor sees nothing. Nothing is saved in a role that its author has lost, even if it was already on its way.

- Disabling or demoting a head housekeeper ends every unaccepted invitation of theirs, for good.
- An invitation or a reset link goes only to the address that it's for, and no other mailbox passes for a listed one.

### Returns
- A return always settles the oldest bag that's still owed that kind. A towel never settles a sheet.
- What comes back beyond what was owed is shown separately, as extra. It never settles a bag that's sent later.
- Every piece that was sent is back, written off or still out, and is only counted once.
- A piece is missing once it has been out for more than the agreed number of days.
- A kind's "Probably lost" figure is never less than what's missing, or more than what's owed.

### Write-offs
- A write-off counts only when the laundry and the head housekeeper have agreed to the same quantity.
- An account speaks for the laundry only if it has the contact's role, and its address is listed in the server's setting LAUNDRY_EMAILS. Nothing in the app changes that list, and being on it gives no role.
- Nothing that the guesthouse's people can do in the app, with any number of accounts, makes a new write-off without the consent of an account whose address is listed.
- Changing the list never changes an agreed write-off, or any count of pieces.
- Nobody agrees in someone else's name, and one account can't agree for both sides.
- Nobody writes off more than a bag is still owed.
- No loss is written off twice. Settling one never takes more than the figure, and lowers both the figure and the total owed by exactly the agreed quantity.
- A write-off is saved whole or not at all. Its shares add up to the quantity that both sides agreed.
- An agreed write-off is never changed or removed, and its bag can't be canceled or corrected to fewer pieces than were written off.

### The log
- No count is ever erased. A correction or a cancellation keeps what was there, and says who changed it and why.
- No count is empty, or dated in the future.
- A note that's shown or matched in the log is that count's own, as it's saved now.
- A note never hides a count from a search. One that has each word in its title or its counter's name is always found.
- Nothing tells the laundry what a note says, or that there is one: not a row, a search, the number found or the spreadsheet.
- Nothing that's printed, or left in the browser for the next account, shows a word that was searched for.

## Other rules that a user would notice
- There are three kinds (sheets, towels and pillowcases), one guesthouse and one laundry.
- Counts take effect in the order of their dates, and within a day in the order that they were entered.
- A bag's age is in calendar days, in the guesthouse's time zone. Counts keep their dates if that zone is changed, even one whose day hasn't yet begun there.
- Pieces are in the wash until the laundry's usual days have passed, and then running late until they're missing. Those limits start at 3 and 14 days, and a change also applies to bags that are already out.
- A count has up to 999 of each kind, and can be dated up to 90 days back. Entering or correcting one late changes the credits and statements that follow it.
- An unfinished count or correction stays on the device, for that account, until it's saved or discarded. That includes a correction's reason. A count from an earlier day waits for "Continue here", and keeps that day's date.
- Either side can propose a write-off, for one bag's shortage of one kind, however young. They can also propose to settle a kind's loss, from 1 up to its figure and 999 at most, naming no bag. Each shortage and each kind's loss has one proposal at a time, and the two never answer each other. A different number from either side replaces the proposal. Whoever names the other side's number is asked to confirm, since that's final.
- A proposal lapses for good if its bag is no longer owed that many. One that names no bag does so as soon as the figure is below it, whether through a count, the terms or another write-off. Either sort lapses if its author is disabled or given another role. When the server starts, an open proposal by a contact who isn't listed lapses too, for good. A declined one stays, and so does a refusal that they gave.
- Two addresses are the same, for signing in, resets, invitations and the laundry's list, if they differ in nothing but capitals and whether the domain has its xn-- spelling. A +tag or a look-alike letter makes another address, and weiß isn't weiss. Spaces round an address are dropped, and a blank entry in the list, as after a last comma, is skipped.
- An account shows its address as it was first typed. If older data has an account in each spelling, the password says which is meant. Where that doesn't settle it, as for a reset, it's the one that can sign in, and then the one that's spelled as typed.
- A settled loss comes from the bags that are owed that kind when it's agreed, oldest first, and stays with them. It has one mail and one row in the list. Each bag's story has its share, and the spreadsheet has a row for each.
- A write-off is final, even if its pieces turn up or an earlier delivery is entered afterward. Those pieces settle the next bag, or are extra.
- Statements and the spreadsheet date a write-off by the day that it was agreed, but never date a share before its bag.
- The latest statement ends at the overview's total. If a change of time zone takes the guesthouse back into last month, it's still for the newest month that has a count or a write-off.
- A small loss may never become missing, since each newer bag makes it up while deliveries keep coming.
- A kind's "Probably lost" figure is the smallest gap in the period, or the number missing if that's more. The period ends today, and its length is the agreed days less the usual days, plus 2.
- A bag is due once it has been out the usual days or more. A day's gap is what the bags due by then were still owed at its end, going by the counts dated up to it. Today's is as things stand.
- Every write-off counts in every day's gap, whenever it was agreed. Its pieces are left out of their bag, and if that bag wasn't yet due, or hadn't left, they come off the gap instead. No gap is below 0.
- If the period is over 31 days, its gaps are folded away until someone opens them.
- The overview says that linen is coming back early if a delivery in the period was credited to a bag that wasn't due by the delivery's date. It names linen that was out before the log began as a possible cause, and tells those who count to enter it.
- Until the first count, even one that's later canceled, the overview and the delivery form tell those who count to enter the linen that's already out.
- If a change of time zone leaves a delivery dated after today, the gaps and the period count it as today's. A bag that's dated after today isn't due, even with 0 usual days.
- The other side is emailed when a write-off is proposed, agreed or declined, but not when a proposal is withdrawn or lapses.
- An invitation belongs to whoever last sent it. One from before senders were saved goes when "Disable" or a change of role is used on any head housekeeper, even one who is only invited. Whoever did that is told the addresses, and accepted accounts stay.
- There are no quotas on proposals, their mail or corrections. Everyone is invited, and a nuisance can be disabled.
- A screen that was already loading when someone was disabled or demoted may still be answered, for up to about five seconds. Even then, the laundry gets no note.
- A count's row in the log shows two lines of its note at most, skipping blank ones. A note that's all blank counts as none.
- A search finds a count, even a canceled one, if each word is somewhere in its title, its counter's name or its whole note. Capitals and accents are ignored, and part of a word is enough.
- A search of the log, with its filters, is refused if it's over 2,000 bytes.
- The spreadsheet leaves out canceled counts. Its last column has each count's whole note, and is empty for a write-off. A ' is put before whatever a spreadsheet would run as a formula or change as a number, such as =2+2 or 007.
- A printout, of a count or of the log, leaves out the house notes. A printout of a search says only that it's part of the log.
- A search's words are never in the page's address, and an older address that has them loses them. Back returns to a search, but a reload or a sign-out forgets it.
