// An entry in the log: one bag that went out, or one delivery that came back.
import time
import server/saved_state { Tx }
import ../share/linen { Counts, Direction }
import ../share/settling { Label }

// Who did something, and when.
pub data Stamp { user_id: Text, at: Moment }

pub fn Stamp.new(tx: Tx) -> Stamp { Stamp { user_id: tx.user_id, at: tx.now } }

// What a housekeeper counted, and the day that it left or arrived.
pub data Tally { date: time.Date, counts: Counts }

pub type Reason = Text
  where not it.is_blank() and it.char_count() <= 200, "Give a reason, in up to 200 characters."

pub table Change | title: Str {
  corrected      | "Corrected"
  canceled       | "Canceled"
  restored       | "Restored"
}

// `was` is what the entry said before.
pub data Amendment { change: Change, was: Tally, reason: Reason, stamp: Stamp }

// Bags and deliveries are each numbered from 1, and that's what people call them by.
pub data Entry {
  direction: Direction,
  number: Int,
  tally: Tally,
  counted: Stamp,
  amendments: List<Amendment> = [],
} where tally.counts.total() > 0

pub fn Entry.title(self) -> Text { "{@direction.title} {@number}" }

pub fn Entry.label(self, id: Int) -> Label { Label { id, number: @number, date: @tally.date } }

pub fn Entry.is_canceled(self) -> Bool { @amendments.last()?.change == :canceled }

// Whether this is `previous` with one more amendment, which keeps its tally and is by this user.
pub fn Entry.amends(self, previous: Entry, user_id: Str) -> Bool {
  latest = @amendments.last() else return false
  @direction == previous.direction
    and @number == previous.number
    and @counted == previous.counted
    and @amendments[..@amendments.size - 1] == previous.amendments
    and latest.was == previous.tally
    and latest.stamp.user_id == user_id
}
