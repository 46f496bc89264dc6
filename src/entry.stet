// An entry in the log: one bag that went out, or one delivery that came back.
import time
import ../share/linen { Counts, Direction }
import ../share/settling { Label }

// Who did something, and when.
pub data Stamp { user_id: Text, at: Moment }

// What a housekeeper counted, and the day that it left or arrived.
pub data Tally { date: time.Date, counts: Counts }

// Bags and deliveries are each numbered from 1, and that's what people call them by.
pub data Entry { direction: Direction, number: Int, tally: Tally, counted: Stamp }
  where tally.counts.total() > 0

pub fn Entry.title(self) -> Text { "{@direction.title} {@number}" }

pub fn Entry.label(self, id: Int) -> Label { Label { id, number: @number, date: @tally.date } }
