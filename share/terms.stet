// What the guesthouse has agreed with its laundry, and what that makes of a bag's age.

pub type Days = Int where 0 <= it <= 365, "Enter a number of days from 0 to 365."

pub type BusinessName = Text
  where not it.is_blank() and it.char_count() <= 60, "Enter a name of up to 60 characters."

pub data Terms {
  guesthouse: BusinessName = "The guesthouse",
  laundry: BusinessName = "The laundry",
  due_days: Days = 3,
  missing_days: Days = 14,
  time_zone: Text = "UTC",
}

pub table Standing | title: Str {
  washing          | "In the wash"
  late             | "Running late"
  missing          | "Missing"
}

// `age` is how many days ago the pieces were sent.
pub fn Terms.standing(self, age: Int) -> Standing {
  claim (result is :missing) == (age > @missing_days)
  claim (result is :late) == (@due_days < age <= @missing_days)

  if age > @missing_days { return :missing }
  if age > @due_days { :late } else { :washing }
}

expect [0, 3, 4, 14, 15].map(age => Terms {}.standing(age))
  == [:washing, :washing, :late, :late, :missing]

// How many days, up to and including today, a gap has to last for its pieces to be probably lost.
pub fn Terms.period_days(self) -> Int { @missing_days - @due_days + 2 }

expect Terms {}.period_days() == 13
