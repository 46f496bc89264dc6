// The kinds of linen, and counts of them.

pub table Kind | singular: Str | title: Str {
  sheets       | "sheet"       | "Sheets"
  towels       | "towel"       | "Towels"
  pillowcases  | "pillowcase"  | "Pillowcases"
}

// Gives "1 sheet" or "3 sheets".
pub fn Kind.counted(self, quantity: Int) -> Text { "{quantity.with_noun(@singular, @name)}" }

// No bag holds more, so a larger number is a slip of the finger.
pub type Pieces = Int where 0 <= it <= 999, "Enter a whole number from 0 to 999."

pub data Counts { sheets: Pieces = 0, towels: Pieces = 0, pillowcases: Pieces = 0 }

pub fn Counts.get(self, kind: Kind) -> Pieces {
  match kind {
    :sheets => @sheets
    :towels => @towels
    :pillowcases => @pillowcases
  }
}

pub fn Counts.set(edit self, kind: Kind, quantity: Pieces) {
  claim every other: Kind {
    @get(other) == if other == kind { quantity } else { (old self).get(other) }
  }

  match kind {
    :sheets => @sheets = quantity
    :towels => @towels = quantity
    :pillowcases => @pillowcases = quantity
  }
}

pub fn Counts.total(self) -> Int { @sheets + @towels + @pillowcases }

// Gives "12 sheets, 1 towel", leaving out the kinds that there are none of.
pub fn Counts.in_words(self) -> Text {
  Kind.all.filter(kind => @get(kind) > 0).map(kind => kind.counted(@get(kind))).join(", ")
}

expect Counts { sheets: 12, pillowcases: 1 }.in_words() == "12 sheets, 1 pillowcase"

// A bag goes out to the laundry, and a delivery comes back from it.
pub table Direction | title: Str {
  bag               | "Bag"
  delivery          | "Delivery"
}
