// A slow, plain version of the app, written from SPEC.md, README.md and NOTES.md. It follows each
// piece by itself, with all the kinds in one heap. Keep it apart from the code that it checks.
import time
import ../share/linen { Counts, Direction, Kind }
import ./entry { Tally }
import ./write_off { Side }

// One bag's shortage of one kind.
pub data Target { bag: Int, kind: Kind }

// What a proposal is about. With no bag, that's what's probably lost of the kind.
pub data Subject { bag: Int?, kind: Kind }

pub type Request =
  | record(Direction, Tally)
  | correct(id: Int, Tally)
  | set_canceled(id: Int, Bool)
  | agree(Side, Subject, quantity: Int)
  | decline(Side, Subject)
  | withdraw(Side, Subject)
  | restart(is_contact_listed: Bool)
  | set_days(usual: Int, agreed: Int)
  | change_zone(is_going_west: Bool)

pub data Count { id: Int, direction: Direction, tally: Tally, is_canceled: Bool = false }
pub data Word { subject: Subject, side: Side, quantity: Int }
pub data Loss { target: Target, quantity: Int, date: time.Date }

// `words` are the open proposals, and `losses` each bag's part in the agreed write-offs.
pub data Model {
  today: time.Date,
  counts: List<Count> = [],
  words: List<Word> = [],
  losses: List<Loss> = [],
  is_contact_listed: Bool = true,
  usual_days: Int = 3,
  agreed_days: Int = 14,
}

pub fn Model.date_of(self, id: Int) -> time.Date { @counts[id - 1].tally.date }

// ## What became of each piece

pub type Fate =
  | out(bag: Int)
  | back(bag: Int, delivery: Int)
  | written_off(bag: Int)
  | extra(delivery: Int)

pub data Piece { kind: Kind, fate: Fate }

pub fn Model.standing_counts(self) -> List<Count> {
  @counts.filter(count => not count.is_canceled).sorted_by(count => count.tally.date)
}

// Lists the pieces in the order that they left, or that they came if they're extra.
pub fn Model.pieces(self) -> List<Piece> {
  var pieces = List<Piece>()
  for count in @standing_counts() {
    for kind in one_by_one(count.tally.counts) {
      if count.direction is :bag {
        lost = Piece { kind, fate: :written_off(count.id) }
        is_lost = pieces.count(it => it == lost) < @lost(Target { bag: count.id, kind })
        pieces.push(if is_lost { lost } else { Piece { kind, fate: :out(count.id) } })
      } else if pieces.find_where(it => it.kind == kind and it.fate is :out(_)) is some(oldest) {
        :out(bag) = pieces[oldest].fate else panic("it was found to be out")
        pieces[oldest].fate = :back(bag, count.id)
      } else {
        pieces.push(Piece { kind, fate: :extra(count.id) })
      }
    }
  }

  pieces
}

pub fn one_by_one(counts: Counts) -> List<Kind> {
  List.filled(counts.sheets, Kind.sheets)
    + List.filled(counts.towels, Kind.towels)
    + List.filled(counts.pillowcases, Kind.pillowcases)
}

// How many of each kind have this fate.
pub fn counts_with(pieces: [Piece], fate: Fate) -> Counts {
  kinds = pieces.filter(piece => piece.fate == fate).map(piece => piece.kind)
  Counts {
    sheets: kinds.count(kind => kind is :sheets),
    towels: kinds.count(kind => kind is :towels),
    pillowcases: kinds.count(kind => kind is :pillowcases),
  }
}

pub fn Model.owed(self, target: Target) -> Int {
  @pieces().count(piece => piece == Piece { kind: target.kind, fate: :out(target.bag) })
}

fn Model.lost(self, target: Target) -> Int {
  @losses.filter(loss => loss.target == target).sum(loss => loss.quantity)
}

// The pieces that were owed at the month's start, sent, returned, written off and owed at its end,
// and then the extras. A balance counts the pieces that were out, and isn't worked out from the
// rest.
pub fn Model.statement(self, kind: Kind, month: time.YearMonth) -> List<Int> {
  var trips = List<Trip>(), extra = 0
  for piece in @pieces().filter(piece => piece.kind == kind) {
    match piece.fate {
      :out(bag) => trips.push(Trip { began: @month_of(bag), ended: none })
      :back(bag, delivery) => trips.push(Trip { began: @month_of(bag), ended: @month_of(delivery) })
      :extra(delivery) => if @month_of(delivery) == month { extra += 1 }
      :written_off(_) => {}
    }
  }

  for loss in @losses.filter(loss => loss.target.kind == kind) {
    began = @month_of(loss.target.bag)
    trips.grow_by(loss.quantity, Trip {
      began,
      ended: max(began, loss.date.year_month()),
      is_lost: true,
    })
  }

  [
    trips.count(it => it.began < month and not (it.ended is some(ended) and ended < month)),
    trips.count(it => it.began == month),
    trips.count(it => it.ended == month and not it.is_lost),
    trips.count(it => it.ended == month and it.is_lost),
    trips.count(it => it.began <= month and not (it.ended is some(ended) and ended <= month)),
    extra,
  ]
}

// One piece's time at the laundry.
data Trip { began: time.YearMonth, ended: time.YearMonth?, is_lost: Bool = false }

fn Model.month_of(self, id: Int) -> time.YearMonth { @date_of(id).year_month() }

// ## What's probably lost

fn Model.days_out(self, bag: Int, day: time.Date) -> Int {
  day.day_number() - @date_of(bag).day_number()
}

fn Model.is_due(self, bag: Int, day: time.Date) -> Bool { @days_out(bag, day) >= @usual_days }

pub fn Model.period(self) -> List<time.Date> {
  length = @agreed_days - @usual_days + 2
  List.filled_by(length, ago => @today.plus_days(-ago) else panic("too far")).reversed()
}

// Goes through the log afresh, with just the counts that are dated up to that day.
pub fn Model.gap(self, kind: Kind, day: time.Date) -> Int {
  then = Model { ..self, counts: @counts.filter(it => day == @today or it.tally.date <= day) }
  owed = then.pieces().count(it => it.kind == kind and it.fate is :out(bag) and @is_due(bag, day))
  not_yet_due = @losses.filter(it => it.target.kind == kind and not @is_due(it.target.bag, day))
  max(0, owed - not_yet_due.sum(loss => loss.quantity))
}

pub fn Model.probably_lost(self, kind: Kind) -> Int {
  missing = @pieces().count(it => {
    it.kind == kind and it.fate is :out(bag) and @days_out(bag, @today) > @agreed_days
  })

  max(missing, @period().map(day => @gap(kind, day)).min() else panic("it has a day"))
}

pub fn Model.is_back_early(self) -> Bool {
  first_day = @period()[0]
  @pieces().any(piece => {
    :back(bag, delivery) = piece.fate else return false
    @date_of(delivery) >= first_day and not @is_due(bag, @date_of(delivery))
  })
}

// ## Requests

// Carries out the request, or returns false if the app should refuse it.
pub fn Model.accepts(edit self, request: Request) -> Bool {
  is_contacts = request is :agree(:laundry, _, _) | :decline(:laundry, _) | :withdraw(:laundry, _)
  if is_contacts and not @is_contact_listed { return false }
  match request {
    :record(direction, tally) => {
      if tally.counts == Counts {} or not @is_recent(tally.date) { return false }
      @counts.push(Count { id: @counts.size + 1, direction, tally })
    }
    :correct(id, tally) => {
      was = copy @counts[id - 1]
      if was.is_canceled or tally == was.tally or tally.counts == Counts {} { return false }
      if tally.date != was.tally.date and not @is_recent(tally.date) { return false }
      if not @would_keep_losses(id, tally.counts) { return false }
      @counts[id - 1].tally = tally
    }
    :set_canceled(id, is_canceled) => {
      if is_canceled and not @would_keep_losses(id, Counts {}) { return false }
      @counts[id - 1].is_canceled = is_canceled
    }
    :agree(side, subject, quantity) => {
      if quantity > @most_for(subject) { return false }
      is_agreed = @words.has(Word { subject, side: other(side), quantity })
      @words.retain(word => word.subject != subject)
      if is_agreed {
        for _ in 0..quantity {
          target = Target {
            bag: subject.bag else @oldest_bag_owed(subject.kind),
            kind: subject.kind,
          }

          @losses.push(Loss { target, quantity: 1, date: @today })
        }
      } else {
        @words.push(Word { subject, side, quantity })
      }
    }
    :decline(side, subject) => return @strikes_word(other(side), subject)
    :withdraw(side, subject) => return @strikes_word(side, subject)
    :restart(is_contact_listed) => {
      @is_contact_listed = is_contact_listed
      @words.retain(word => is_contact_listed or word.side is :guesthouse)
    }
    :set_days(usual, agreed) => {
      if agreed <= usual { return false }
      @usual_days = usual
      @agreed_days = agreed
    }
    :change_zone(is_going_west) => {
      @today = @today.plus_days(if is_going_west { -1 } else { 1 }) else panic("too far")
    }
  }

  @drop_lapsed_words()
  true
}

pub fn Model.wait(edit self, days: Int) {
  @today = @today.plus_days(days) else panic("too far")
  @drop_lapsed_words()
}

fn Model.drop_lapsed_words(edit self) {
  @words = @words.filter(word => word.quantity <= @most_for(word.subject))
}

fn Model.most_for(self, subject: Subject) -> Int {
  bag = subject.bag else return @probably_lost(subject.kind)
  @owed(Target { bag, kind: subject.kind })
}

fn Model.oldest_bag_owed(self, kind: Kind) -> Int {
  for piece in @pieces() {
    if piece.kind == kind and piece.fate is :out(bag) { return bag }
  }

  panic("more was probably lost than was owed")
}

pub fn other(side: Side) -> Side {
  if side is :laundry { :guesthouse } else { :laundry }
}

fn Model.is_recent(self, date: time.Date) -> Bool {
  0 <= @today.day_number() - date.day_number() <= 90
}

fn Model.would_keep_losses(self, bag: Int, counts: Counts) -> Bool {
  Kind.all.all(kind => @lost(Target { bag, kind }) <= one_by_one(counts).count(it => it == kind))
}

fn Model.strikes_word(edit self, side: Side, subject: Subject) -> Bool {
  at = @words.find_where(word => word.subject == subject and word.side == side) else return false
  @words.remove(at)
  true
}
