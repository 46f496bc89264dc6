// Plays drawn histories through the real mutations and through the model, and compares every figure
// that the app can show. There's no server in between, so that many histories can be tried.
import calls { Edit, Seen }
import server/backend { User }
import server/saved_state
import ../share/linen { Counts }
import ../share/roles { Role }
import ../share/terms { Standing, Terms }
import ./agreement
import ./amending { Revision }
import ./counting
import ./entry { Tally }
import ./figures { KindRow }
import ./losses { Estimate }
import ./model { Count, Fate, Model, Request, Subject, Target, counts_with, other }
import ./shortages
import ./spreadsheet { month_total }
import ./statements
import ./story
import ./write_off { Side }
import ./writing_off { Position }
import ./laundry_emails
import ./helpers/fakes { lena_id, tx_by }
import ./helpers/steps { days_ago, miscounted, receive, send, tally }

test "whatever is counted, corrected and agreed, every figure is the model's" (steps: [Step; 28]) {
  set_time_limit(2m)
  play_both(steps)
}

// Few of those histories have a loss that isn't simply missing, so these begin with steady traffic.
test "after weeks of bags and deliveries, losses are written off as in the model" (
  rounds: [Round; 7],
  steps: [(Step, LossProposal); 6],
) {
  set_time_limit(2m)
  weeks = rounds.flat_map(round => [
    Step.send(Drawn { age: :no_time, sheets: 5, towels: 2, pillowcases: 0 }),
    :wait(:due),
    :receive(Drawn { age: :no_time, sheets: round.sheets, towels: round.towels, pillowcases: 0 }),
  ])

  play_both(weeks + steps.flat_map(((step, proposal)) => [Step.propose_loss(proposal), step]))
}

fn play_both(steps: [Step]) {
  var app = App {}, expected = Model { today: days_ago(0) }
  for step in steps {
    if step is :wait(span) {
      app.now += 24h * span.days
      expected.wait(span.days)
    }

    if step is :change_zone {
      request = Request.change_zone(app.db.agreement.terms.time_zone == "UTC")
      expect app.accepts(request) and expected.accepts(request)
    }

    for request in requests_for(step, expected) {
      before = copy app
      expect app.accepts(request) == expected.accepts(request)
      check_loss_written_off(before, app, request)
    }

    check_overview(app, expected)
    check_losses(app, expected)
    check_latest_statement(app)
  }

  check_statements(app, expected)
  check_shortages(app, expected)
  for count in expected.counts { check_story(app, expected, count) }
  for span in Span.all { check_preview(app, expected, span.before(expected.today)) }
}

// ## Gaps that no screen shows, since the figure is 0

// This is the log that src/losses.tests begins with.
fn seven_bags(brought: [Int]) -> List<Request> {
  List.filled_by(7, i => Request.record(:bag, tally(21 - 3 * i, sheets: 20)))
    + List.filled_by(6, i => Request.record(:delivery, tally(18 - 3 * i, sheets: brought[i])))
}

fn sheets_gaps_after(requests: [Request]) -> List<Int> {
  var app = App {}
  for request in requests { expect app.accepts(request) }
  Estimate(app.db, :sheets, ledger_of(app.db, :sheets), days_ago(0)).gaps.map(gap => gap.pieces)
}

test "the gap is 0 on the days that the laundry had caught up" {
  expect sheets_gaps_after(seven_bags([15, 20, 20, 20, 25, 15]))
    == [5, 5, 5, 5, 5, 5, 0, 0, 0, 5, 5, 5, 25]
}

test "a share from the newest bag also comes off the gaps from before it left" {
  loss = Subject { bag: none, kind: :sheets }
  then: List<Request> = [
    :agree(:guesthouse, loss, 5),
    :record(:delivery, tally(0, sheets: 17)),
    :agree(:laundry, loss, 5),
  ]
  expect sheets_gaps_after(seven_bags([15, 20, 20, 20, 20, 20]) + then) == List.filled(12, 0) + [3]
}

// ## Drawing a history

// These fall on each side of the terms' limits, and of a month's end.
table Span       | days: Int {
  no_time        | 0
  a_day          | 1
  due            | 3
  just_late      | 4
  nearly_missing | 14
  just_missing   | 15
  a_month        | 31
}

fn Span.before(self, day: time.Date) -> time.Date { day.plus_days(-@days) else panic("too far") }

type Few = Int where 0 <= it <= 5
type Asked = Int where 1 <= it <= 3
data Drawn { age: Span, sheets: Few, towels: Few, pillowcases: Few }

// What comes back of a bag of 5 sheets and 2 towels.
data Round { sheets: Few, towels: Few } where sheets >= 3 and towels <= 3

// One side proposes to write off a loss, and the other may agree at once.
data LossProposal { pick: u8, side: Side, quantity: Few, is_agreed: Bool } where quantity > 0

// `pick` chooses among the counts, the pieces that are out or the proposals.
type Step =
  | send(Drawn)
  | receive(Drawn)
  | correct(pick: u8, Drawn)
  | cancel_or_restore(pick: u8)
  | propose(pick: u8, Side, Asked)
  | write_off(pick: u8, Side, Asked)
  | propose_loss(LossProposal)
  | answer(pick: u8, Side, Answer)
  | wait(Span)
  | change_zone
  | set_days(usual: Few, more: Few)
  | restart(is_contact_listed: Bool)

type Answer = agree | counter(Asked) | decline | withdraw

fn Drawn.on(self, today: time.Date) -> Tally {
  Drawn { age, sheets, towels, pillowcases } = self
  Tally { date: age.before(today), counts: Counts { sheets, towels, pillowcases } }
}

fn picked<T: Copy + Owned>(choices: [T], pick: u8) -> T? {
  if choices.is_empty() { none } else { choices[pick % choices.size] }
}

fn requests_for(step: Step, so_far: Model) -> List<Request> {
  match step {
    :send(drawn) => [:record(:bag, drawn.on(so_far.today))]
    :receive(drawn) => [:record(:delivery, drawn.on(so_far.today))]
    :correct(pick, drawn) => {
      count = picked(so_far.counts, pick) else return []
      [:correct(count.id, drawn.on(so_far.today))]
    }
    :cancel_or_restore(pick) => {
      count = picked(so_far.counts, pick) else return []
      [:set_canceled(count.id, not count.is_canceled)]
    }
    :propose(pick, side, quantity) => {
      Target { bag, kind } = picked(short_targets(so_far), pick) else return []
      [:agree(side, Subject { bag, kind }, quantity)]
    }
    :write_off(pick, side, quantity) => {
      target = picked(short_targets(so_far), pick) else return []
      subject = Subject { bag: target.bag, kind: target.kind }
      [:agree(side, subject, quantity), :agree(other(side), subject, quantity)]
    }
    :propose_loss(LossProposal { pick, side, quantity, is_agreed }) => {
      target = picked(short_targets(so_far), pick) else return []
      sides: List<Side> = if is_agreed { [side, other(side)] } else { [side] }
      sides.map(it => Request.agree(it, Subject { bag: none, kind: target.kind }, quantity))
    }
    :answer(pick, side, answer) => {
      word = picked(so_far.words, pick) else return []
      match answer {
        :agree => [:agree(side, word.subject, word.quantity)]
        :counter(quantity) => [:agree(side, word.subject, quantity)]
        :decline => [:decline(side, word.subject)]
        :withdraw => [:withdraw(side, word.subject)]
      }
    }
    :restart(is_contact_listed) => [:restart(is_contact_listed)]
    :set_days(usual, more) => [:set_days(usual, usual + more)]
    :wait(_) | :change_zone => []
  }
}

// The oldest come first.
fn short_targets(expected: Model) -> List<Target> {
  var targets = List<Target>()
  for piece in expected.pieces() {
    :out(bag) = piece.fate else continue
    target = Target { bag, kind: piece.kind }
    if not targets.has(target) { targets.push(target) }
  }

  targets
}

// ## The app

data App { db: State = state.with_lena_listed(), now: Moment = days_ago(0).start_of_day() + 9h }

fn ann() -> User { backend.fake_user("ann") }

// Makes one change as the store would, and expects it to keep every rule.
fn App.accepts(edit self, request: Request) -> Bool {
  (name, role): (Text, Role) = match request {
    :agree(side, _, _) | :decline(side, _) | :withdraw(side, _) => if side is :laundry {
      (lena_id(), Role.laundry)
    } else {
      ("hana", Role.head)
    }
    :set_days(_, _) | :change_zone(_) => ("hana", Role.head)
    :restart(_) => ("", Role.housekeeper)
    else => ("ann", Role.housekeeper)
  }

  @now += 1s  // A fake Tx has no counter, so only the time keeps its ids apart.
  var db = copy @db, tx = tx_by(name, @now, role.rank)
  mutate(backend.fake_user(name), edit db, edit tx, request) catch _ { return false }
  saved_state.run_rules(@db, db, edit tx)
  expect tx.broken_rule is none
  @db = db
  true
}

fn mutate(user: User, edit db: State, edit tx: saved_state.Tx, request: Request) {
  match request {
    :record(direction, tally) => _ = counting.record(user, edit db, edit tx, direction, tally)
    :correct(id, tally) => {
      change = miscounted(db.entries.get(id)?.tally else panic("no such count"), tally)
      _ = amending.correct(user, edit db, edit tx, id, change)
    }
    :set_canceled(id, is_canceled) => {
      seen = Seen.of(Revision(id, db.entries.get(id) else panic("no such count")))
      amending.set_canceled(user, edit db, edit tx, seen, is_canceled, "A slip")
    }
    :agree(_, subject, quantity) => {
      seen = seen_now(db, tx.now, subject)
      _ = writing_off.agree(user, edit db, edit tx, seen, quantity)
    }
    :decline(_, subject) => {
      seen = seen_now(db, tx.now, subject)
      writing_off.decline(user, edit db, edit tx, seen, "No")
    }
    :withdraw(_, subject) => {
      seen = seen_now(db, tx.now, subject)
      writing_off.withdraw(user, edit db, edit tx, seen)
    }
    :restart(is_contact_listed) => {
      listed: Text = if is_contact_listed { "lena@example.com" } else { "max@example.com" }
      laundry_emails.relist(edit db, tx.members, [listed])
    }
    :set_days(due_days, missing_days) => {
      change = Edit.of(db.agreement.terms, Terms { ..db.agreement.terms, due_days, missing_days })
      _ = agreement.change(user, edit db, edit tx, change)
    }
    :change_zone(is_going_west) => {
      // At nine in the morning in UTC, it's still the day before in Honolulu.
      time_zone: Text = if is_going_west { "Pacific/Honolulu" } else { "UTC" }
      change = Edit.of(db.agreement.terms, Terms { ..db.agreement.terms, time_zone })
      _ = agreement.change(user, edit db, edit tx, change)
    }
  }
}

fn seen_now(db: State, now: Moment, subject: Subject) -> Seen<Position> {
  Subject { bag: bag_id, kind } = subject
  most = match bag_id {
    some(id) => Int(Books(db).owed.counts_for(id).get(kind))
    none => figures.overview(ann(), db, now).kinds[Int(kind)].probably_lost
  }

  Seen.of(Position { bag_id, kind, most, proposal_id: db.open_proposal(bag_id, kind)?.id })
}

// ## What it shows

fn standing_of(expected: Model, bag: Int) -> Standing {
  days_out = expected.today.day_number() - expected.date_of(bag).day_number()
  if days_out <= expected.usual_days { return :washing }
  if days_out <= expected.agreed_days { :late } else { :missing }
}

fn check_overview(app: App, expected: Model) {
  (shown, pieces) = (figures.overview(ann(), app.db, app.now), expected.pieces())
  expect shown.bags.map(bag => (bag.label.id, bag.standing, bag.owed))
    == expected.standing_counts()
      .map(bag => (bag.id, standing_of(expected, bag.id), counts_with(pieces, :out(bag.id))))
      .filter(bag => bag.2 != Counts {})

  var extras = expected.standing_counts()
    .reversed()
    .map(delivery => (delivery.id, counts_with(pieces, :extra(delivery.id))))
    .filter(delivery => delivery.1 != Counts {})
  extras.truncate(5)
  expect shown.latest_extras.map(it => (it.label.id, it.counts)) == extras
  expect shown.is_back_early == expected.is_back_early()

  expect shown.kinds == Kind.all.map(kind => {
    fates = pieces.filter(piece => piece.kind == kind).map(piece => piece.fate)
    out = fates.filter_map(fate => if fate is :out(bag) {
      some(standing_of(expected, bag))
    } else {
      none
    })

    KindRow {
      kind,
      washing: out.count(it => it is :washing),
      late: out.count(it => it is :late),
      missing: out.count(it => it is :missing),
      owed: out.size,
      probably_lost: expected.probably_lost(kind),
      extra: fates.count(fate => fate is :extra(_)),
    }
  })
}

fn check_shortages(app: App, expected: Model) {
  shown = shortages.list(ann(), app.db, app.now)
  expect shown.map(it => (it.position.bag_id, it.position.kind))
    == short_targets(expected).map(it => (some(it.bag), it.kind))
  for i, target in short_targets(expected) {
    expect shown[i].position.most == expected.owed(target)
    word =
      expected.words.first_where(it => it.subject == Subject { bag: target.bag, kind: target.kind })
    expect (shown[i].position.proposal_id is none) == (word is none)
    if word is some(open) {
      expect shown[i].offer?.side == open.side and shown[i].offer?.quantity == open.quantity
    }
  }

  for count in expected.counts {
    for kind in Kind.all {
      expect owed_to(app.db, count.id, kind) == expected.owed(Target { bag: count.id, kind })
    }
  }
}

fn check_losses(app: App, expected: Model) {
  shown = shortages.probably_lost(ann(), app.db, app.now)
  expect shown.map(it => it.position.kind)
    == Kind.all.filter(kind => expected.probably_lost(kind) > 0)
  for loss in shown {
    kind = loss.position.kind
    expect loss.estimate.probably_lost == expected.probably_lost(kind)
    expect loss.estimate.gaps.map(gap => (gap.date, gap.pieces))
      == expected.period().map(day => (day, expected.gap(kind, day)))
    word = expected.words.first_where(it => it.subject == Subject { bag: none, kind })
    expect (loss.position.proposal_id is none) == (word is none)
    if word is some(open) {
      expect loss.offer?.side == open.side and loss.offer?.quantity == open.quantity
    }
  }

  // Nor is any proposal left open that the screen has no place for.
  expect app.db.pending.all().values().count(it => it.refusal is none) == expected.words.size
}

// This doesn't go by the model, which could share a mistake in the rules for the gaps.
fn check_loss_written_off(before: App, after: App, request: Request) {
  :agree(_, Subject { bag: none, kind }, quantity) = request else return
  if after.db.write_offs.size() == before.db.write_offs.size() { return }
  was = copy figures.overview(ann(), before.db, before.now).kinds[Int(kind)]
  now = copy figures.overview(ann(), after.db, after.now).kinds[Int(kind)]
  expect (was.probably_lost - now.probably_lost, was.owed - now.owed) == (quantity, quantity)
}

fn check_story(app: App, expected: Model, count: Count) {
  (shown, pieces, id) =
    (story.of_entry(ann(), app.db, app.now, count.id), expected.pieces(), count.id)
  is_bag = count.direction is :bag
  remainder = counts_with(pieces, if is_bag { :out(id) } else { :extra(id) })

  var lines: List<(Int?, Counts)> = [(none, count.tally.counts)]
  for it in expected.standing_counts() {
    fate: Fate = if is_bag { :back(id, it.id) } else { :back(it.id, id) }
    lines.push((it.id, counts_with(pieces, fate)))
  }

  lines.push((none, counts_with(pieces, :written_off(id))))
  lines.retain(line => line.1 != Counts {})
  if not count.is_canceled { lines.push((none, remainder)) }
  expect shown.lines.map(line => (line.link_id, line.counts)) == lines

  expect shown.row.status.name == match (count.is_canceled, is_bag, remainder == Counts {}) {
    (true, _, _) => "canceled"
    (_, true, true) => "settled"
    (_, true, false) => standing_of(expected, id).name
    (_, false, true) => "credited"
    (_, false, false) => "extra"
  }
}

// The delivery form shows what was owed at the end of its day.
fn check_preview(app: App, expected: Model, day: time.Date) {
  shown = counting.day_so_far(ann(), app.db, :delivery, day)
  for i, kind in Kind.all {
    bags = expected.pieces()
      .filter(piece => piece.kind == kind)
      .filter_map(piece => match piece.fate {
        :out(bag) => some(bag)
        :back(bag, delivery) if expected.date_of(delivery) > day => some(bag)
        else => none
      })

    expect shown.owed[i].flat_map(share => List.filled(share.quantity, share.bag.id))
      == bags.filter(bag => expected.date_of(bag) <= day)
  }
}

fn check_latest_statement(app: App) {
  closing = copy statements.of_month(ann(), app.db, app.now, none).lines[4].counts
  expect figures.overview(ann(), app.db, app.now).kinds.map(row => row.owed)
    == [closing.sheets, closing.towels, closing.pillowcases]
}

// Pages back from the latest statement, which has to lead to every month that has a count.
fn check_statements(app: App, expected: Model) {
  var shown = statements.of_month(ann(), app.db, app.now, none)
  expect shown.month >= expected.today.year_month() and shown.next is none
  loop {
    month = shown.month
    expect shown.lines.map(line => line.counts.sheets) == expected.statement(:sheets, month)
    expect shown.lines.map(line => line.counts.towels) == expected.statement(:towels, month)
    expect shown.lines.map(line => line.counts.pillowcases)
      == expected.statement(:pillowcases, month)
    check_spreadsheet(app, expected, month)
    expect (shown.previous is not none)
      == expected.standing_counts().any(it => it.tally.date.year_month() < month)
    if shown.previous is none { return }
    shown = statements.of_month(ann(), app.db, app.now, shown.previous)
    expect shown.next == month
  }
}

fn check_spreadsheet(app: App, expected: Model, month: time.YearMonth) {
  for kind in Kind.all {
    [_, sent, back, lost, _, extra] = expected.statement(kind, month) else panic("it has six lines")
    expect month_total(app.db, month, "Sent", kind) == sent
    expect month_total(app.db, month, "Delivered", kind) == back + extra
    expect month_total(app.db, month, "Written off", kind) == lost
  }
}
