// Plays generated steps on the server and on a plain model of NOTES.md, and compares what everyone
// is then sent. The model calls none of the app's own counting.
import calls { Edit, Seen }
import server/scenarios { TestClient, anonymous, checkpoint, move_clock, wait }
import ../share/pricing { Price, RunSize, breaks_of }
import ../share/proposal { Proposal }
import ../share/tally { Answer }
import ./account { joined }
import ./answers
import ./closing
import ./designs
import ./group_buys
import ./helpers/actions { answering, disable, enabled, restart, set_hidden }
import ./helpers/mailbox { after_earlier_mail, last_mail_to, mails_to }
import ./helpers/queries { buy_phase, buyer_lines }
import ./helpers/samples { board, march }
import ./helpers/stages { opened }
import ./main { play }
import ./pledges
import ./surveys { Run }

const breaks: [(RunSize, Price)] = [(2, 400), (4, 320), (6, 250)]
const max_per_person = 4

type Member = ann | bo | cy
type Units = Int where 1 <= it <= max_per_person + 1

// Each is at a break's price, or a cent below it.
table Limit     | price: Price {
  at_lowest     | 250
  at_middle     | 320
  at_highest    | 400
  below_lowest  | 249.99
  below_middle  | 319.99
  below_highest | 399.99
}

type Step = give(Member, Units, Limit) | withdraw(Member) | disable_or_enable(Member) | crash
type Steps = List<Step> where it.size <= 8
type Ending = on_time | early | canceled

data Model {
  answers: List<Answer?> = [none, none, none],  // by member
  is_disabled: List<Bool> = [false, false, false],
  is_open: Bool = true,
  counted: List<Answer?> = [],  // the answers of those who weren't disabled when it ended
}

fn Model.answers_of_enabled(self) -> List<Answer?> {
  List.filled_by(3, i => if @is_disabled[i] { none } else { @answers[i] })
}

// The status of the reply to a member's change.
fn Model.status(self, who: Member, is_fair: Bool) -> Int {
  if @is_disabled[Int(who)] { 401 } else if is_fair { 200 } else { 400 }
}

fn Model.wanted_at(self, price: Price) -> Int {
  var wanted = 0
  for given in @counted {
    if given is some(answer) and answer.limit >= price { wanted += answer.quantity }
  }

  wanted
}

fn Model.run(self) -> Run? {
  for (minimum, price) in reverse breaks {
    units = @wanted_at(price)
    if units >= minimum { return Run { minimum, price, units } }
  }

  none
}

fn Model.disable_or_enable(edit self, who: Member, edit members: List<TestClient>) {
  if not @is_open { wait(2m) }  // for the mail, which skips whoever is disabled as it goes
  if @is_disabled[Int(who)] { members[Int(who)] = enabled(who.name) } else { disable(who.name) }
  @is_disabled[Int(who)] = not @is_disabled[Int(who)]
}

fn Model.play_step(edit self, step: Step, id: Str, edit members: List<TestClient>) {
  since = checkpoint()
  match step {
    :give(who, quantity, limit) => {
      answer = Answer { quantity, limit: limit.price }
      giving = Server.answers.give(id, Edit.of(@answers[Int(who)], some(answer)))
      status = @status(who, @is_open and quantity <= max_per_person)
      expect members[Int(who)].post_call(giving).status() == status
      if status == 200 { @answers[Int(who)] = answer }
    }
    :withdraw(who) => if @answers[Int(who)] is some(answer) {
      withdrawing = Server.answers.withdraw(id, Seen.of(answer))
      status = @status(who, @is_open)
      expect members[Int(who)].post_call(withdrawing).status() == status
      if status == 200 { @answers[Int(who)] = none }
    }
    :disable_or_enable(who) => @disable_or_enable(who, edit members)
    :crash => restart()
  }

  expect members.map(member => member.send(Server.answers.mine(id))) == @answers_of_enabled()

  // Whether it's accepted or refused, nothing in the log ties a member to this interest check.
  expect not since.was_logged(id)
}

test "an interest check turns out as a plain model says" (
  first_answers: [(Units, Limit); 3],
  changes: Steps,
  ending: Ending,
  too_late: Steps,
) with scenarios {
  set_time_limit(5m)
  play(() => {
    dee = joined("dee")
    var members = Member.all.map(member => joined(member.name))
    offered = Proposal { ..board(), breaks: breaks_of(breaks), max_per_person }
    (id, since) = (opened(dee, offered, closing_day: 1), checkpoint())
    var model = Model {}
    for i, (quantity, limit) in first_answers {
      model.play_step(:give(Member.all[i], quantity, limit), id, edit members)
    }

    for step in changes { model.play_step(step, id, edit members) }
    expect dee.send(Server.closing.report(id)) is none

    match ending {
      :on_time => wait(3h)
      :early => dee.send(Server.closing.close_early(id))
      :canceled => dee.send(Server.designs.cancel(id))
    }

    model.is_open = false
    model.counted = model.answers_of_enabled()
    for step in too_late { model.play_step(step, id, edit members) }
    wait(2m)

    report = dee.send(Server.closing.report(id))
    phase = anonymous().send(Server.surveys.one(id)).phase
    if ending is :canceled {
      expect report is none and phase is :canceled
    } else {
      sent = report else never
      expect sent.answer_count == model.counted.count(answer => answer is not none)
      expect sent.totals.map(total => Int(total.wanted))
        == breaks.map(((_, price)) => model.wanted_at(price))
      expect phase is :closed(_, run) and run == model.run()
    }

    mail: Text =
      "{news(ending, model.run())}\n\nSee what that means for you:\nhttps://app.example/ic/{id}\n"
    expect last_mail_to("dee", since) == mail
    for i, answer in model.counted {
      expect last_mail_to(Member.all[i].name, since) == answer.map(_ => copy mail)
    }

    for i, answer in model.answers {
      member = if model.is_disabled[i] { enabled(Member.all[i].name) } else { members[i] }
      was_left_out = ending is not :canceled and answer != model.counted[i]
      expect member.send(Server.answers.was_left_out(id)) == was_left_out
      expect member.send(Server.answers.all_mine()).map(it => (it.answer, it.was_left_out)).first()
        == answer.map(given => (given, was_left_out))
    }
  })
}

fn news(ending: Ending, winner: Run?) -> Text {
  if ending is :canceled { return "Heron has been called off." }
  run = winner else return "Heron didn't reach any of its price breaks."
  "A run of Heron works at {run.price} USD each."
}

// ## Group buys

type BuyStep = as_for_answers(Step) | hide_or_show | drop_out(Member) | wait_a_day
type BuySteps = List<BuyStep> where it.size <= 8

// Pledges follow the rules for answers, so `pledges.answers` holds them. Only Ann has answered.
data BuyModel {
  pledges: Model = Model {},
  is_hidden: Bool = false,
  won: Run? = none,  // as it closed, if it went ahead
  days_since_ending: Int = 0,
  has_dropped_out: List<Bool> = [false, false, false],
}

// Their units, which are 0 unless they're in.
fn BuyModel.units_of(self, who: Member) -> Int {
  run = @won else return 0
  pledge = @pledges.counted[Int(who)] else return 0
  if pledge.limit >= run.price and not @has_dropped_out[Int(who)] { pledge.quantity } else { 0 }
}

fn BuyModel.run(self) -> Run? {
  Run { ..try @won, units: Member.all.sum(who => @units_of(who)) }
}

fn BuyModel.may_drop_out(self, who: Member) -> Bool {
  run = @run() else return false
  not @pledges.is_disabled[Int(who)]
    and @units_of(who) > 0
    and @days_since_ending < 2
    and run.units - @units_of(who) >= run.minimum
}

fn BuyModel.sees(self, who: Member) -> Bool {
  not @is_hidden or who is :ann or @pledges.answers[Int(who)] is not none
}

fn BuyModel.status(self, who: Member, is_fair: Bool) -> Int {
  status = @pledges.status(who, @pledges.is_open and is_fair)
  if status == 401 or @sees(who) { status } else { 404 }
}

// Each one's name, address, units and amount.
fn BuyModel.buyers(self, price: Price) -> List<Text> {
  var lines = List<Text>()
  for i, given in @pledges.counted {
    if given is some(pledge) and pledge.limit >= price and not @has_dropped_out[i] {
      name = Member.all[i].name
      lines.push("{name} {name}@example.com {pledge.quantity} {price * pledge.quantity}")
    }
  }

  lines
}

fn BuyModel.play_step(edit self, step: BuyStep, id: Str, edit members: List<TestClient>) {
  match step {
    :as_for_answers(:give(who, quantity, limit)) => {
      pledge = Answer { quantity, limit: limit.price }
      giving = Server.pledges.give(id, Edit.of(@pledges.answers[Int(who)], some(pledge)))
      status = @status(who, not @is_hidden and quantity <= max_per_person)
      expect members[Int(who)].post_call(giving).status() == status
      if status == 200 { @pledges.answers[Int(who)] = pledge }
    }
    :as_for_answers(:withdraw(who)) => if @pledges.answers[Int(who)] is some(pledge) {
      withdrawing = Server.pledges.withdraw(id, Seen.of(pledge))
      status = @status(who, true)
      expect members[Int(who)].post_call(withdrawing).status() == status
      if status == 200 { @pledges.answers[Int(who)] = none }
    }
    :as_for_answers(:disable_or_enable(who)) => @pledges.disable_or_enable(who, edit members)
    :as_for_answers(:crash) => restart()
    :hide_or_show => {
      @is_hidden = not @is_hidden
      set_hidden(id, @is_hidden)
    }
    :drop_out(who) => {
      status = members[Int(who)].post_call(Server.pledges.drop_out(id)).status()
      expect if @may_drop_out(who) { status == 200 } else { 400 <= status <= 404 }
      if status == 200 { @has_dropped_out[Int(who)] = true }
    }
    :wait_a_day => if not @pledges.is_open {
      wait(2m)  // for the mail
      move_clock(24h)
      @days_since_ending += 1
    }
  }

  expect members.map(member => member.send(Server.pledges.mine(id)))
    == @pledges.answers_of_enabled()
  for i, member in members {
    if @pledges.is_disabled[i] { continue }
    expect (member.post_call(Server.surveys.one(id)).status() == 200) == @sees(Member.all[i])
  }
}

test "a group buy turns out as a plain model says" (
  first_pledges: [(Units, Limit); 3],
  changes: BuySteps,
  ending: Ending,
  afterwards: BuySteps,
  last_to_leave: [Member; 2],
) with scenarios {
  set_time_limit(5m)
  play(() => {
    dee = joined("dee")
    var members = Member.all.map(member => joined(member.name))
    id = opened(dee, Proposal { ..board(), breaks: breaks_of(breaks), max_per_person })
    answer = members[0].send(answering(id, 4, 320))
    dee.send(Server.closing.close_early(id))
    (phase, report) = (dee.send(Server.surveys.one(id)).phase, dee.send(Server.closing.report(id)))
    dee.send(Server.group_buys.open(id, march(1)))

    since = after_earlier_mail()
    var model = BuyModel {}
    for i, (quantity, limit) in first_pledges {
      model.play_step(:as_for_answers(:give(Member.all[i], quantity, limit)), id, edit members)
    }

    for step in changes { model.play_step(step, id, edit members) }
    match ending {
      :on_time => wait(3h)
      :early => dee.send(Server.group_buys.close_early(id))
      :canceled => dee.send(Server.group_buys.call_off(id))
    }

    model.pledges.is_open = false
    model.pledges.counted = model.pledges.answers_of_enabled()
    model.won = if ending is :canceled { none } else { model.pledges.run() }
    for step in afterwards { model.play_step(step, id, edit members) }
    for who in last_to_leave { model.play_step(:drop_out(who), id, edit members) }
    wait(2m)

    run = model.run()
    expect match buy_phase(dee, id) {
      some(:closed(_, shown)) => ending is not :canceled and shown == run
      some(:called_off) => ending is :canceled
      else => false
    }

    // The list is tried both hidden and shown.
    for _ in 0..2 {
      expected = if model.is_hidden { none } else { run.map(won => model.buyers(won.price)) }
      expect (some(buyer_lines(dee, id)) catch _ { none }) == expected
      model.play_step(:hide_or_show, id, edit members)
    }

    short_by = breaks.map(((minimum, price)) => minimum - model.pledges.wanted_at(price))
    expect dee.send(Server.group_buys.shortfalls(id))
        .map(totals => totals.map(it => it.shortfall()))
      == if ending is :canceled or run is not none { none } else { some(short_by) }

    mail: Text = "The group buy for Heron {buy_news(ending, model.won)}.\n\nSee what that means for you:\nhttps://app.example/ic/{id}\n"
    expect mails_to("dee", since) == [mail]
    for i, pledge in model.pledges.answers {
      (name, counted) = (Member.all[i].name, model.pledges.counted[i])
      expect mails_to(name, since) == List.filled(if counted is none { 0 } else { 1 }, mail)
      member = if model.pledges.is_disabled[i] { enabled(name) } else { members[i] }
      was_left_out = ending is not :canceled and pledge != counted
      expect member.send(Server.pledges.was_left_out(id)) == was_left_out
      expect member.send(Server.pledges.all_mine()).map(it => (it.pledge, it.was_left_out)).first()
        == pledge.map(given => (given, was_left_out))
      expect member.send(Server.pledges.has_dropped_out(id)) == model.has_dropped_out[i]

      // The interest check is as it was.
      expect member.send(Server.answers.mine(id)) == if i == 0 { answer } else { none }
      expect not member.send(Server.answers.was_left_out(id))
    }

    expect dee.send(Server.surveys.one(id)).phase == phase
    expect dee.send(Server.closing.report(id)) == report
  })
}

fn buy_news(ending: Ending, winner: Run?) -> Text {
  if ending is :canceled { return "has been called off" }
  run = winner else return "fell short"
  "goes ahead at {run.price} USD each, for {run.units} units"
}
