// Plays generated steps on the server and on a plain model of NOTES.md, and compares what everyone
// is then sent. The model calls none of the app's own counting.
import calls { Edit, Seen }
import server/scenarios { TestClient, anonymous, checkpoint, kill, start, wait }
import ../share/pricing { Price, RunSize, breaks_of }
import ../share/proposal { Proposal }
import ../share/tally { Answer }
import ./account { joined }
import ./answers
import ./closing
import ./designs
import ./main { play }
import ./people { disable, enabled }
import ./samples { board, opened }
import ./survey_mail { last_mail_to }
import ./surveys { Run }

const breaks: [(RunSize, Price)] = [(2, 400), (4, 320), (6, 250)]
const max_per_person = 4

type Member = ann | bo | cy
type Units = Int where 1 <= it <= max_per_person + 1

// Each is at a break's price, or a cent below it.
table Limit     | price: Price {
  at_lowest     | 250
  at_middle     | 320
  at_highest    | 400
  below_lowest  | 249.99
  below_middle  | 319.99
  below_highest | 399.99
}

type Step = give(Member, Units, Limit) | withdraw(Member) | disable_or_enable(Member) | crash
type Steps = List<Step> where it.size <= 8
type Ending = on_time | early | canceled

data Model {
  answers: List<Answer?> = [none, none, none],  // by member
  is_disabled: List<Bool> = [false, false, false],
  is_open: Bool = true,
  counted: List<Answer?> = [],  // the answers of those who weren't disabled when it ended
}

fn Model.answers_of_enabled(self) -> List<Answer?> {
  List.filled_by(3, i => if @is_disabled[i] { none } else { @answers[i] })
}

// The status of the reply to a member's change.
fn Model.status(self, who: Member, is_fair: Bool) -> Int {
  if @is_disabled[Int(who)] { 401 } else if is_fair { 200 } else { 400 }
}

fn Model.wanted_at(self, price: Price) -> Int {
  var wanted = 0
  for given in @counted {
    if given is some(answer) and answer.limit >= price { wanted += answer.quantity }
  }

  wanted
}

fn Model.run(self) -> Run? {
  for (minimum, price) in reverse breaks {
    units = @wanted_at(price)
    if units >= minimum { return Run { minimum, price, units } }
  }

  none
}

fn Model.play_step(edit self, step: Step, id: Str, edit members: List<TestClient>) {
  since = checkpoint()
  match step {
    :give(who, quantity, limit) => {
      answer = Answer { quantity, limit: limit.price }
      giving = Server.answers.give(id, Edit.of(@answers[Int(who)], some(answer)))
      status = @status(who, @is_open and quantity <= max_per_person)
      expect members[Int(who)].post_call(giving).status() == status
      if status == 200 { @answers[Int(who)] = answer }
    }
    :withdraw(who) => if @answers[Int(who)] is some(answer) {
      withdrawing = Server.answers.withdraw(id, Seen.of(answer))
      status = @status(who, @is_open)
      expect members[Int(who)].post_call(withdrawing).status() == status
      if status == 200 { @answers[Int(who)] = none }
    }
    :disable_or_enable(who) => {
      if not @is_open { wait(2m) }  // for the mail, which skips whoever is disabled as it goes
      if @is_disabled[Int(who)] { members[Int(who)] = enabled(who.name) } else { disable(who.name) }
      @is_disabled[Int(who)] = not @is_disabled[Int(who)]
    }
    :crash => {
      kill()
      start([])
    }
  }

  expect members.map(member => member.send(Server.answers.mine(id))) == @answers_of_enabled()

  // Whether it's accepted or refused, nothing in the log ties a member to this interest check.
  expect not since.was_logged(id)
}

test "an interest check turns out as a plain model says" (
  first_answers: [(Units, Limit); 3],
  changes: Steps,
  ending: Ending,
  too_late: Steps,
) with scenarios {
  set_time_limit(5m)
  play(() => {
    dee = joined("dee")
    var members = Member.all.map(member => joined(member.name))
    offered = Proposal { ..board(), breaks: breaks_of(breaks), max_per_person }
    (id, since) = (opened(dee, offered, closing_day: 1), checkpoint())
    var model = Model {}
    for i, (quantity, limit) in first_answers {
      model.play_step(:give(Member.all[i], quantity, limit), id, edit members)
    }

    for step in changes { model.play_step(step, id, edit members) }
    expect dee.send(Server.closing.report(id)) is none

    match ending {
      :on_time => wait(3h)
      :early => dee.send(Server.closing.close_early(id))
      :canceled => dee.send(Server.designs.cancel(id))
    }

    model.is_open = false
    model.counted = model.answers_of_enabled()
    for step in too_late { model.play_step(step, id, edit members) }
    wait(2m)

    report = dee.send(Server.closing.report(id))
    phase = anonymous().send(Server.surveys.one(id)).phase
    if ending is :canceled {
      expect report is none and phase is :canceled
    } else {
      sent = report else never
      expect sent.answer_count == model.counted.count(answer => answer is not none)
      expect sent.totals.map(total => Int(total.wanted))
        == breaks.map(((_, price)) => model.wanted_at(price))
      expect phase is :closed(_, run) and run == model.run()
    }

    mail: Text =
      "{news(ending, model.run())}\n\nSee what that means for you:\nhttps://app.example/ic/{id}\n"
    expect last_mail_to("dee", since) == mail
    for i, answer in model.counted {
      expect last_mail_to(Member.all[i].name, since) == answer.map(_ => copy mail)
    }

    for i, answer in model.answers {
      member = if model.is_disabled[i] { enabled(Member.all[i].name) } else { members[i] }
      was_left_out = ending is not :canceled and answer != model.counted[i]
      expect member.send(Server.answers.was_left_out(id)) == was_left_out
      expect member.send(Server.answers.all_mine()).map(it => (it.answer, it.was_left_out)).first()
        == answer.map(given => (given, was_left_out))
    }
  })
}

fn news(ending: Ending, winner: Run?) -> Text {
  if ending is :canceled { return "Heron has been called off." }
  run = winner else return "Heron didn't reach any of its price breaks."
  "A run of Heron works at {run.price} USD each."
}
