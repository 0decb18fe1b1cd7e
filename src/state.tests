// These tests break each rule in `State.rules` on purpose. The mutations never do, so nothing else
// would notice if a rule were weakened or removed.
import bytes
import ./results { results_of }
import ./helpers/samples { board, march }

// Dee has an interest check at each stage, whose id is that stage's name. Ann has answered the open
// one. The rest found a run, and Cy has pledged to the group buy that's open.
fn sample_state() -> State {
  var sample = State {}
  sample.surveys.insert("draft", dees(:draft))
  sample.surveys.insert("open", dees(:open(march(10))))
  sample.surveys.insert("canceled", dees(:canceled))
  sample.surveys.insert("closed", dees(closed_with(0, [0, 0, 0])))
  sample.surveys.insert("run", with_run(none))
  sample.surveys.insert("hidden run", Survey { ..with_run(none), is_hidden: true })
  sample.surveys.insert("buying", with_run(:open(march(10))))
  sample.surveys.insert("called off", with_run(:called_off))
  sample.surveys.insert("bought", with_run(counted(1, [3, 3, 3])))
  put_pledge(edit sample, "buying", "cy", SavedPledge {
    pledge: Answer { quantity: 4, limit: 320 },
    name: "Cy",
    email: "cy@example.com",
  })

  put_answer(edit sample, "open", "ann", 2)
  sample.posts.insert(("open", "1"), post_by("ann"))
  sample
}

fn dees(stage: Stage) -> Survey { Survey { designer_id: "dee", proposal: board(), stage } }

fn with_run(group_buy: GroupBuy?) -> Survey {
  Survey { ..dees(closed_with(1, [3, 3, 3])), group_buy }
}

fn closed_with(answer_count: Size, wanted: [Size], left_out: [Text] = []) -> Stage {
  :closed(march(4), results_of(board().breaks, answer_count, wanted, left_out: left_out))
}

fn post_by(author_id: Str, day: Int = 5) -> Post {
  Post { author_id, text: "Nice.", posted_at: march(day) }
}

fn put_answer(edit db: State, survey_id: Str, member_id: Str, quantity: Int = 1) {
  saved = SavedAnswer { answer: Answer { quantity, limit: 320 } }
  db.answers.put((survey_id, member_id), Private(member_id, saved))
}

// Returns whether the rules let `user_id` make this edit on that day of March.
fn is_allowed(user_id: Str, role: Role = :member, day: Int = 5, make_edit: fn(edit State)) -> Bool {
  before = sample_state()
  var after = copy before, tx = saved_state.fake_tx(user_id, march(day), role.rank())
  make_edit(edit after)
  saved_state.run_rules(before, after, edit tx)
  tx.broken_rule is none
}

fn may_move(user_id: Str, id: Str, stage: Stage, day: Int = 5) -> Bool {
  is_allowed(user_id, day: day, db => db.surveys.put(id, dees(stage)))
}

fn may_move_buy(user_id: Str, id: Str, group_buy: GroupBuy?, day: Int = 5) -> Bool {
  is_allowed(user_id, :admin, day, db => {
    _ = db.surveys.update(id, survey => { survey.group_buy = group_buy })
  })
}

test "only staff can set someone else's name" {
  expect is_allowed("ann", db => db.names.put("ann", "Ann"))
  expect not is_allowed("bo", db => db.names.put("ann", "Ann"))
  expect is_allowed("bo", :staff, db => db.names.put("ann", "Ann"))
}

test "an interest check starts as its designer's own draft, and stays theirs" {
  expect may_move("dee", "new", :draft)
  expect not may_move("bo", "new", :draft)
  expect not may_move("dee", "new", :open(march(10)))
  bos = Survey { ..dees(:draft), designer_id: "bo" }
  expect not is_allowed(each("bo", "dee"), db => db.surveys.put("draft", bos))
}

test "only a draft is edited or deleted, and only by its designer" {
  (user_id, id) = (each("dee", "bo"), each("draft", "open", "closed", "canceled"))
  is_own_draft = user_id == "dee" and id == "draft"
  expect is_allowed(user_id, :admin, db => db.surveys.remove(id)) == is_own_draft
  may_edit = is_allowed(user_id, :admin, db => {
    _ = db.surveys.update(id, survey => { survey.proposal = board("Wren") })
  })

  expect may_edit == is_own_draft
}

test "only a draft's renders change, and only by its designer" {
  (user_id, id) = (each("dee", "bo"), each("draft", "open", "closed", "canceled"))
  file = SavedFile { file: attachments.fake_file(), name: "render.png", media_type: "image/png" }
  may_add = is_allowed(user_id, :admin, db => {
    _ = db.surveys.update(id, survey => survey.renders.push(Render { id: "1", file }))
  })

  expect may_add == (user_id == "dee" and id == "draft")
}

test "only its designer opens, extends or cancels it, and only in time" {
  (user_id, day) = (each("dee", "bo", ""), each(9, 10))
  is_fair = user_id == "dee" and day == 9
  expect may_move(user_id, "draft", :open(march(10)), day) == is_fair
  expect may_move(user_id, "open", :open(march(20)), day) == is_fair
  expect may_move(user_id, "open", :canceled, day) == is_fair
}

test "an interest check never goes backward" {
  expect not may_move("dee", "open", each(Stage.draft, Stage.open(march(9))))
  expect not may_move("dee", "canceled", each(Stage.draft, Stage.open(march(20))))
}

test "a member changes only their own answer, and only before the closing time" {
  (user_id, day) = (each("ann", "bo", "dee", ""), each(9, 10))
  is_fair = user_id == "ann" and day == 9
  expect is_allowed(user_id, :admin, day, db => put_answer(edit db, "open", "ann")) == is_fair
  expect is_allowed(user_id, :admin, day, db => db.answers.remove(("open", "ann"))) == is_fair
}

test "an answer is to someone else's open interest check" {
  expect not is_allowed(
    "bo",
    db => put_answer(edit db, each("draft", "closed", "canceled", "missing"), "bo"),
  )
  expect not is_allowed("dee", db => put_answer(edit db, "open", "dee"))
}

test "nobody asks for more than the limit per person" {
  expect is_allowed("bo", db => put_answer(edit db, "open", "bo", 5))
  expect not is_allowed("bo", db => put_answer(edit db, "open", "bo", 6))
}

test "until its closing time, only its designer closes it" {
  (user_id, day) = (each("dee", "bo", ""), each(9, 10))
  expect may_move(user_id, "open", closed_with(1, [0, 2, 2]), day)
    == (user_id == "dee" or day == 10)
}

test "the saved results are the count of the answers, and never change" {
  expect not may_move("dee", "open", closed_with(1, [2, 2, 2]))
  expect not may_move("dee", "open", closed_with(0, [0, 2, 2]))
  expect not may_move("dee", "canceled", closed_with(0, [0, 0, 0]))
  expect not may_move("dee", "closed", each(Stage.open(march(20)), Stage.canceled, closed_with(1, [
    1, 1, 1,
  ])))
}

test "the saved results leave out just those who are disabled, and say who they were" {
  (is_disabled, is_counted, is_listed) = (each(false, true), each(false, true), each(false, true))
  var before = sample_state(), tx = saved_state.fake_tx("dee", march(5))
  cy = members.add_account(edit tx, "cy@example.com", members.no_password(), database)
  if is_disabled {
    members.disable(edit tx, cy.id, members.allowed_by_app(), database)
  }

  put_answer(edit before, "open", cy.id, 5)

  left_out: List<Text> = if is_listed { [cy.id] } else { [] }
  (answer_count, units) = if is_counted { (2, 7) } else { (1, 2) }
  var after = copy before
  after.surveys.put("open", dees(closed_with(answer_count, [0, units, units], left_out: left_out)))
  saved_state.run_rules(before, after, edit tx)
  expect (tx.broken_rule is none) == (is_counted != is_disabled and is_listed == is_disabled)
}

test "nobody is left out afterwards" {
  expect not may_move("dee", "closed", closed_with(0, [0, 0, 0], left_out: ["ann"]))
}

test "only its designer opens, extends or calls off a group buy, and only in time" {
  (user_id, day) = (each("dee", "bo", ""), each(9, 10))
  is_fair = user_id == "dee" and day == 9
  expect may_move_buy(user_id, "run", :open(march(10)), day) == is_fair
  expect may_move_buy(user_id, "buying", :open(march(20)), day) == is_fair
  expect may_move_buy(user_id, "buying", :called_off, day) == is_fair
}

test "a group buy opens once, on a run that isn't hidden, and never goes backward" {
  id = each("draft", "open", "canceled", "closed", "hidden run", "called off")
  expect not may_move_buy("dee", id, :open(march(20)))
  expect not may_move_buy("dee", "buying", :open(march(9)))
  expect not may_move_buy("dee", each("buying", "called off"), none)
  born_with_one = Survey { ..dees(:draft), group_buy: :open(march(20)) }
  expect not is_allowed("dee", db => db.surveys.put("new", born_with_one))
}

// Ann has an account here, and has pledged to "buying". `make_edit` is given her id.
fn may_change_pledges(
  is_by_ann: Bool = true,
  is_hidden: Bool = false,
  day: Int = 5,
  is_anns_design: Bool = false,
  make_edit: fn(edit State, Str),
) -> Bool {
  var before = sample_state(), tx = saved_state.fake_tx("", march(day))
  ann = members.add_account(edit tx, "ann@example.com", members.no_password(), database)
  saved_state.act_as(edit tx, if is_by_ann { ann.id } else { "bo" })
  before.names.put(ann.id, "Ann")
  _ = before.surveys.update("buying", survey => {
    survey.is_hidden = is_hidden
    if is_anns_design { survey.designer_id = ann.id }
  })

  put_pledge(edit before, "buying", ann.id, anns_pledge(1))

  var after = copy before
  make_edit(edit after, ann.id)
  saved_state.run_rules(before, after, edit tx)
  tx.broken_rule is none
}

fn anns_pledge(quantity: Int = 5) -> SavedPledge {
  SavedPledge { pledge: Answer { quantity, limit: 400 }, name: "Ann", email: "ann@example.com" }
}

fn put_pledge(edit db: State, survey_id: Str, member_id: Str, saved: SavedPledge = anns_pledge()) {
  db.pledges.put((survey_id, member_id), Private(member_id, saved))
}

test "a member changes only their own pledge, in time, and only withdraws it while it's hidden" {
  (is_by_ann, is_hidden, day) = (each(true, false), each(true, false), each(9, 10))
  may_change =
    may_change_pledges(is_by_ann, is_hidden, day, (db, ann) => put_pledge(edit db, "buying", ann))
  may_withdraw =
    may_change_pledges(is_by_ann, is_hidden, day, (db, ann) => db.pledges.remove(("buying", ann)))
  expect may_withdraw == (is_by_ann and day == 9) and may_change == (may_withdraw and not is_hidden)
}

test "a pledge is to someone else's open group buy" {
  id = each("open", "run", "bought", "called off", "missing")
  expect not may_change_pledges((db, ann) => put_pledge(edit db, id, ann))
  expect not may_change_pledges(is_anns_design: true, (db, ann) => {
    if each(true, false) {
      db.pledges.remove(("buying", ann))
    } else {
      put_pledge(edit db, "buying", ann)
    }
  })
}

test "a pledge is in its member's name, and within the limit per person" {
  unfair = each(
    anns_pledge(6),
    SavedPledge { ..anns_pledge(), name: "Bo" },
    SavedPledge { ..anns_pledge(), email: "bo@example.com" },
  )

  expect not may_change_pledges((db, ann) => put_pledge(edit db, "buying", ann, unfair))
}

fn counted(pledge_count: Size, wanted: [Size]) -> GroupBuy {
  :closed(march(4), results_of(board().breaks, pledge_count, wanted))
}

test "until its deadline, only its designer closes a group buy" {
  (user_id, day) = (each("dee", "bo", ""), each(9, 10))
  expect may_move_buy(user_id, "buying", counted(1, [0, 4, 4]), day)
    == (user_id == "dee" or day == 10)
}

test "a group buy's result is the count of its pledges, and never changes" {
  expect not may_move_buy("dee", "buying", each(counted(1, [4, 4, 4]), counted(0, [0, 0, 0])))
  expect not may_move_buy("dee", each("run", "called off"), counted(0, [0, 0, 0]))
  later = each(counted(0, [0, 0, 0]), GroupBuy.called_off, GroupBuy.open(march(20)))
  expect not may_move_buy("dee", "bought", later)
}

test "a post is its author's, though staff may remove it" {
  expect is_allowed("bo", db => db.posts.put(("open", "2"), post_by("bo")))
  expect not is_allowed("bo", :admin, db => db.posts.put(("open", "2"), post_by("ann")))
  expect not is_allowed("bo", :admin, db => db.posts.put(("open", "1"), post_by("bo")))
  expect is_allowed("ann", db => db.posts.remove(("open", "1")))
  expect is_allowed("bo", :staff, db => db.posts.remove(("open", "1")))
  expect not is_allowed("dee", db => db.posts.remove(("open", "1")))
}

test "only staff hide an interest check" {
  hidden = Survey { ..dees(:open(march(10))), is_hidden: true }
  expect is_allowed("bo", :staff, db => db.surveys.put("open", hidden))
  expect not is_allowed(each("bo", "dee"), db => db.surveys.put("open", hidden))
}

// Ann has posted once today.
test "nobody goes past a quota" {
  extra = each(0, 1)
  may_propose = is_allowed("dee", db => {
    for number in db.surveys.size()..200 + extra { db.surveys.insert("{number}", dees(:draft)) }
  })

  may_post = is_allowed("ann", db => {
    for number in 1..200 + extra { db.posts.insert(("closed", "{number}"), post_by("ann")) }
  })

  expect may_propose == (extra == 0) and may_post == (extra == 0)
  expect not is_allowed("ann", db => db.posts.insert(("open", "2"), post_by("ann", day: 4)))
}

// What was saved before there were group buys.
data EarlierSurvey {
  designer_id: Text,
  proposal: Proposal,
  renders: List<Render> = [],
  stage: Stage = :draft,
  is_hidden: Bool = false,
}

test "an interest check that closed earlier keeps its results, and has yet to open a group buy" {
  earlier = EarlierSurvey {
    designer_id: "dee",
    proposal: board(),
    stage: closed_with(1, [3, 3, 3]),
  }

  var saved = List<u8>()
  bytes.write_row(earlier, edit saved)
  expect bytes.read_row<Survey>(saved) == with_run(none)
}

// ## Dropping out

// It closed at noon on the 4th with 9 units at 320, whose minimum is 6. Cy was left out, Eve's
// limit is below the price, and Flo has dropped out with 1 unit. Bo's 3 would now leave too few.
fn with_buyers() -> State {
  var sample = sample_state()
  results = results_of(board().breaks, 5, [0, 9, 10], left_out: ["cy"])
  sample.surveys.put("bought", Survey { ..with_run(:closed(march(4), results)), dropped_units: 1 })
  made: [(Str, Quantity, Price)] = [
    ("ann", 2, 320), ("bo", 3, 320), ("cy", 1, 320), ("eve", 1, 319.99), ("flo", 1, 320),
  ]
  for (name, quantity, limit) in made {
    pledge = Answer { quantity, limit }
    saved = SavedPledge { pledge, name, email: "", has_dropped_out: name == "flo" }
    put_pledge(edit sample, "bought", name, saved)
  }

  sample
}

// Whether the rules let `user_id` edit that member's pledge, and take `units` off the group buy's.
fn may_drop(
  user_id: Str,
  member_id: Str,
  units: Int,
  now: Moment = march(5),
  make_edit: fn(edit SavedPledge),
) -> Bool {
  before = with_buyers()
  var after = copy before, tx = saved_state.fake_tx(user_id, now, Role.admin.rank())
  var saved = before.saved_pledge("bought", member_id) else never
  make_edit(edit saved)
  put_pledge(edit after, "bought", member_id, saved)
  _ = after.surveys.update("bought", survey => { survey.dropped_units = Size(1 + units) })
  saved_state.run_rules(before, after, edit tx)
  tx.broken_rule is none
}

fn mark(edit saved: SavedPledge) { saved.has_dropped_out = true }

test "only a buyer drops out of their place, and at exactly 48 hours it's too late" {
  (user_id, is_in_time) = (each("ann", "bo", "dee", ""), each(true, false))
  now = if is_in_time { march(6) - 1ms } else { march(6) }
  expect may_drop(user_id, "ann", 2, now, saved => mark(edit saved))
    == (user_id == "ann" and is_in_time)
  survey = with_buyers().surveys.get("bought") else never
  run = some(survey.run_to_drop_out_of(now)) catch _ { none }
  expect (run is not none) == is_in_time
}

test "nobody marks another's pledge, even if no units come off" {
  expect not may_drop("bo", "ann", 0, saved => mark(edit saved))
}

test "they have to be in, and to leave enough units for the price" {
  (name, units) = each(("bo", 3), ("cy", 1), ("eve", 1), ("flo", 1))
  expect not may_drop(name, name, units, saved => mark(edit saved))
}

test "just their own units come off, nothing else in their pledge changes, and it's for good" {
  expect not may_drop("ann", "ann", each(0, 1), saved => mark(edit saved))
  expect not may_drop("ann", "ann", 2, _ => {})
  expect not may_drop("ann", "ann", 2, saved => {
    mark(edit saved)
    saved.name = "Bo"
  })

  expect not may_drop("flo", "flo", each(0, -1), saved => { saved.has_dropped_out = false })
}

test "nobody has dropped out before it closes" {
  marked = SavedPledge { ..anns_pledge(), has_dropped_out: true }
  expect not may_change_pledges((db, ann) => put_pledge(edit db, "buying", ann, marked))
  expect not is_allowed("dee", db => {
    _ = db.surveys.update("buying", survey => { survey.dropped_units = 1 })
  })
}

// What was saved before buyers could drop out.
data EarlierPledge { pledge: Answer, name: Text, email: Text }

data EarlierBuy {
  designer_id: Text,
  proposal: Proposal,
  renders: List<Render> = [],
  stage: Stage = :draft,
  is_hidden: Bool = false,
  group_buy: GroupBuy? = none,
}

test "a group buy that closed earlier has all its buyers, and goes by its own closing time" {
  Survey { designer_id, proposal, stage, group_buy, .. } = with_run(counted(1, [5, 5, 5]))
  SavedPledge { pledge, name, email, .. } = anns_pledge()
  var saved_survey = List<u8>(), saved_pledge = List<u8>()
  bytes.write_row(EarlierBuy { designer_id, proposal, stage, group_buy }, edit saved_survey)
  bytes.write_row(EarlierPledge { pledge, name, email }, edit saved_pledge)
  expect bytes.read_row<SavedPledge>(saved_pledge)?.has_dropped_out == false

  survey = bytes.read_row<Survey>(saved_survey) else never
  expect survey.dropped_units == 0 and survey.run_to_drop_out_of(march(4) + 1h).wanted == 5
  expect survey.run_to_drop_out_of(march(7)) fails e and e.message.contains("are over")
}
