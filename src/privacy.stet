// Proves that replies don't give away someone else's answer or pledge, or the totals. Nothing
// calls this code, and main.stet imports it only so that it's proved.
import calls { CallError, Edit, Seen }
import error
import server/backend { Now, Staff, Tx, User }
import ../share/proposal { Proposal }
import ../share/tally { Answer, BreakTotal }
import ./access { BuyerList }
import ./account { Me }
import ./answers { Answered }
import ./buyers
import ./catalog { CatalogPage, Search, Shelf }
import ./closing
import ./designs
import ./discussion { PostText, Thread }
import ./group_buys
import ./moderation
import ./pledges { Pledged }
import ./results { Report, Results }
import ./state { SavedPledge, State, Survey }
import ./surveys { Listing }

// ## Queries

// privacy.tests fails if the server has a query that isn't accounted for.
pub table Query   | route: Str {
  browse          | "catalog/browse"
  one_survey      | "surveys/one"
  hidden          | "moderation/hidden"
  my_designs      | "designs/mine"
  my_draft        | "designs/draft"
  my_answer       | "answers/mine"
  my_answers      | "answers/all_mine"
  was_left_out    | "answers/was_left_out"
  report          | "closing/report"
  my_pledge       | "pledges/mine"
  my_pledges      | "pledges/all_mine"
  pledge_left_out | "pledges/was_left_out"
  dropped_out     | "pledges/has_dropped_out"
  shortfalls      | "group_buys/shortfalls"
  is_final        | "group_buys/is_final"
  buyers          | "buyers/list"
  thread          | "discussion/thread"
  me              | "account/me"
  is_admin        | "account/is_admin"
}

// Each query takes the ones that it needs.
pub data Arguments { id: Text, shelf: Shelf, search: Search, cursor: Text, staff: Staff, now: Now }

type Reply =
  | page(CatalogPage)
  | listing(Listing)
  | listings(List<Listing>)
  | proposal(Proposal)
  | answer(Answer?)
  | answered(List<Answered>)
  | was_left_out(Bool)
  | has_dropped_out(Bool)
  | report(Report?)
  | pledged(List<Pledged>)
  | shortfalls(List<BreakTotal>?)
  | is_final(Bool)
  | buyers(BuyerList)
  | thread(Thread)
  | me(Me?)
  | is_admin(Bool)
  | done
  | refused(CallError)
  | failed(error.Error)

fn member(user: User?) -> User { user else fail calls.refusal(:signed_out) }

fn run(db: State, user: User?, asked: Query, arguments: Arguments) -> Reply {
  Arguments { id, shelf, search, cursor, staff, now } = arguments
  match asked {
    :browse => :page(catalog.browse(user, db, shelf, search, cursor))
    :one_survey => :listing(surveys.one(user, db, id))
    :hidden => :listings(moderation.hidden(staff, db))
    :my_designs => :listings(designs.mine(member(user), db))
    :my_draft => :proposal(designs.draft(member(user), db, id))
    :my_answer => :answer(answers.mine(user, db, id))
    :my_answers => :answered(answers.all_mine(member(user), db))
    :was_left_out => :was_left_out(answers.was_left_out(user, db, id))
    :report => :report(closing.report(user, db, id))
    :my_pledge => :answer(pledges.mine(user, db, id))
    :my_pledges => :pledged(pledges.all_mine(member(user), db))
    :pledge_left_out => :was_left_out(pledges.was_left_out(user, db, id))
    :dropped_out => :has_dropped_out(pledges.has_dropped_out(user, db, id))
    :shortfalls => :shortfalls(group_buys.shortfalls(user, db, id))
    :is_final => :is_final(group_buys.is_final(user, db, now, id))
    :buyers => :buyers(buyers.list(member(user), db, id))
    :thread => :thread(discussion.thread(user, db, id, cursor))
    :me => :me(account.me(user, db))
    :is_admin => :is_admin(account.is_admin(member(user)))
  }
}

fn reply_to(db: State, user: User?, asked: Query, arguments: Arguments) -> Reply {
  run(db, user, asked, arguments) catch failure {
    match failure {
      CallError(refusal) => :refused(refusal)
      error.Error(fault) => :failed(fault)
    }
  }
}

// Giving, changing or withdrawing an answer makes no difference to any reply that someone else
// gets. So an answer only ever shows through the totals that are saved at closing.
pub fn an_answer_changes_no_one_elses_reply(
  edit db: State,
  viewer: User?,
  asked: Query,
  arguments: Arguments,
  survey_id: Str,
  answerer: User,
  new_answer: Answer?,
) -> ProofOnly<Bool> fails nothing {
  claim result

  if viewer?.id == answerer.id { return proof_only(true) }

  before = reply_to(db, viewer, asked, arguments)
  db.set_own_answer(answerer, survey_id, new_answer)
  after = reply_to(db, viewer, asked, arguments)
  prove identical(before, after) by { cases asked }
  proof_only(identical(before, after))
}

// Nor does a pledge, except in the buyer list. `buyers.list` claims who gets that, and
// `State.buyers` what's in it.
pub fn a_pledge_changes_no_one_elses_reply(
  edit db: State,
  viewer: User?,
  asked: Query,
  arguments: Arguments,
  survey_id: Str,
  pledger: User,
  new_pledge: SavedPledge?,
) -> ProofOnly<Bool> fails nothing {
  claim result

  if viewer?.id == pledger.id { return proof_only(true) }

  before = reply_to(db, viewer, asked, arguments)
  if before is :buyers(_) { return proof_only(true) }
  db.set_own_pledge(pledger, survey_id, new_pledge)
  after = reply_to(db, viewer, asked, arguments)
  prove identical(before, after) by { cases asked }
  proof_only(identical(before, after))
}

// ## Mutations

// What a designer or a member can do over and over while answers or pledges are coming in, and
// dropping out.
pub type Mutation =
  | extend(closes_at: Moment)
  | give(change: Edit<Answer?>)
  | withdraw(seen: Seen<Answer>)
  | post(text: PostText)
  | extend_group_buy(closes_at: Moment)
  | pledge(change: Edit<Answer?>)
  | withdraw_pledge(seen: Seen<Answer>)
  | drop_out

fn make(edit db: State, edit tx: Tx, user: User, id: Text, asked: Mutation) -> Reply {
  match asked {
    :extend(closes_at) => designs.extend(user, edit db, edit tx, id, closes_at)
    :give(change) => return :answer(answers.give(user, edit db, edit tx, id, change))
    :withdraw(seen) => answers.withdraw(user, edit db, edit tx, id, seen)
    :post(text) => discussion.post(user, edit db, edit tx, id, text)
    :extend_group_buy(closes_at) => group_buys.extend(user, edit db, edit tx, id, closes_at)
    :pledge(change) => return :answer(pledges.give(user, edit db, edit tx, id, change))
    :withdraw_pledge(seen) => pledges.withdraw(user, edit db, edit tx, id, seen)
    :drop_out => pledges.drop_out(user, edit db, edit tx, id)
  }

  :done
}

fn reply_to_trial(db: State, tx: Tx, user: User, id: Text, asked: Mutation) -> Reply {
  var trial_db = copy db, trial_tx = copy tx

  // allow(lost-edit): only the reply matters
  make(edit trial_db, edit trial_tx, user, id, asked) catch failure {
    match failure {
      CallError(refusal) => :refused(refusal)
      error.Error(fault) => :failed(fault)
    }
  }
}

// Nor does an answer affect whether someone else's change is accepted, or how it's refused.
pub fn an_answer_changes_no_one_elses_refusal(
  edit db: State,
  tx: Tx,
  caller: User,
  id: Text,
  asked: Mutation,
  survey_id: Str,
  answerer: User,
  new_answer: Answer?,
) -> ProofOnly<Bool> fails nothing {
  claim result

  if caller.id == answerer.id { return proof_only(true) }

  before = reply_to_trial(db, tx, caller, id, asked)
  db.set_own_answer(answerer, survey_id, new_answer)
  after = reply_to_trial(db, tx, caller, id, asked)
  prove identical(before, after) by { cases asked }
  proof_only(identical(before, after))
}

pub fn a_pledge_changes_no_one_elses_refusal(
  edit db: State,
  tx: Tx,
  caller: User,
  id: Text,
  asked: Mutation,
  survey_id: Str,
  pledger: User,
  new_pledge: SavedPledge?,
) -> ProofOnly<Bool> fails nothing {
  claim result

  if caller.id == pledger.id { return proof_only(true) }

  before = reply_to_trial(db, tx, caller, id, asked)
  db.set_own_pledge(pledger, survey_id, new_pledge)
  after = reply_to_trial(db, tx, caller, id, asked)
  prove identical(before, after) by { cases asked }
  proof_only(identical(before, after))
}

// ## Totals

// If the same run won, a listing is the same, however many answered and however the other breaks
// did.
pub proof fn a_listing_shows_only_the_winner(
  db: State,
  viewer: User?,
  id: Str,
  saved: Survey,
  at: Moment,
  one: Results,
  other: Results,
) {
  require one.winner() == other.winner()
  claim identical(
    surveys.listing(db, viewer, id, Survey { ..saved, stage: :closed(at, one) }),
    surveys.listing(db, viewer, id, Survey { ..saved, stage: :closed(at, other) }),
  )

  claim identical(
    surveys.listing(db, viewer, id, Survey { ..saved, group_buy: :closed(at, one) }),
    surveys.listing(db, viewer, id, Survey { ..saved, group_buy: :closed(at, other) }),
  )
}
