// Who may see and do what. Queries and mutations get their rows from these functions, and don't
// test the user themselves. A user of none is a visitor.
import calls
import server/backend { Staff, User }
import ../share/pricing { Currency, Price }
import ../share/tally { Answer, BreakTotal }
import ./results { Report }
import ./roles { Role }
import ./state { Buyer, Post, State, Survey }

pub fn is_staff(user: User?) -> Bool { user is some(member) and member.role >= Role.staff.rank() }

// ## Interest checks

const no_such_survey = "We can't find that interest check."

pub fn is_designer(user: User?, saved: Survey) -> Bool {
  user is some(member) and member.id == saved.designer_id
}

pub fn is_public(saved: Survey) -> Bool { saved.stage is not :draft and not saved.is_hidden }

// The rule from NOTES.md, written without the helpers above.
pub spec fn may_see(db: State, user: User?, id: Str) -> Bool {
  saved = db.surveys.row(id) else return false
  if user?.id == saved.designer_id { return true }
  if saved.stage is :draft { return false }
  if not saved.is_hidden { return true }

  member = user else return false
  member.role >= Role.staff.rank()
    or db.own_answer(member, id) is not none
    or db.own_pledge(member, id) is not none
}

pub fn public_survey(db: State, id: Str) -> Survey? {
  claim (result is not none) == may_see(db, none, id)

  if db.surveys.get(id) is some(saved) and is_public(saved) { saved } else { none }
}

pub fn visible_survey(db: State, user: User?, id: Str) -> Survey? {
  claim if result is some(shown) and shown.stage is :draft { user?.id == shown.designer_id }
  claim (result is not none) == may_see(db, user, id)

  saved = try db.surveys.get(id)
  if is_public(saved) or is_designer(user, saved) { return saved }
  if saved.stage is :draft { return none }

  // Someone who answered or pledged before it was hidden can still withdraw, or learn the result.
  is_involved = user is some(member)
    and (db.own_answer(member, id) is not none or db.own_pledge(member, id) is not none)
  if is_involved or is_staff(user) { saved } else { none }
}

// One that the user may not see is refused just as if it didn't exist.
pub fn survey(db: State, user: User?, id: Str) -> Survey {
  visible_survey(db, user, id) else fail calls.not_found(no_such_survey)
}

pub fn own_survey(db: State, user: User, id: Str) -> Survey {
  saved = survey(db, user, id)
  if not is_designer(user, saved) { fail calls.forbidden("Only its designer can do that.") }
  saved
}

pub fn survey_to_moderate(db: State, _staff: Staff, id: Str) -> Survey {
  if db.surveys.get(id) is some(saved) and saved.stage is not :draft { return saved }
  fail calls.not_found(no_such_survey)
}

pub fn hidden_surveys(db: State, _staff: Staff) -> List<(Text, Survey)> {
  db.surveys.all_by(it => it.hidden).reversed().to_list()
}

// Newest first, each with its id.
pub fn own_surveys(db: State, user: User) -> List<(Text, Survey)> {
  db.surveys.all_with_key(it => it.designer, user.id).reversed().to_list()
}

// ## Answers

pub fn survey_to_answer(db: State, user: User, id: Str) -> Survey {
  saved = survey(db, user, id)
  if is_designer(user, saved) {
    fail calls.forbidden("You can't answer your own interest check.")
  }

  saved
}

// Whether they answered, and weren't counted when it closed.
pub fn answer_was_left_out(db: State, user: User, id: Str) -> Bool {
  db.surveys.get(id) is some(saved) and saved.answer_results()?.leaves_out(user.id) == true
}

// ## Pledges

pub fn survey_to_pledge_to(db: State, user: User, id: Str) -> Survey {
  saved = survey(db, user, id)
  if is_designer(user, saved) {
    fail calls.forbidden("You can't pledge to your own group buy.")
  }

  saved
}

// Whether they pledged, and weren't counted when its group buy closed.
pub fn pledge_was_left_out(db: State, user: User, id: Str) -> Bool {
  db.surveys.get(id) is some(saved) and saved.pledge_results()?.leaves_out(user.id) == true
}

// The pledge that has the user in a group buy that went ahead at `price`.
pub fn own_place(db: State, user: User, id: Str, price: Price) -> Answer {
  not_in = "You aren't in this group buy, so there's nothing to drop out of."
  pledge = db.own_pledge(user, id) else fail calls.forbidden(not_in)
  standing = tally.standing(pledge, pledge_was_left_out(db, user, id), price)
  if standing is not :included { fail calls.forbidden(not_in) }
  if db.has_dropped_out(user, id) { fail calls.invalid("You've already dropped out.") }
  pledge
}

// ## Totals

pub fn report(db: State, user: User?, id: Str) -> Report? {
  claim (result is not none)
    == (db.surveys.get(id) is some(row)
      and row.stage is :closed(_, _)
      and user?.id == row.designer_id)

  saved = try db.surveys.get(id)
  :closed(_, counted) = saved.stage else return none
  if is_designer(user, saved) { counted.in_full() } else { none }
}

pub fn shortfalls(db: State, user: User?, id: Str) -> List<BreakTotal>? {
  saved = try db.surveys.get(id)
  some(:closed(_, counted)) = saved.group_buy else return none
  if is_designer(user, saved) { counted.totals_if_short() } else { none }
}

// ## Buyers

pub data BuyerList { price: Price, currency: Currency, buyers: List<Buyer> }

pub fn buyer_list(db: State, user: User, id: Str) -> BuyerList {
  // main.stet lets no other code look up the buyers, so this covers every query, file and mail.
  claim if db.surveys.row(id)?.is_hidden == true { fails }

  no_list = "There's a buyer list only once a group buy has gone ahead."
  saved = own_survey(db, user, id)
  some(:closed(_, counted)) = saved.group_buy else fail calls.not_found(no_list)
  run = counted.winner() else fail calls.not_found(no_list)
  if saved.is_hidden {
    fail calls.forbidden("The buyer list is withheld while this is hidden.")
  }

  BuyerList { price: run.price, currency: saved.proposal.currency, buyers: db.buyers(id) }
}

// ## Posts

// A designer can't remove criticism of their own keyboard.
pub fn may_remove_post(user: User?, post: Post) -> Bool {
  user?.id == post.author_id or is_staff(user)
}

// This passes for a post that's already gone. Its author may remove one even where they can no
// longer see it, but nobody else who is shut out learns whether it's there.
pub fn check_may_remove_post(db: State, user: User, id: Text, post_id: Text) {
  found = db.posts.get((id, post_id))
  if found is some(post) and may_remove_post(user, post) { return }

  _ = survey(db, user, id)
  if found is not none { fail calls.forbidden("That isn't your post.") }
}
