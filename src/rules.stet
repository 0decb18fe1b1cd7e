// The tests that `State.rules` puts each changed row to. A row is none before it's added, and after
// it's removed.
import ./state { Post, Survey }

pub fn keeps_designer(before: Survey?, after: Survey?, user_id: Str) -> Bool {
  match (before, after) {
    (none, some(added)) => added.designer_id == user_id and added.stage is :draft
    (some(was), some(next)) => next.designer_id == was.designer_id
    (_, none) => true
  }
}

pub fn keeps_proposal(before: Survey?, after: Survey?, user_id: Str) -> Bool {
  was = before else return true
  if was.stage is :draft and was.designer_id == user_id { return true }
  after is some(next) and next.proposal == was.proposal and next.renders == was.renders
}

pub fn moves_in_order(before: Survey?, after: Survey?, user_id: Str, now: Moment) -> Bool {
  (some(was), some(next)) = (before, after) else return true
  if next.stage == was.stage { return true }

  is_designer = was.designer_id == user_id
  match (was.stage, next.stage) {
    (:draft, :open(closes_at)) => is_designer and now < closes_at
    (:open(closes_at), :open(later)) => is_designer and now < closes_at < later
    (:open(closes_at), :canceled) => is_designer and now < closes_at
    (:open(closes_at), :closed(_, _)) => is_designer or closes_at <= now
    else => false
  }
}

pub fn takes_answer(found: Survey?, member_id: Str, now: Moment) -> Bool {
  survey = found else return false
  survey.designer_id != member_id and survey.stage is :open(closes_at) and now < closes_at
}

pub fn group_buy_moves_in_order(
  before: Survey?,
  after: Survey?,
  user_id: Str,
  now: Moment,
) -> Bool {
  next = after else return true
  was = before else return next.group_buy is none
  if next.group_buy == was.group_buy { return true }

  is_designer = was.designer_id == user_id
  found_run = was.stage is :closed(_, results) and results.winner() is not none
  match (was.group_buy, next.group_buy) {
    (none, some(:open(deadline))) =>
      is_designer and found_run and not was.is_hidden and now < deadline
    (some(:open(deadline)), some(:open(later))) => is_designer and now < deadline < later
    (some(:open(deadline)), some(:called_off)) => is_designer and now < deadline
    (some(:open(deadline)), some(:closed(_, _))) => is_designer or deadline <= now
    else => false
  }
}

pub fn takes_pledge(found: Survey?, member_id: Str, now: Moment, is_withdrawal: Bool) -> Bool {
  survey = found else return false
  survey.designer_id != member_id
    and survey.group_buy is some(:open(deadline))
    and now < deadline
    and (is_withdrawal or not survey.is_hidden)
}

pub fn keeps_author(before: Post?, after: Post?, user_id: Str, is_staff: Bool) -> Bool {
  was_theirs = before is none or before?.author_id == user_id
  if after is some(post) {
    was_theirs and post.author_id == user_id
  } else {
    was_theirs or is_staff
  }
}
