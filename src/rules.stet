// The tests that `State.rules` puts each changed row to. A row is none before it's added, and after
// it's removed.
import ./state { Post, Survey }

pub fn keeps_designer(before: Survey?, after: Survey?, user_id: Str) -> Bool {
  match (before, after) {
    (none, some(added)) => added.designer_id == user_id and added.stage is :draft
    (some(was), some(next)) => next.designer_id == was.designer_id
    (_, none) => true
  }
}

pub fn keeps_proposal(before: Survey?, after: Survey?, user_id: Str) -> Bool {
  was = before else return true
  if was.stage is :draft and was.designer_id == user_id { return true }
  after is some(next) and next.proposal == was.proposal and next.renders == was.renders
}

pub fn moves_in_order(before: Survey?, after: Survey?, user_id: Str, now: Moment) -> Bool {
  (some(was), some(next)) = (before, after) else return true
  if next.stage == was.stage { return true }

  is_designer = was.designer_id == user_id
  match (was.stage, next.stage) {
    (:draft, :open(closes_at)) => is_designer and now < closes_at
    (:open(closes_at), :open(later)) => is_designer and now < closes_at < later
    (:open(closes_at), :canceled) => is_designer and now < closes_at
    (:open(closes_at), :closed(_, _)) => is_designer or closes_at <= now
    else => false
  }
}

pub fn takes_answer(found: Survey?, member_id: Str, now: Moment) -> Bool {
  survey = found else return false
  survey.designer_id != member_id and survey.stage is :open(closes_at) and now < closes_at
}

pub fn keeps_author(before: Post?, after: Post?, user_id: Str, is_staff: Bool) -> Bool {
  was_theirs = before is none or before?.author_id == user_id
  if after is some(post) {
    was_theirs and post.author_id == user_id
  } else {
    was_theirs or is_staff
  }
}
