// The test for each rule in `State.rules`, in the same order. Each looks at the rows that a change
// edited, as they were and as they are next. A row is none before it's added, and after it's
// removed.
//
// The mutations check the same things first, to give their own refusals. They're written afresh
// here, so that one slip can't get past both.
part of state

fn is_by_staff(tx: saved_state.Tx) -> Bool { tx.role >= Role.staff.rank() }

// ## Names

fn only_staff_name_others(before: State, after: State, tx: saved_state.Tx) -> Bool {
  after.names.all_changes(before.names, (member_id, _, _) => member_id == tx.user_id)
    or is_by_staff(tx)
}

// ## Surveys

fn surveys_keep_their_designer(before: State, after: State, tx: saved_state.Tx) -> Bool {
  after.surveys.all_changes(before.surveys, (_, was, next) => match (was, next) {
    (none, some(added)) => added.designer_id == tx.user_id and added.stage is :draft
    (some(earlier), some(survey)) => survey.designer_id == earlier.designer_id
    (_, none) => true
  })
}

fn only_drafts_are_edited(before: State, after: State, tx: saved_state.Tx) -> Bool {
  after.surveys.all_changes(before.surveys, (_, was, next) => {
    earlier = was else return true
    if earlier.stage is :draft and earlier.designer_id == tx.user_id { return true }
    next is some(survey)
      and survey.proposal == earlier.proposal
      and survey.renders == earlier.renders
  })
}

fn surveys_move_in_order(before: State, after: State, tx: saved_state.Tx) -> Bool {
  after.surveys.all_changes(before.surveys, (_, was, next) => {
    (some(earlier), some(survey)) = (was, next) else return true
    if survey.stage == earlier.stage { return true }

    is_designer = earlier.designer_id == tx.user_id
    match (earlier.stage, survey.stage) {
      (:draft, :open(closes_at)) => is_designer and tx.now < closes_at
      (:open(closes_at), :open(later)) => is_designer and tx.now < closes_at < later
      (:open(closes_at), :canceled) => is_designer and tx.now < closes_at
      (:open(closes_at), :closed(_, _)) => is_designer or closes_at <= tx.now
      else => false
    }
  })
}

fn results_count_the_answers(before: State, after: State, tx: saved_state.Tx) -> Bool {
  after.surveys.all_changes(before.surveys, (id, was, next) => {
    survey = next else return true
    :closed(_, results) = survey.stage else return true
    was?.stage == survey.stage
      or results == before.count_answers(id, survey.proposal.breaks, tx.members)
  })
}

fn only_staff_hide_surveys(before: State, after: State, tx: saved_state.Tx) -> Bool {
  stays_as_shown = after.surveys.all_changes(before.surveys, (_, was, next) => {
    next is none or next?.is_hidden == (was?.is_hidden else false)
  })

  stays_as_shown or is_by_staff(tx)
}

fn surveys_are_within_quota(before: State, after: State) -> Bool {
  after.surveys.all_new_values(
    before.surveys,
    survey => survey.designer_id,
    designer_id => after.surveys.count_by(it => it.designer, designer_id) <= quotas.max_surveys,
  )
}

// ## Their group buys

fn group_buys_move_in_order(before: State, after: State, tx: saved_state.Tx) -> Bool {
  after.surveys.all_changes(before.surveys, (_, was, next) => {
    survey = next else return true
    earlier = was else return survey.group_buy is none
    if survey.group_buy == earlier.group_buy { return true }

    is_designer = earlier.designer_id == tx.user_id
    found_run = earlier.stage is :closed(_, results) and results.winner() is not none
    match (earlier.group_buy, survey.group_buy) {
      (none, some(:open(deadline))) =>
        is_designer and found_run and not earlier.is_hidden and tx.now < deadline
      (some(:open(deadline)), some(:open(later))) => is_designer and tx.now < deadline < later
      (some(:open(deadline)), some(:called_off)) => is_designer and tx.now < deadline
      (some(:open(deadline)), some(:closed(_, _))) => is_designer or deadline <= tx.now
      else => false
    }
  })
}

fn results_count_the_pledges(before: State, after: State, tx: saved_state.Tx) -> Bool {
  after.surveys.all_changes(before.surveys, (id, was, next) => {
    survey = next else return true
    some(:closed(_, results)) = survey.group_buy else return true
    was?.group_buy == survey.group_buy
      or results == before.count_pledges(id, survey.proposal.breaks, tx.members)
  })
}

// ## Answers

fn answers_are_own_and_in_time(before: State, after: State, tx: saved_state.Tx) -> Bool {
  after.answers.all_changes(before.answers, ((survey_id, member_id), _, _) => {
    survey = before.surveys.get(survey_id) else return false
    member_id == tx.user_id
      and survey.designer_id != member_id
      and survey.stage is :open(closes_at)
      and tx.now < closes_at
  })
}

fn answers_are_within_limit(before: State, after: State) -> Bool {
  after.answers.all_changes(before.answers, ((survey_id, member_id), _, next) => {
    stored = next else return true
    answer = stored.read(private_rows.read_as(member_id))?.answer else return false
    survey = after.surveys.get(survey_id) else return false
    answer.quantity <= survey.proposal.max_per_person
  })
}

// ## Pledges

fn pledges_are_own_and_in_time(before: State, after: State, tx: saved_state.Tx) -> Bool {
  all_pledging(before, after, (survey_id, member_id, next) => {
    survey = before.surveys.get(survey_id) else return false
    member_id == tx.user_id
      and survey.designer_id != member_id
      and survey.group_buy is some(:open(deadline))
      and tx.now < deadline
      and (next is none or not survey.is_hidden)
  })
}

fn pledges_are_named_and_within_limit(before: State, after: State, tx: saved_state.Tx) -> Bool {
  all_pledging(before, after, (survey_id, member_id, next) => {
    stored = next else return true
    saved = stored.read(private_rows.read_as(member_id)) else return false
    saved.name == (after.names.get(member_id) else "")
      and tx.members.get(member_id)?.name == saved.email
      and after.surveys.get(survey_id) is some(survey)
      and saved.pledge.quantity <= survey.proposal.max_per_person
  })
}

// Tests each pledge that's made, changed or withdrawn. One that ends up marked as dropped out has
// to pass the rules for that instead.
fn all_pledging(
  before: State,
  after: State,
  rule: fn(Str, Str, Private<SavedPledge>?) -> Bool,
) -> Bool {
  after.pledges.all_changes(before.pledges, ((survey_id, member_id), _, next) => {
    is_marked(next, member_id) or rule(survey_id, member_id, next)
  })
}

fn is_marked(row: Private<SavedPledge>?, member_id: Str) -> Bool {
  row is some(stored) and stored.read(private_rows.read_as(member_id))?.has_dropped_out == true
}

// ## Dropping out

fn only_dropping_out_marks_a_pledge(before: State, after: State, tx: saved_state.Tx) -> Bool {
  after.pledges.all_changes(before.pledges, ((survey_id, member_id), _, next) => {
    not is_marked(next, member_id)
      or (member_id == tx.user_id and drops_out(before, after, survey_id, member_id, tx.now))
  })
}

fn only_dropping_out_takes_units_off(before: State, after: State, tx: saved_state.Tx) -> Bool {
  after.surveys.all_changes(before.surveys, (id, was, next) => {
    survey = next else return true
    survey.dropped_units == (was?.dropped_units else 0)
      or drops_out(before, after, id, tx.user_id, tx.now)
  })
}

// Whether this change is a fair dropping out by that member: they were in, it's in time, their
// pledge is only marked, just its units come off, and those that are left still earn the price.
//
// It spells out 48h and the minimum on purpose. The mutation goes by share/dropping_out.stet, and
// if this did too, a slip there would loosen the rule along with the code that it checks.
fn drops_out(before: State, after: State, survey_id: Str, member_id: Str, now: Moment) -> Bool {
  (some(was), some(next)) =
    (before.surveys.get(survey_id), after.surveys.get(survey_id)) else return false
  some(:closed(at, results)) = was.group_buy else return false
  run = results.winner() else return false
  saved = before.saved_pledge(survey_id, member_id) else return false

  not saved.has_dropped_out
    and not results.leaves_out(member_id)
    and saved.pledge.limit >= run.price
    and now < at + 48h
    and after.saved_pledge(survey_id, member_id) == SavedPledge { ..saved, has_dropped_out: true }
    and next.dropped_units == was.dropped_units + saved.pledge.quantity
    and run.wanted - next.dropped_units >= run.minimum
}

// ## Posts

fn posts_keep_their_author(before: State, after: State, tx: saved_state.Tx) -> Bool {
  after.posts.all_changes(before.posts, (_, was, next) => {
    was_theirs = was is none or was?.author_id == tx.user_id
    post = next else return was_theirs or is_by_staff(tx)
    was_theirs and post.author_id == tx.user_id
  })
}

fn posts_are_within_quota(before: State, after: State, tx: saved_state.Tx) -> Bool {
  after.posts.all_changes(before.posts, (_, was, next) => {
    (none, some(added)) = (was, next) else return true
    today = (added.author_id, time.date(tx.now))
    added.posted_at == tx.now
      and after.posts.count_by(it => it.author_and_day, today) <= quotas.max_daily_posts
  })
}
