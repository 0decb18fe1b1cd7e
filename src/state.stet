// What the server saves, and the rules that it follows. Rows are held in memory, and each change is
// synced to a log on disk before the reply is sent.
part answer_rows
part pledge_rows
part pledge_sums

import calls
import time
import server/attachments
import server/backend { User }
import server/backend_uploads { SavedFile }
import server/members
import server/private_rows { Private }
import server/saved_state
import server/store
import ../share/dropping_out
import ../share/pricing { Money, Price, PriceBreak, Quantity }
import ../share/proposal { Proposal }
import ../share/tally { Answer, BreakTotal }
import ./quotas
import ./results { Response, Results }
import ./roles { Role }
import ./rules

// A form shows the message that follows each `where`.
pub type UserName = Text
  where not it.is_blank() and it.char_count() <= 100, "Enter a name of up to 100 characters."

pub type Stage = draft | open(closes_at: Moment) | closed(at: Moment, results: Results) | canceled

// What may follow an interest check that found a run.
pub type GroupBuy = open(deadline: Moment) | closed(at: Moment, results: Results) | called_off

pub data Render { id: Text, file: SavedFile }

// An interest check. The code calls it a survey, since `check` is one of Stet's own words.
pub data Survey {
  designer_id: Text,
  proposal: Proposal,
  renders: List<Render> = [],
  stage: Stage = :draft,
  is_hidden: Bool = false,
  group_buy: GroupBuy? = none,

  // The units of the buyers who have dropped out. The group buy's result stays as it was counted.
  dropped_units: Size = 0,
}

// Refuses, and says why, unless it's taking answers.
pub fn Survey.check_open(self, now: Moment) {
  claim succeeds == (@stage is :open(deadline) and now < deadline)

  match @stage {
    :open(closes_at) if now < closes_at => {}
    :open(_) | :closed(_, _) => fail calls.invalid("This interest check has closed.")
    :draft => fail calls.invalid("This interest check hasn't opened yet.")
    :canceled => fail calls.invalid("The designer has canceled this interest check.")
  }
}

// It ends at its deadline, even if the closing hasn't been saved yet.
pub fn Survey.is_group_buy_open(self, now: Moment) -> Bool {
  @group_buy is some(:open(deadline)) and now < deadline
}

// Refuses, and says why, unless its group buy is open.
pub fn Survey.check_group_buy_open(self, now: Moment) {
  claim succeeds == (@group_buy is some(:open(until)) and now < until)

  if @is_group_buy_open(now) { return }
  match @group_buy {
    some(:open(_)) | some(:closed(_, _)) => fail calls.invalid("This group buy has closed.")
    some(:called_off) => fail calls.invalid("The designer has called off this group buy.")
    none => fail calls.invalid("This interest check has no group buy.")
  }
}

// The break that its group buy went ahead at. This refuses, and says why, unless buyers may still
// drop out of it.
pub fn Survey.run_to_drop_out_of(self, now: Moment) -> BreakTotal {
  match @group_buy {
    some(:closed(at, results)) => {
      run = results.winner()
        else fail calls.invalid("This group buy fell short, so there's nothing to drop out of.")
      if now >= dropping_out.ends_at(at) {
        fail calls.invalid("The 48 hours for dropping out are over, and the buyer list is final.")
      }

      run
    }
    some(:open(_)) => fail calls.invalid(
      "This group buy hasn't gone ahead yet. Until its deadline, a pledge can be withdrawn."
    )
    some(:called_off) => fail calls.invalid("The designer has called off this group buy.")
    none => fail calls.invalid("This interest check has no group buy.")
  }
}

pub fn Survey.check_quantity(self, quantity: Int) {
  most = @proposal.max_per_person
  if quantity > most {
    fail calls.invalid("The designer allows up to {most} per person.", field: "quantity")
  }
}

// Whether they answered, and weren't counted when it closed.
pub fn Survey.left_out(self, member_id: Str) -> Bool {
  @stage is :closed(_, results) and results.leaves_out(member_id)
}

// Whether they pledged, and weren't counted when its group buy closed.
pub fn Survey.pledge_left_out(self, member_id: Str) -> Bool {
  @group_buy is some(:closed(_, results)) and results.leaves_out(member_id)
}

pub data Deadline {}

pub data SurveyIndexes {
  designer: store.Index<Text>,
  open_until: store.Index<Moment>,
  closed_at: store.Index<Moment>,
  due: store.Due,
  hidden: store.Index<Text>,          // by id
  with_group_buy: store.Index<Text>,  // by id
  pledging_until: store.Index<Moment>,
  pledges_due: store.Due<Deadline>,
}

pub SurveyIndexes is store.Indexes<Text, Survey> {
  fn add_keys(edit self, id: Text, survey: Survey) {
    @designer.add(survey.designer_id)
    if survey.is_hidden and survey.stage is not :draft { @hidden.add(id) }
    match survey.stage {
      :open(closes_at) => {
        @open_until.add(closes_at)
        @due.add(closes_at)
      }
      :closed(at, _) => @closed_at.add(at)
      :draft | :canceled => {}
    }

    if survey.group_buy is not none { @with_group_buy.add(id) }
    if survey.group_buy is some(:open(deadline)) {
      @pledging_until.add(deadline)
      @pledges_due.add(deadline)
    }
  }
}

// The page sends and receives an Answer, so anything that only the server should set goes here.
pub data SavedAnswer { answer: Answer }

// A pledge asks for what an answer does. Its member's name and address are saved with it, so that
// nothing that happens to their account can change a buyer list.
pub data SavedPledge { pledge: Answer, name: Text, email: Text, has_dropped_out: Bool = false }

pub type PostText = Text
  where not it.is_blank() and it.char_count() <= 2_000, "Write up to 2,000 characters."

pub data Post { author_id: Text, text: PostText, posted_at: Moment }

pub data PostIndexes { author_and_day: store.Index<(Text, time.Date)> }

pub PostIndexes is store.Indexes<(Text, Text), Post> {
  fn add_keys(edit self, _key: (Text, Text), post: Post) {
    @author_and_day.add((post.author_id, time.date(post.posted_at)))
  }
}

pub type State {
  // By user id. Show these to others, and not email addresses.
  pub names: store.Table<Text, UserName> = store.Table(),
  pub surveys: store.Table<Text, Survey, store.InMemory, SurveyIndexes> = store.Table(),  // by id

  // By survey and then member, so nobody has two answers to one survey. See answer_rows.stet.
  answers: store.Table<(Text, Text), Private<SavedAnswer>> = store.Table(),

  // Likewise. See pledge_rows.stet.
  pledges: store.Table<(Text, Text), Private<SavedPledge>> = store.Table(),

  // By survey and then id.
  pub posts: store.Table<(Text, Text), Post, store.InMemory, PostIndexes> = store.Table(),
}

pub State is store.Tables

pub const database = saved_state.Database<State>.new()

// Users sign in with an email address that they've shown is theirs. Their session is in a cookie.
pub const store_options: saved_state.Options = saved_state.Options {
  members: members.Options {
    token_transport: :cookie,
    names: :confirmed_emails,
    // So that an admin who leaves can be removed by another.
    top_role: Role.admin.rank(),
  },

  // Anyone can join, so each account's share of the disk is limited.
  files: attachments.Options { max_bytes_per_owner: 500_000_000, max_files_per_owner: 300 },
}

pub State is saved_state.Stored {
  keeps_members = true
  keeps_jobs = true
  keeps_files = true
  staff_role = Role.staff.rank()  // The lowest rank for an export that takes `Staff`.

  // This runs after every change, whichever mutation, job or sign-up made it. If a rule is broken,
  // nothing is saved. state.tests breaks each one on purpose.
  fn rules(before: State, after: State, edit tx: saved_state.Tx) {
    // A new table won't compile until it's listed here. Give it a rule, or write `name: _`. If a
    // member can add any number of rows to it, give it a quota too.
    State { names, surveys, answers, pledges, posts } = after
    is_staff = tx.role >= Role.staff.rank()

    only_own_name = names.all_changes(before.names, (member_id, _, _) => member_id == tx.user_id)
    tx.guard_rule("only staff can set someone else's name", only_own_name or is_staff)

    has_designer = surveys.all_changes(before.surveys, (_, was, next) => {
      rules.keeps_designer(was, next, tx.user_id)
    })

    kept_designer = tx.keeps_rule("a survey starts as its designer's own draft", has_designer)
    proved require kept_designer

    is_fixed = surveys.all_changes(before.surveys, (_, was, next) => {
      rules.keeps_proposal(was, next, tx.user_id)
    })

    kept_proposal = tx.keeps_rule("only a draft is edited or deleted, by its designer", is_fixed)
    proved require kept_proposal

    is_in_order = surveys.all_changes(before.surveys, (_, was, next) => {
      rules.moves_in_order(was, next, tx.user_id, tx.now)
    })

    kept_order = tx.keeps_rule("only its designer or the clock moves a survey on", is_in_order)
    proved require kept_order

    stays_as_shown = surveys.all_changes(before.surveys, (_, was, next) => {
      next is none or next?.is_hidden == (was?.is_hidden else false)
    })

    kept_hiding = tx.keeps_rule("only staff hide or show a survey", stays_as_shown or is_staff)
    proved require kept_hiding

    only_own_answers = answers.all_changes(before.answers, ((survey_id, member_id), _, _) => {
      member_id == tx.user_id
        and rules.takes_answer(before.surveys.get(survey_id), member_id, tx.now)
    })

    kept_answers =
      tx.keeps_rule("a member changes only their own answer, in time", only_own_answers)
    proved require kept_answers

    are_within_limit = answers.all_changes(before.answers, ((survey_id, member_id), _, next) => {
      stored = next else return true
      answer = stored.read(private_rows.read_as(member_id))?.answer else return false
      surveys.get(survey_id) is some(survey) and answer.quantity <= survey.proposal.max_per_person
    })

    kept_limit = tx.keeps_rule("nobody asks for more than the limit per person", are_within_limit)
    proved require kept_limit

    are_true_counts = surveys.all_changes(before.surveys, (id, was, next) => {
      survey = next else return true
      :closed(_, results) = survey.stage else return true
      was?.stage == survey.stage
        or results == before.count_answers(id, survey.proposal.breaks, tx.members)
    })

    kept_counts = tx.keeps_rule("the saved results are the count of the answers", are_true_counts)
    proved require kept_counts

    is_buy_in_order = surveys.all_changes(before.surveys, (_, was, next) => {
      rules.group_buy_moves_in_order(was, next, tx.user_id, tx.now)
    })

    kept_buy_order =
      tx.keeps_rule("only its designer or the clock moves a group buy on", is_buy_in_order)
    proved require kept_buy_order

    only_own_pledges = pledges.all_changes(before.pledges, ((survey_id, member_id), _, next) => {
      member_id == tx.user_id
        and (rules.takes_pledge(before.surveys.get(survey_id), member_id, tx.now, next is none)
          or drops_out(before, after, survey_id, member_id, tx.now))
    })

    kept_pledges =
      tx.keeps_rule("a member changes only their own pledge, in time", only_own_pledges)
    proved require kept_pledges

    are_fair_pledges = pledges.all_changes(before.pledges, ((survey_id, member_id), _, next) => {
      stored = next else return true
      saved = stored.read(private_rows.read_as(member_id)) else return false
      if saved.has_dropped_out {
        return drops_out(before, after, survey_id, member_id, tx.now)
      }

      saved.name == (names.get(member_id) else "")
        and tx.members.get(member_id)?.name == saved.email
        and surveys.get(survey_id) is some(survey)
        and saved.pledge.quantity <= survey.proposal.max_per_person
    })

    kept_fair_pledges =
      tx.keeps_rule("a pledge is in its member's name, and within the limit", are_fair_pledges)
    proved require kept_fair_pledges

    are_true_buys = surveys.all_changes(before.surveys, (id, was, next) => {
      survey = next else return true
      some(:closed(_, results)) = survey.group_buy else return true
      was?.group_buy == survey.group_buy
        or results == before.count_pledges(id, survey.proposal.breaks, tx.members)
    })

    kept_buys = tx.keeps_rule("a group buy's result is the count of its pledges", are_true_buys)
    proved require kept_buys

    only_by_dropping_out = surveys.all_changes(before.surveys, (id, was, next) => {
      survey = next else return true
      survey.dropped_units == (was?.dropped_units else 0)
        or drops_out(before, after, id, tx.user_id, tx.now)
    })

    kept_units = tx.keeps_rule("units come off only as their buyer drops out", only_by_dropping_out)
    proved require kept_units

    only_own_posts = posts.all_changes(before.posts, (_, was, next) => {
      rules.keeps_author(was, next, tx.user_id, is_staff)
    })

    kept_posts = tx.keeps_rule("a post is its author's, though staff may remove it", only_own_posts)
    proved require kept_posts

    are_few_surveys = surveys.all_new_values(
      before.surveys,
      survey => survey.designer_id,
      designer_id => surveys.count_by(it => it.designer, designer_id) <= quotas.max_surveys,
    )

    kept_survey_quota = tx.keeps_rule("no designer has too many surveys", are_few_surveys)
    proved require kept_survey_quota

    are_few_posts = posts.all_changes(before.posts, (_, was, next) => {
      (none, some(added)) = (was, next) else return true
      today = (added.author_id, time.date(tx.now))
      added.posted_at == tx.now
        and posts.count_by(it => it.author_and_day, today) <= quotas.max_daily_posts
    })

    kept_post_quota = tx.keeps_rule("nobody posts too often in a day", are_few_posts)
    proved require kept_post_quota
  }
}

// Whether this change is a fair dropping out by that member: they were in, it's in time, their
// pledge is only marked, just its units come off, and those that are left still earn the price.
fn drops_out(before: State, after: State, survey_id: Str, member_id: Str, now: Moment) -> Bool {
  (some(was), some(next)) =
    (before.surveys.get(survey_id), after.surveys.get(survey_id)) else return false
  some(:closed(at, results)) = was.group_buy else return false
  run = results.winner() else return false
  saved = before.saved_pledge(survey_id, member_id) else return false

  not saved.has_dropped_out
    and not results.leaves_out(member_id)
    and saved.pledge.limit >= run.price
    and now < at + 48h
    and after.saved_pledge(survey_id, member_id) == SavedPledge { ..saved, has_dropped_out: true }
    and next.dropped_units == was.dropped_units + saved.pledge.quantity
    and run.wanted - next.dropped_units >= run.minimum
}
