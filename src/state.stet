// What the server saves, and the rules that it follows. Rows are held in memory, and each change is
// synced to a log on disk before the reply is sent.
part answer_rows
part pledge_rows
part pledge_sums
part rules

import calls
import time
import server/attachments
import server/backend { User }
import server/backend_uploads { SavedFile }
import server/members
import server/private_rows { Private }
import server/saved_state
import server/store
import ../share/dropping_out
import ../share/pricing { Money, Price, PriceBreak, Quantity }
import ../share/proposal { Proposal }
import ../share/tally { Answer, BreakTotal }
import ./quotas
import ./results { Response, Results }
import ./roles { Role }

// A form shows the message that follows each `where`.
pub type UserName = Text
  where not it.is_blank() and it.char_count() <= 100, "Enter a name of up to 100 characters."

pub type Stage = draft | open(closes_at: Moment) | closed(at: Moment, results: Results) | canceled

// What may follow an interest check that found a run.
pub type GroupBuy = open(deadline: Moment) | closed(at: Moment, results: Results) | called_off

pub data Render { id: Text, file: SavedFile }

// An interest check. The code calls it a survey, since `check` is one of Stet's own words.
pub data Survey {
  designer_id: Text,
  proposal: Proposal,
  renders: List<Render> = [],
  stage: Stage = :draft,
  is_hidden: Bool = false,
  group_buy: GroupBuy? = none,

  // The units of the buyers who have dropped out. The group buy's result stays as it was counted.
  dropped_units: Size = 0,
}

// Refuses, and says why, unless it's taking answers.
pub fn Survey.check_open(self, now: Moment) {
  claim succeeds == (@stage is :open(deadline) and now < deadline)

  match @stage {
    :open(closes_at) if now < closes_at => {}
    :open(_) | :closed(_, _) => fail calls.invalid("This interest check has closed.")
    :draft => fail calls.invalid("This interest check hasn't opened yet.")
    :canceled => fail calls.invalid("The designer has canceled this interest check.")
  }
}

// It ends at its deadline, even if the closing hasn't been saved yet.
pub fn Survey.is_group_buy_open(self, now: Moment) -> Bool {
  @group_buy is some(:open(deadline)) and now < deadline
}

// Refuses, and says why, unless its group buy is open.
pub fn Survey.check_group_buy_open(self, now: Moment) {
  claim succeeds == (@group_buy is some(:open(until)) and now < until)

  if @is_group_buy_open(now) { return }
  match @group_buy {
    some(:open(_)) | some(:closed(_, _)) => fail calls.invalid("This group buy has closed.")
    some(:called_off) => fail calls.invalid("The designer has called off this group buy.")
    none => fail calls.invalid("This interest check has no group buy.")
  }
}

// The break that its group buy went ahead at. This refuses, and says why, unless buyers may still
// drop out of it.
pub fn Survey.run_to_drop_out_of(self, now: Moment) -> BreakTotal {
  match @group_buy {
    some(:closed(at, results)) => {
      run = results.winner()
        else fail calls.invalid("This group buy fell short, so there's nothing to drop out of.")
      if now >= dropping_out.ends_at(at) {
        fail calls.invalid("The 48 hours for dropping out are over, and the buyer list is final.")
      }

      run
    }
    some(:open(_)) => fail calls.invalid(
      "This group buy hasn't gone ahead yet. Until its deadline, a pledge can be withdrawn."
    )
    some(:called_off) => fail calls.invalid("The designer has called off this group buy.")
    none => fail calls.invalid("This interest check has no group buy.")
  }
}

pub fn Survey.check_quantity(self, quantity: Int) {
  most = @proposal.max_per_person
  if quantity > most {
    fail calls.invalid("The designer allows up to {most} per person.", field: "quantity")
  }
}

// The count of its answers, once it has closed.
pub fn Survey.answer_results(self) -> read Results? {
  if @stage is :closed(_, results) { results } else { none }
}

// The count of its pledges, once its group buy has closed.
pub fn Survey.pledge_results(self) -> read Results? {
  if @group_buy is some(:closed(_, results)) { results } else { none }
}

// This is only a label, which tells `pledges_due` from `due`. The store needs each such index in a
// record to have a type of its own, to check that the server runs a job for each.
pub data Deadline {}

pub data SurveyIndexes {
  designer: store.Index<Text>,
  open_until: store.Index<Moment>,
  closed_at: store.Index<Moment>,
  due: store.Due,
  hidden: store.Index<Text>,          // by id
  with_group_buy: store.Index<Text>,  // by id
  pledging_until: store.Index<Moment>,
  pledges_due: store.Due<Deadline>,
}

pub SurveyIndexes is store.Indexes<Text, Survey> {
  fn add_keys(edit self, id: Text, survey: Survey) {
    @designer.add(survey.designer_id)
    if survey.is_hidden and survey.stage is not :draft { @hidden.add(id) }
    match survey.stage {
      :open(closes_at) => {
        @open_until.add(closes_at)
        @due.add(closes_at)
      }
      :closed(at, _) => @closed_at.add(at)
      :draft | :canceled => {}
    }

    if survey.group_buy is not none { @with_group_buy.add(id) }
    if survey.group_buy is some(:open(deadline)) {
      @pledging_until.add(deadline)
      @pledges_due.add(deadline)
    }
  }
}

// The page sends and receives an Answer, so anything that only the server should set goes here.
pub data SavedAnswer { answer: Answer }

// A pledge asks for what an answer does. Its member's name and address are saved with it, so that
// nothing that happens to their account can change a buyer list.
pub data SavedPledge { pledge: Answer, name: Text, email: Text, has_dropped_out: Bool = false }

pub type PostText = Text
  where not it.is_blank() and it.char_count() <= 2_000, "Write up to 2,000 characters."

pub data Post { author_id: Text, text: PostText, posted_at: Moment }

pub data PostIndexes { author_and_day: store.Index<(Text, time.Date)> }

pub PostIndexes is store.Indexes<(Text, Text), Post> {
  fn add_keys(edit self, _key: (Text, Text), post: Post) {
    @author_and_day.add((post.author_id, time.date(post.posted_at)))
  }
}

pub type State {
  // By user id. Show these to others, and not email addresses.
  pub names: store.Table<Text, UserName> = store.Table(),
  pub surveys: store.Table<Text, Survey, store.InMemory, SurveyIndexes> = store.Table(),  // by id

  // By survey and then member, so nobody has two answers to one survey. See answer_rows.stet.
  answers: store.Table<(Text, Text), Private<SavedAnswer>> = store.Table(),

  // Likewise. See pledge_rows.stet.
  pledges: store.Table<(Text, Text), Private<SavedPledge>> = store.Table(),

  // By survey and then id.
  pub posts: store.Table<(Text, Text), Post, store.InMemory, PostIndexes> = store.Table(),
}

pub State is store.Tables

pub const database = saved_state.Database<State>.new()

// Users sign in with an email address that they've shown is theirs. Their session is in a cookie.
pub const store_options: saved_state.Options = saved_state.Options {
  members: members.Options {
    token_transport: :cookie,
    names: :confirmed_emails,
    // So that an admin who leaves can be removed by another.
    top_role: Role.admin.rank(),
  },

  // Anyone can join, so each account's share of the disk is limited.
  files: attachments.Options { max_bytes_per_owner: 500_000_000, max_files_per_owner: 300 },
}

pub State is saved_state.Stored {
  keeps_members = true
  keeps_jobs = true
  keeps_files = true
  staff_role = Role.staff.rank()  // The lowest rank for an export that takes `Staff`.

  // This runs after every change, whichever mutation, job or sign-up made it. If a rule is broken,
  // nothing is saved. rules.stet has each one's test, and state.tests breaks each on purpose.
  //
  // `keeps_rule` checks a rule as the server runs. The `proved require` under it never runs, but
  // has `stet prove` show that no route or job can break that rule, even one that's added later.
  fn rules(before: State, after: State, edit tx: saved_state.Tx) {
    // A new table won't compile until it's listed here. Give it its rules, and a quota too if a
    // member can add any number of rows to it.
    State { names: _, surveys: _, answers: _, pledges: _, posts: _ } = after

    // ## Names

    // This is the one rule that isn't proved too.
    is_fair_naming = only_staff_name_others(before, after, tx)
    tx.guard_rule("only staff can set someone else's name", is_fair_naming)

    // ## Surveys

    has_designer = surveys_keep_their_designer(before, after, tx)
    kept_designer = tx.keeps_rule("a survey starts as its designer's own draft", has_designer)
    proved require kept_designer

    is_fixed = only_drafts_are_edited(before, after, tx)
    kept_proposal = tx.keeps_rule("only a draft is edited or deleted, by its designer", is_fixed)
    proved require kept_proposal

    is_in_order = surveys_move_in_order(before, after, tx)
    kept_order = tx.keeps_rule("only its designer or the clock moves a survey on", is_in_order)
    proved require kept_order

    are_true_counts = results_count_the_answers(before, after, tx)
    kept_counts = tx.keeps_rule("the saved results are the count of the answers", are_true_counts)
    proved require kept_counts

    is_fair_hiding = only_staff_hide_surveys(before, after, tx)
    kept_hiding = tx.keeps_rule("only staff hide or show a survey", is_fair_hiding)
    proved require kept_hiding

    are_few_surveys = surveys_are_within_quota(before, after)
    kept_survey_quota = tx.keeps_rule("no designer has too many surveys", are_few_surveys)
    proved require kept_survey_quota

    // ## Their group buys

    is_buy_in_order = group_buys_move_in_order(before, after, tx)
    kept_buy_order =
      tx.keeps_rule("only its designer or the clock moves a group buy on", is_buy_in_order)
    proved require kept_buy_order

    are_true_buys = results_count_the_pledges(before, after, tx)
    kept_buys = tx.keeps_rule("a group buy's result is the count of its pledges", are_true_buys)
    proved require kept_buys

    // ## Answers

    are_own_answers = answers_are_own_and_in_time(before, after, tx)
    kept_answers = tx.keeps_rule("a member changes only their own answer, in time", are_own_answers)
    proved require kept_answers

    are_within_limit = answers_are_within_limit(before, after)
    kept_limit = tx.keeps_rule("nobody asks for more than the limit per person", are_within_limit)
    proved require kept_limit

    // ## Pledges

    are_own_pledges = pledges_are_own_and_in_time(before, after, tx)
    kept_pledges = tx.keeps_rule("a member changes only their own pledge, in time", are_own_pledges)
    proved require kept_pledges

    are_fair = pledges_are_named_and_within_limit(before, after, tx)
    kept_fair_pledges =
      tx.keeps_rule("a pledge is in its member's name, and within the limit", are_fair)
    proved require kept_fair_pledges

    // ## Dropping out, which edits a pledge and its survey together

    are_fair_marks = only_dropping_out_marks_a_pledge(before, after, tx)
    kept_marks = tx.keeps_rule("a pledge is marked only as its buyer drops out", are_fair_marks)
    proved require kept_marks

    are_fair_units = only_dropping_out_takes_units_off(before, after, tx)
    kept_units = tx.keeps_rule("units come off only as their buyer drops out", are_fair_units)
    proved require kept_units

    // ## Posts

    are_own_posts = posts_keep_their_author(before, after, tx)
    kept_posts = tx.keeps_rule("a post is its author's, though staff may remove it", are_own_posts)
    proved require kept_posts

    are_few_posts = posts_are_within_quota(before, after, tx)
    kept_post_quota = tx.keeps_rule("nobody posts too often in a day", are_few_posts)
    proved require kept_post_quota
  }
}
