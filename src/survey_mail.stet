// Tells those involved that an interest check has ended, or that its group buy has opened or ended.
// Mail passes through other people's machines, so it only says what's public.
import error
import json { Json }
import locale
import messages
import smtp
import system
import server/backend { Tx }
import server/jobs
import server/mail
import server/saved_state
import ./mail_settings
import ./state { database, State, Survey }

pub type News = interest_check_ended | group_buy_opened(deadline: Moment) | group_buy_ended

// Queued mail is saved, and has had this name since before there were group buys.
News is Json { interest_check_ended as "ended" }

data Notice { survey_id: Text, member_id: Text, news: News = :interest_check_ended }

Notice is Json { is_saved = true }

data Notices {}

Notices is jobs.Queue {
  name = "ending_notices"
  Value = Notice

  // There's a notice for each answer or pledge, however many that is.
  max_backlog_from_jobs = system.no_limit
}

// One change can only save so much, and others wait for it. So notices are queued in batches, each
// of which leaves a job for the next. The answers or pledges that it goes through can't be added
// or withdrawn by then, so none is missed.
const batch_size = 1_000

data Batch { survey_id: Text, after_member_id: Text, news: News = :interest_check_ended }

Batch is Json { is_saved = true }

data Batches {}

Batches is jobs.Queue {
  name = "ending_batches"
  Value = Batch
}

// Call this in the change that makes the news, so that a crash can't lose the mail.
pub fn queue(db: State, edit tx: Tx, survey_id: Str, designer_id: Str, news: News) {
  if news is not :group_buy_opened(_) {
    Notices {}.add(edit tx, survey_id, Notice { survey_id, member_id: designer_id, news })
  }

  queue_batch(db, edit tx, Batch { survey_id, after_member_id: "", news })
}

fn queue_batch(db: State, edit tx: Tx, batch: Batch) {
  Batch { survey_id, after_member_id, news } = batch
  survey = db.surveys.get(survey_id) else panic("only a draft is ever deleted")
  (member_ids, count) = match news {
    :interest_check_ended | :group_buy_opened(_) =>
      (db.respondents(survey_id, after_member_id, batch_size), survey.answer_results())
    :group_buy_ended =>
      (db.pledgers(survey_id, after_member_id, batch_size), survey.pledge_results())
  }

  for member_id in member_ids {
    // The run has no place for them, even if they're enabled before the mail goes.
    if count is some(results) and results.leaves_out(member_id) { continue }
    Notices {}.add(edit tx, survey_id, Notice { survey_id, member_id, news })
  }

  if member_ids.size == batch_size {
    next = Batch { survey_id, after_member_id: member_ids[batch_size - 1], news }
    Batches {}.add(edit tx, survey_id, next)
  }
}

// Queues the later batches, until the server stops. There's no call to make, so all the work is in
// the change that removes the job, and happens once.
pub fn queue_later_batches() {
  Batches {}.run(database, :exact, _ => (), (db, tx, batch, _) => queue_batch(db, edit tx, batch))
}

// Sends what's queued, until the server stops.
pub fn send_queued() { Notices {}.run_calls(database, :one_peer, job => send(job)) }

fn send(job: jobs.Job<Notice>) {
  claim before mail.try_send_smtp(_, _, sent) {
    any saved_state.Database<State>.state(_) returned db {
      db.surveys.row(job.value.survey_id) is some(saved) and match job.value.news {
        :interest_check_ended => sent.text.starts_with(interest_check_summary(saved))
        :group_buy_opened(_) => saved.group_buy is some(:open(deadline))
          and any Clock.now() returned now { now < deadline }
        :group_buy_ended => sent.text.starts_with(group_buy_summary(saved))
      }
    }
  }

  Notice { survey_id, member_id, news } = job.value
  survey = database.state().surveys.get(survey_id) else panic("only a draft is ever deleted")
  member = database.members().get(member_id) else return
  if member.disabled { return }
  if news is :group_buy_opened(_) and not survey.is_group_buy_open(Clock.now()) { return }

  mailer = mail_settings.mailer()
  link: Href = "{mail_settings.site_url()}/ic/{survey_id}"
  address =
    smtp.Address.parse_international(member.name) else fail jobs.give_up(error.other("bad address"))
  (subject, text) = words_for(news, survey, link)
  message = smtp.Mail {
    sender: smtp.Mailbox { name: "", address: mailer.sender },
    to: [smtp.Mailbox { name: "", address }],
    subject,
    text,
  }

  jobs.require_sent(mail.try_send_smtp(mailer.relay, job.idempotency_key, message))
}

// The subject and the text.
fn words_for(news: News, survey: Survey, link: Href) -> (Text, Text) {
  name = survey.proposal.name
  match news {
    :interest_check_ended => (
      "The interest check for {name} has ended",
      "{interest_check_summary(survey)}\n\nSee what that means for you:\n{link}\n",
    )
    :group_buy_opened(deadline) => (
      "A group buy for {name} has opened",
      "A group buy for {name} is open until {in_utc(deadline)}.\n\nYour answer isn't a pledge. To take part, make one here:\n{link}\n",
    )
    :group_buy_ended => (
      "The group buy for {name} has ended",
      "{group_buy_summary(survey)}\n\nSee what that means for you:\n{link}\n",
    )
  }
}

// The server doesn't know the reader's time zone.
fn in_utc(at: Moment) -> Text {
  with Intl = messages.English {} { "{locale.date_time(at, zone: "UTC")} (UTC)" }
}

fn interest_check_summary(survey: Survey) -> Text {
  claim if survey.stage is :closed(_, counted) {
    (name, code) = (survey.proposal.name, survey.proposal.currency.code)
    totals = counted.in_full().totals
    if every total in totals { total.wanted < total.minimum } {
      result == "{name} didn't reach any of its price breaks."
    } else {
      any won in totals {
        won.wanted >= won.minimum
          and every total in totals { total.price >= won.price or total.wanted < total.minimum }
          and result == "A run of {name} works at {won.price} {code} each."
      }
    }
  }

  board = survey.proposal
  :closed(_, results) = survey.stage else return "{board.name} has been called off."
  run = results.winner() else return "{board.name} didn't reach any of its price breaks."
  "A run of {board.name} works at {run.price} {board.currency.code} each."
}

fn group_buy_summary(survey: Survey) -> Text {
  board = survey.proposal
  some(:closed(_, results)) =
    survey.group_buy else return "The group buy for {board.name} has been called off."
  run = results.winner() else return "The group buy for {board.name} fell short."
  "The group buy for {board.name} goes ahead at {run.price} {board.currency.code} each, for {run.wanted.with_noun("unit", "units")}."
}
