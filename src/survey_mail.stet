// Tells the designer, and everyone who answered and wasn't left out, that an interest check has
// closed or been canceled. Mail passes through other people's machines, so it only says what's
// public.
import error
import json { Json }
import smtp
import system
import server/backend { Tx }
import server/jobs
import server/mail
import server/saved_state
import ./mail_settings
import ./state { database, State, Survey }

data Notice { survey_id: Text, member_id: Text }

Notice is Json { is_saved = true }

data Notices {}

Notices is jobs.Queue {
  name = "ending_notices"
  Value = Notice

  // An ending has a notice for each answer, however many that is.
  max_backlog_from_jobs = system.no_limit
}

// One change can only save so much, and others wait for it. So notices are queued in batches, each
// of which leaves a job for the next. Answers don't change after the ending, so none is missed.
const batch_size = 1_000

data Batch { survey_id: Text, after_member_id: Text }

Batch is Json { is_saved = true }

data Batches {}

Batches is jobs.Queue {
  name = "ending_batches"
  Value = Batch
}

// Call this in the change that ends the survey, so that a crash can't lose the mail.
pub fn queue(db: State, edit tx: Tx, survey_id: Str, designer_id: Str) {
  Notices {}.add(edit tx, survey_id, Notice { survey_id, member_id: designer_id })
  queue_batch(db, edit tx, Batch { survey_id, after_member_id: "" })
}

fn queue_batch(db: State, edit tx: Tx, batch: Batch) {
  Batch { survey_id, after_member_id } = batch
  ended = db.surveys.get(survey_id) else panic("an ended survey is never deleted")
  member_ids = db.respondents(survey_id, after_member_id, batch_size)
  for member_id in member_ids {
    // The run has no place for them, even if they're enabled before the mail goes.
    if ended.left_out(member_id) { continue }
    Notices {}.add(edit tx, survey_id, Notice { survey_id, member_id })
  }

  if member_ids.size == batch_size {
    next = Batch { survey_id, after_member_id: member_ids[batch_size - 1] }
    Batches {}.add(edit tx, survey_id, next)
  }
}

// Queues the later batches, until the server stops. There's no call to make, so all the work is in
// the change that removes the job, and happens once.
pub fn queue_later_batches() {
  Batches {}.run(database, :exact, _ => (), (db, tx, batch, _) => queue_batch(db, edit tx, batch))
}

// Sends what's queued, until the server stops.
pub fn send_queued() { Notices {}.run_calls(database, :one_peer, job => send(job)) }

fn send(job: jobs.Job<Notice>) {
  claim before mail.try_send_smtp(_, _, sent) {
    any saved_state.Database<State>.state(_) returned db {
      db.surveys.row(job.value.survey_id) is some(ended) and sent.text.starts_with(summary(ended))
    }
  }

  Notice { survey_id, member_id } = job.value
  survey = database.state().surveys.get(survey_id) else panic("an ended survey is never deleted")
  member = database.members().get(member_id) else return
  if member.disabled { return }

  mailer = mail_settings.mailer()
  link: Href = "{mail_settings.site_url()}/ic/{survey_id}"
  address =
    smtp.Address.parse_international(member.name) else fail jobs.give_up(error.other("bad address"))
  message = smtp.Mail {
    sender: smtp.Mailbox { name: "", address: mailer.sender },
    to: [smtp.Mailbox { name: "", address }],
    subject: "The interest check for {survey.proposal.name} has ended",
    text: "{summary(survey)}\n\nSee what that means for you:\n{link}\n",
  }

  jobs.require_sent(mail.try_send_smtp(mailer.relay, job.idempotency_key, message))
}

fn summary(survey: Survey) -> Text {
  claim if survey.stage is :closed(_, counted) {
    (name, code) = (survey.proposal.name, survey.proposal.currency.code)
    totals = counted.in_full().totals
    if every total in totals { total.wanted < total.minimum } {
      result == "{name} didn't reach any of its price breaks."
    } else {
      any won in totals {
        won.wanted >= won.minimum
          and every total in totals { total.price >= won.price or total.wanted < total.minimum }
          and result == "A run of {name} works at {won.price} {code} each."
      }
    }
  }

  board = survey.proposal
  :closed(_, results) = survey.stage else return "{board.name} has been called off."
  run = results.winner() else return "{board.name} didn't reach any of its price breaks."
  "A run of {board.name} works at {run.price} {board.currency.code} each."
}
