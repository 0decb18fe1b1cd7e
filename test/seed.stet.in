// For test/turnout.py, this saves a new store with one open interest check, SURVEY_ID. It's Dee's,
// and closes in CLOSES_IN seconds. ANSWERS members each want 1 at up to 300, and the first
// DISABLED of them are disabled. It would take hours for them all to join, since each needs a
// password hash and a mailed code. If AS_PLEDGES is 1, it has found a run, and all that is true of
// its group buy instead. Dee can sign in, and so can the last SIGNING_IN members.
//
// The script builds a copy of this in tmp/. If it were one of the project's programs, stet would
// ask to record its saved types, and the server would then take its store for another release's.
import server/members
import server/private_rows { Private }
import server/rules
import server/saved_state { Tx }
import server/store
import /share/pricing { PriceBreak }
import /share/proposal { Proposal }
import /share/tally { Answer }
import /src/results { Response, Results }
import /src/state { SavedAnswer, SavedPledge, Survey, store_options }

// These are three of the server's tables without its rules, so that a change can save many answers.
type Rows {
  surveys: store.Table<Text, Survey> = store.Table(),
  answers: store.Table<(Text, Text), Private<SavedAnswer>> = store.Table(),
  pledges: store.Table<(Text, Text), Private<SavedPledge>> = store.Table(),
}

Rows is store.Tables

Rows is saved_state.Stored {
  keeps_members = true

  fn rules(_before: Rows, _after: Rows, edit _tx: Tx) {}
}

const database = saved_state.Database<Rows>.new()
const batch_size = 1_000

const offered = Proposal {
  name: "Heron",
  pitch: "A quiet 65%.",
  breaks: [PriceBreak { minimum: 5, price: 300 }, PriceBreak { minimum: 8, price: 250 }],
}

fn number(name: Literal) -> Int { Env.get(name)?.to_int() else panic("a number is missing") }

fn add_answer(
  edit db: Rows,
  edit tx: Tx,
  id: Str,
  name: Str,
  password: members.PasswordHash,
  is_disabled: Bool,
  is_pledge: Bool,
) {
  email: Text = "{name}@example.com"
  member = members.add_account(edit tx, email, password, database)
  if is_disabled { members.disable(edit tx, member.id, members.allowed_by_app(), database) }
  answer = Answer { quantity: 1, limit: 300 }
  if is_pledge {
    saved = SavedPledge { pledge: answer, name, email }
    db.pledges.insert((id, member.id), Private(member.id, saved))
  } else {
    db.answers.insert((id, member.id), Private(member.id, SavedAnswer { answer }))
  }
}

fn found_run() -> Results {
  response = Response { member_id: "", answer: Answer { quantity: 5, limit: 300 } }
  Results(offered.breaks, [response], Set())
}

fn main() {
  id = Env.get("SURVEY_ID") else panic("the id is missing")
  (answer_count, disabled_count) = (number("ANSWERS"), number("DISABLED"))
  closes_in = 1s * number("CLOSES_IN")
  as_pledges = number("AS_PLEDGES") == 1
  first_with_password = answer_count - number("SIGNING_IN")
  with saved_state.Store = database.open(store_options) {
    password = members.hash_password("a-password", database)
    for first in 0..answer_count by batch_size {
      database.change(rules.no_caller(), (db, tx) => {
        for i in first..min(first + batch_size, answer_count) {
          theirs = if i >= first_with_password { password } else { members.no_password() }
          add_answer(edit db, edit tx, id, "member{i}", theirs, i < disabled_count, as_pledges)
        }
      })
    }

    database.change(rules.no_caller(), (db, tx) => {
      dee = members.add_account(edit tx, "dee@example.com", password, database)
      closes_at = tx.now + closes_in
      var survey = Survey { designer_id: dee.id, proposal: offered, stage: :open(closes_at) }
      if as_pledges {
        survey.stage = :closed(tx.now, found_run())
        survey.group_buy = :open(closes_at)
      }

      db.surveys.insert("{id}", survey)
    })

    database.close()
  }
}
