// Who may see and do what. Queries and mutations get their rows from these functions, and don't
// test the user themselves. A user of none is a visitor.
import calls
import server/backend { User }
import ./state { State, Survey }

pub fn is_designer(user: User?, saved: Survey) -> Bool {
  user is some(member) and member.id == saved.designer_id
}

fn may_see(user: User?, saved: Survey) -> Bool {
  saved.stage is not :draft or is_designer(user, saved)
}

// One that the user may not see is refused just as if it didn't exist.
pub fn survey(db: State, user: User?, id: Str) -> Survey {
  claim if succeeds and result.stage is :draft { user?.id == result.designer_id }

  if db.surveys.get(id) is some(saved) and may_see(user, saved) { return saved }
  fail calls.not_found("We can't find that interest check.")
}

pub fn own_survey(db: State, user: User, id: Str) -> Survey {
  saved = survey(db, user, id)
  if not is_designer(user, saved) { fail calls.forbidden("Only its designer can do that.") }
  saved
}

// Newest first, each with its id.
pub fn own_surveys(db: State, user: User) -> List<(Text, Survey)> {
  db.surveys.all_with_key(it => it.designer, user.id).reversed().to_list()
}
