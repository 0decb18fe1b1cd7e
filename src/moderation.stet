// Anyone can join and propose a keyboard, so staff need a way to take down spam.
import server/backend { Staff }
import ./access
import ./state { State, Survey }

export mutation set_hidden(staff: Staff, edit db: State, id: Text, is_hidden: Bool) {
  saved = access.survey_to_moderate(db, staff, id)
  db.surveys.put(id, Survey { ..saved, is_hidden })
}
