// The pictures that a designer adds to a draft.
import calls
import error
import server/backend { After, Request, Tx, User }
import server/backend_uploads { SavedFile }
import server/http
import ./access
import ./designs
import ./png
import ./state { database, Render, State, Survey }

const max_renders = 6

pub type RenderUpload = calls.Upload<10_000_000>

export mutation add(_user: User, id: Text, picture: RenderUpload) -> After<NewRender, ()> {
  run in background

  bytes = png.without_metadata(picture.bytes) catch refusal { fail calls.invalid(advice(refusal)) }
  After(NewRender {
    survey_id: id,
    picture: calls.Upload { ..picture, client_file_name: "render.png", bytes },
  })
}

table advice(refusal: png.Refusal) -> Str {
  :not_png => "Choose a PNG file."
  :turned  => "This PNG is tagged as rotated or flipped. Save it the right way up, without the tag, and add it again."
}

data NewRender { survey_id: Text, picture: RenderUpload }

NewRender is backend_uploads.Change {
  fn save(self, user: User, edit db: State, edit tx: Tx, file: SavedFile) {
    var draft = designs.own_draft(db, user, @survey_id)
    if draft.renders.size >= max_renders {
      fail calls.invalid("There's room for {max_renders} renders, so remove one first.")
    }

    draft.renders.push(Render { id: tx.new_id(), file })
    db.surveys.put(@survey_id, draft)
  }
}

export mutation remove(user: User, edit db: State, id: Text, render_id: Text) {
  var draft = designs.own_draft(db, user, id)
  draft.renders.retain(render => render.id != render_id)
  db.surveys.put(id, draft)
}

// ## Sending them
// A route that lets visitors in isn't given a User, so drafts and hidden surveys have their own.

pub fn send_public(
  _: http.Anyone,
  edit out: http.Stream,
  request: Request,
  id: Str,
  render_id: Str,
) {
  found = database.read(request, db => file_in(try access.public_survey(db, id), render_id))
  backend_uploads.send_unchecked(request, database.upload_folder(), error.found(found), edit out)
}

pub fn send_restricted(
  caller: http.SignedIn<Text>,
  edit out: http.Stream,
  request: Request,
  id: Str,
  render_id: Str,
) {
  folder = database.upload_folder()
  backend_uploads.send(request, caller, database.state(), folder, edit out, (db, user) => {
    survey = access.survey(db, user, id)
    if access.is_public(survey) { fail calls.not_found() }
    file_in(survey, render_id) else fail calls.not_found()
  })
}

fn file_in(survey: Survey, render_id: Str) -> SavedFile? {
  survey.renders.first_where(render => render.id == render_id)?.file
}
