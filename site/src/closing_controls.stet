// How a designer sets when an interest check or a group buy closes, and moves that or ends it
// early.
import widgets/dialog
import widgets/toasts
import ./wording { time_zone }

pub fn suggested_closing() -> Moment { (Clock.now() + 24h * 14).round_up(1h) }

pub view ClosingField(label: Str, suggested: Moment) {
  <div>
    <label>
      {label} <input name="closes_at" type="datetime-local" value={suggested} required/>
    </label>
    <small class="muted">"Time zone: {time_zone()}"</small>
  </div>
}

pub data Extension { closes_at: Moment }

// `noun` is what the time is called, such as "deadline".
pub view ClosingControls(
  closes_at: Moment,
  noun: Str,
  on.extend: Extension,
  on.close_early,
  on.call_off,
) {
  var is_extending = false

  <div class="row">
    <button on.click={@is_extending = true}>"Extend"</button>
    <button on.click={await on.close_early()}>"Close now"</button>
    <button class="ghost" on.click={await on.call_off()}>"Call it off"</button>
  </div>
  if @is_extending {
    <ExtendDialog
      closes_at={closes_at}
      noun={noun}
      on.extend={await on.extend(value)}
      on.close={@is_extending = false}
    />
  }
}

view ExtendDialog(closes_at: Moment, noun: Str, on.extend: Extension, on.close) {
  <dialog.Dialog aria-label="Give people more time" on.close={on.close()}>
    // allow(unchecked-edit): The server only moves the time later, so this can't undo a change.
    <form
      on.submit={
        await on.extend(form)
        toasts.show("The {noun} has been moved.", kind: :success)
        on.close()
      }
    >
      <h2>"Give people more time"</h2>
      <ClosingField label="New {noun}" suggested={closes_at + 24h * 7}/>
      <footer>
        <button type="button" on.click={on.close()}>"Cancel"</button>
        <button class="primary">"Extend it"</button>
      </footer>
    </form>
  </dialog.Dialog>
}
