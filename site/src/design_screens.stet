// A designer's own interest checks, and the screens where they write one.
import drafts
import editing { Draft }
import icons { Icon }
import router
import ../../share/proposal { Proposal }
import ../../src/designs
import ./layout { Layout }
import ./proposal_fields { ProposalFields }
import ./survey_cards { SurveyCards }

view MyDesigns() at "/designs" in Layout {
  live listings = await Server.designs.mine()

  <title>"My designs"</title>
  <header>
    <hgroup><h1>"My designs"</h1><p>"Drafts stay private until you open them."</p></hgroup>
    <a class="button primary" href="/designs/new"><Icon name={icons.plus}/>"Propose a keyboard"</a>
  </header>
  if @listings.is_empty() {
    <p class="empty">
      "Have a design and a factory's quote? Propose it, and find out what price would get it made."
    </p>
  }
  <SurveyCards listings={@listings}/>
}

view NewDesign() at "/designs/new" in Layout {
  var draft = Draft<Proposal>.blank().preset((edit new) => {
    for _ in 0..3 { _ = new.breaks.add() }
  })

  <title>"Propose a keyboard"</title>
  <hgroup>
    <h1>"Propose a keyboard"</h1><p>"You'll get to look it over before anyone else sees it."</p>
  </hgroup>
  <form
    class="wide-form"
    edits={edit @draft}
    key={1}
    on.submit={
      id = await Server.designs.add(form)
      form.reset()
      router.push("/ic/{id}")
    }
  >
    <ProposalFields board={edit @draft}/>
    <drafts.Autosave name="proposal"/>
    <div class="row">
      <button class="primary">"Save draft"</button>
    </div>
  </form>
}

view DesignEditor(id: Text) at "/designs/{id}/edit" in Layout {
  live saved = await Server.designs.draft(id)
  var draft = Draft.of(@saved)

  <title>"Edit {@saved.name}"</title>
  <h1>"Edit {@saved.name}"</h1>
  <form
    class="wide-form"
    edits={edit @draft}
    key={id}
    on.submit={
      await Server.designs.update(id, form)
      router.push("/ic/{id}")
    }
  >
    <ProposalFields board={edit @draft}/>
    <drafts.Autosave name="proposal"/>
    <div class="row">
      <button class="primary">"Save draft"</button>
      <button
        type="button"
        class="ghost"
        on.click={
          form.reset()
          router.push("/ic/{id}")
        }
      >
        "Cancel"
      </button>
    </div>
  </form>
}
