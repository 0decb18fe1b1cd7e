// Where staff find the interest checks that they've hidden.
import ../../src/moderation
import ./layout { Layout }
import ./survey_cards { SurveyCards }

view HiddenScreen() at "/hidden" in Layout {
  live listings = await Server.moderation.hidden()

  <title>"Hidden interest checks"</title>
  <hgroup>
    <h1>"Hidden interest checks"</h1><p>"Open one to show it to the public again."</p>
  </hgroup>
  if @listings.is_empty() { <p class="empty">"Nothing is hidden."</p> }
  <SurveyCards listings={@listings}/>
}
