// What came of everyone's answers.
import ../../src/account
import ../../src/answers
import ./decision_views { Outcome, ReopenButton, StatusBadge }
import ./layout { Shell }

view DecisionsScreen() at "/decisions" in Shell {
  live decided = await Server.answers.decided()
  live is_lead = await Server.account.is_lead()

  <title>"Decisions"</title>
  <header>
    <hgroup>
      <h1>"Decisions"</h1>
      <p>"What the platform team will do, now that it has heard from you."</p>
    </hgroup>
  </header>
  if @decided.is_empty() { <p class="empty">"Nothing has been decided yet."</p> }
  <div class="stack decisions">
    for question in @decided key question.prompt.id {
      <article class="card stack decision">
        <div class="row">
          <h2>{question.prompt.wording.name}</h2>
          <StatusBadge prompt={question.prompt}/>
        </div>
        <Outcome question={question}/>

        // It isn't in the current round's results, where the others are reopened.
        if @is_lead and question.round.is_closed { <ReopenButton prompt={question.prompt}/> }
      </article>
    }
  </div>
}
