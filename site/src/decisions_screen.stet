// What came of everyone's answers.
import ../../src/account
import ../../src/answers { Question }
import ./decision_views { DecisionText, ReopenButton, StatusBadge }
import ./layout { Shell }
import ./reading_views { CountedInBadge, ReadingChip, RewordedBadge }

view DecisionsScreen() at "/decisions" in Shell {
  live decided = await Server.answers.decided()
  live is_lead = await Server.account.is_lead()

  <title>"Decisions"</title>
  <header>
    <hgroup>
      <h1>"Decisions"</h1>
      <p>"What the platform team will do, now that it has heard from you."</p>
    </hgroup>
  </header>
  if @decided.is_empty() { <p class="empty">"Nothing has been decided yet."</p> }
  <div class="stack decisions">
    for question in @decided key question.prompt.id {
      <article class="card stack decision">
        <div class="row">
          <h2>{question.prompt.wording.name}</h2>
          <StatusBadge prompt={question.prompt}/>
        </div>
        <Outcome question={question}/>

        // It isn't in the current round's results, where the others are reopened.
        if @is_lead and question.round.is_closed { <ReopenButton prompt={question.prompt}/> }
      </article>
    }
  </div>
}

// A feature's decision, beside what the user said about it.
pub view Outcome(question: Question) {
  live in_round = if question.round.is_closed { " in {question.round.name}" } else { "" }

  if question.prompt.decision is some(decision) { <DecisionText decision={decision}/> }
  <p class="row muted own-answer">
    if question.reply is some(reply) {
      "Your answer{@in_round}: "
      <ReadingChip reading={reply.pair.reading()}/>
      if question.is_reworded { <RewordedBadge/> }
      if question.counted_in is some(name) { <CountedInBadge department={name}/> }
    } else {
      "You didn't answer this one{@in_round}."
    }
  </p>
}
