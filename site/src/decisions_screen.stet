// What came of everyone's answers.
import ../../src/answers { Question }
import ./decision_views { DecisionText, StatusBadge }
import ./layout { Shell }
import ./reading_views { CountedInBadge, ReadingChip, RewordedBadge }

view DecisionsScreen() at "/decisions" in Shell {
  live decided = await Server.answers.decided()

  <title>"Decisions"</title>
  <header>
    <hgroup>
      <h1>"Decisions"</h1>
      <p>"What the platform team will do, now that it has heard from you."</p>
    </hgroup>
  </header>
  if @decided.is_empty() { <p class="empty">"Nothing has been decided yet."</p> }
  <div class="stack decisions">
    for question in @decided key question.prompt.id {
      <article class="card stack decision">
        <div class="row">
          <h2>{question.prompt.wording.name}</h2>
          <StatusBadge prompt={question.prompt}/>
        </div>
        <Outcome question={question}/>
      </article>
    }
  </div>
}

// A feature's decision, beside what the user said about it.
pub view Outcome(question: Question) {
  if question.prompt.decision is some(decision) { <DecisionText decision={decision}/> }
  <p class="row muted own-answer">
    if question.reply is some(reply) {
      "Your answer: "
      <ReadingChip reading={reply.pair.reading()}/>
      if question.is_reworded { <RewordedBadge/> }
      if question.counted_in is some(name) { <CountedInBadge department={name}/> }
    } else {
      "You didn't answer this one."
    }
  </p>
}
