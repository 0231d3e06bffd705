// How a decision is shown, and the form in which a lead makes one.
import calls
import drafts
import editing { Draft }
import locale
import widgets/dialog
import ../../share/breakdown
import ../../src/answers { Question }
import ../../src/decisions { Choice, Remark }
import ../../src/features { Decision, Prompt }
import ../../src/results { FeatureResult }
import ./reading_views { CountedInBadge, ReadingChip, RewordedBadge }
import ./words { choice_label, listed, status_label }

pub view StatusBadge(prompt: Prompt) {
  live choice = prompt.decision?.choice

  <span class="badge" class.success={@choice == :provide} class.warning={@choice == :forgo}>
    {status_label(prompt)}
  </span>
}

pub view DecisionText(decision: Decision) {
  if not decision.note.is_blank() { <p class="prose">{decision.note}</p> }
  if locale.local_date(decision.decided_at) is some(day) {
    <small class="muted">"Decided on {locale.date(day)}"</small>
  }
}

// A feature's decision, beside what the user said about it.
pub view Outcome(question: Question) {
  live in_round = if question.round.is_closed { " in {question.round.name}" } else { "" }

  if question.prompt.decision is some(decision) { <DecisionText decision={decision}/> }
  <p class="row muted own-answer">
    if question.reply is some(reply) {
      "Your answer{@in_round}: "
      <ReadingChip reading={reply.pair.reading()}/>
      if question.is_reworded { <RewordedBadge/> }
      if question.counted_in is some(name) { <CountedInBadge department={name}/> }
    } else {
      "You didn't answer this one{@in_round}."
    }
  </p>
}

pub view DecisionPanel(feature: FeatureResult) {
  if feature.round.is_closed {
    <PastDecision feature={feature}/>
  } else if feature.prompt.decision is some(made) {
    <div class="stack decision">
      <StatusBadge prompt={feature.prompt}/>
      <DecisionText decision={made}/>
      <ReopenButton prompt={feature.prompt}/>
    </div>
  } else {
    <DecisionForm feature={feature}/>
  }
}

pub view ReopenButton(prompt: Prompt) {
  live shown_prompt = calls.deciding_on(prompt)

  <button
    on.click={
      detail =
        "The decision and its note will be removed, and engineers can answer in the current round."
      if await dialog.confirm(
        "Reopen {prompt.wording.name}?",
        detail: detail,
        accept: "Reopen it",
      ) {
        await Server.decisions.reopen(@shown_prompt.seen)
      }
    }
  >
    "Reopen"
  </button>
}

view PastDecision(feature: FeatureResult) {
  <div class="stack decision">
    if feature.prompt.decision is some(made) {
      <StatusBadge prompt={feature.prompt}/>
      <DecisionText decision={made}/>
      <small class="muted">
        "If this still stands, you can reopen the feature from "
        <a href="/decisions">"the list of decisions"</a> "."
      </small>
    } else {
      <p>"Nothing was decided about this in {feature.round.name}."</p>
    }
  </div>
}

data Verdict { choice: Choice, note: Remark = "" }

view DecisionForm(feature: FeatureResult) {
  live shown_standing = calls.deciding_on(feature.standing)
  live dependents = breakdown.dependents(feature.departments).map(it => it.name)
  var draft = Draft<Verdict>.blank()

  fn publish(verdict: Verdict) {
    await Server.decisions.decide(@shown_standing.seen, verdict.choice, verdict.note)
  }

  <form
    class="decision-form"
    edits={edit @draft}
    key={(feature.round.number, feature.prompt.id)}
    on.submit={
      await publish(form)
      form.reset()
    }
  >
    <drafts.Autosave name="decision in round {feature.round.number}"/>
    <fieldset name="choice">
      <legend>"What will the team do?"</legend>
      for choice in Choice.all {
        <label>
          <input type="radio" name="choice" value={choice} checked={edit @draft.choice} required/>
          {choice_label(feature.prompt.wording.kind, choice)}
        </label>
      }
    </fieldset>
    if @draft.choice.value() == :forgo and not @dependents.is_empty() {
      <p class="alert warning">
        "{listed(@dependents)} can't live without this. Tell them what to use instead."
      </p>
    }
    <label>
      "Why"
      <textarea aria-label="Why" rows="2" value={edit @draft.note}></textarea>
      <small>"Everyone will see this, and the feature will close to answers."</small>
    </label>
    <div><button class="primary">"Publish the decision"</button></div>
  </form>
}
