// The two questions about a feature, which are saved together.
import calls
import drafts
import editing { Draft }
import icons { Icon }
import router
import widgets/dialog
import widgets/shortcuts { Command, KeyCaps }
import widgets/toasts
import ../../share/readings { Feeling, Pair }
import ../../src/answers { EarlierAnswer, Question, Reply, SavedReply }
import ./reading_views { Face, ReadingChip, RewordedBadge }
import ./words { feeling_label, reading_meaning }

type Shortcut = with_it(Feeling) | without_it(Feeling) | save

const commands: List<Command<Shortcut>> = [
  Command { id: :with_it(:pleased), label: "Pleased with it", keys: "1" },
  Command { id: :with_it(:indifferent), label: "Indifferent with it", keys: "2" },
  Command { id: :with_it(:unhappy), label: "Unhappy with it", keys: "3" },
  Command { id: :without_it(:pleased), label: "Pleased without it", keys: "4" },
  Command { id: :without_it(:indifferent), label: "Indifferent without it", keys: "5" },
  Command { id: :without_it(:unhappy), label: "Unhappy without it", keys: "6" },
  Command { id: :save, label: "Save and continue", keys: "mod+enter" },
]

pub view AnswerForm(question: Question, earlier: EarlierAnswer?, own_department: Str, next: Href) {
  live is_existing = question.prompt.wording.kind == :existing
  live decision = calls.deciding_on(question.prompt)
  var draft = Draft.of(question.reply)
  var listener = shortcuts.Listener()

  <form
    on.keydown={match @listener.press(event, commands) {
      some(:with_it(feeling)) => click_feeling("with_it", feeling)
      some(:without_it(feeling)) => click_feeling("without_it", feeling)
      some(:save) => form.submit()
      none => {}
    }}
    edits={edit @draft}
    key={(question.round.number, question.prompt.id)}
    on.submit={
      await Server.answers.save(question.round.number, @decision.seen, form)
      toasts.show(
        "Saved your answer on {question.prompt.wording.name}.",
        kind: :success,
        duration: 3s,
      )
      router.push(next)
    }
  >
    // This takes the focus so that the keys work at once. If the form did, a phone would scroll.
    <h2 class="sr-only" tabindex="-1" autofocus>"Your answer on {question.prompt.wording.name}"</h2>
    <drafts.Autosave name="answer in round {question.round.number}"/>
    if question.is_reworded {
      <p class="alert warning">
        "This has been reworded since you answered. Save again if you still agree."
      </p>
    }
    if question.counted_in is some(name) {
      <p class="alert warning">"Counted in {name}. Save again to count it in {own_department}."</p>
    }
    if earlier is some(quoted) { <Quote earlier={quoted}/> }
    <Feelings name="with_it" half="with it" feeling={edit @draft.pair.with_it}>
      "How would you feel " <strong>"with it"</strong>
      if @is_existing { ", if it stayed?" } else { ", if it were built?" }
    </Feelings>
    <Feelings name="without_it" half="without it" feeling={edit @draft.pair.without_it}>
      "How would you feel " <strong>"without it"</strong>
      if @is_existing { ", if it were gone?" } else { ", if it never came?" }
    </Feelings>
    <Preview pair={@draft.pair.value()}/>
    <label>
      "Anything to add?"
      <textarea aria-label="Anything to add?" rows="2" value={edit @draft.comment}></textarea>
      <small>"Optional. Leads read it beside your department, without your name."</small>
    </label>
    <p class="keys wide-only">
      <KeyCaps keys="1"/>
      " to "
      <KeyCaps keys="3"/>
      " with it, "
      <KeyCaps keys="4"/>
      " to "
      <KeyCaps keys="6"/>
      " without it, "
      <KeyCaps keys="mod+enter"/>
      " to save"
    </p>
    <footer>
      if question.reply is some(reply) {
        <WithdrawButton
          saved={SavedReply { round: question.round.number, feature_id: question.prompt.id, reply }}
          on.done={@draft = Draft<Reply?>.blank(); router.push("/")}
        />
      }
      <button type="button" on.click={form.reset(); router.push(next)}>"Skip"</button>
      <button class="primary">"Save and continue" <Icon name={icons.arrow_right}/></button>
    </footer>
  </form>
}

view Quote(earlier: EarlierAnswer) {
  live pair = earlier.pair

  <div class="row quote">
    <p>
      "In {earlier.round.name} you said: {@pair.with_it.name} with it, {@pair.without_it.name} without it"
    </p>
    if earlier.is_reworded { <RewordedBadge/> }
    <button
      type="button"
      class="small end"
      on.click={
        click_feeling("with_it", @pair.with_it)
        click_feeling("without_it", @pair.without_it)
      }
    >
      "Same again"
    </button>
  </div>
}

// This clicks the feeling's button, and doesn't set the draft, since only what's entered in a field
// is put back after a reload.
fn click_feeling(name: Str, feeling: Feeling) {
  Window.click_match("input[name={name}][value={feeling.name}]", 0)
}

// These buttons have no aria-label. If each has its own, a choice that was changed isn't put back.
view Feelings(name: HtmlName, half: Str, edit feeling: Draft<Feeling>, children: view()) {
  <fieldset class="feelings" name={name}>
    <legend>children()</legend>
    for choice in Feeling.all {
      <label>
        <input type="radio" name={name} value={choice} checked={edit @feeling} required/>
        <Face feeling={choice}/>
        <span>{feeling_label(choice)} <span class="sr-only">" {half}"</span></span>
      </label>
    }
  </fieldset>
}

// Shows how the pair will be read, so that a slip can be put right before it's saved.
view Preview(pair: Pair?) {
  <p class="preview" role="status">
    if pair is some(chosen) {
      <ReadingChip reading={chosen.reading()}/>
      <span>{reading_meaning(chosen.reading())}</span>
    } else {
      <span class="muted">"Answer both questions to see how the pair is read."</span>
    }
  </p>
}

view WithdrawButton(saved: SavedReply, on.done) {
  live decision = calls.deciding_on(saved)

  <button
    type="button"
    class="ghost withdraw"
    on.click={
      detail = "Both halves and your comment will be deleted."
      if await dialog.confirm(
        "Withdraw your answer?",
        detail: detail,
        accept: "Withdraw it",
        is_destructive: true,
      ) {
        await Server.answers.withdraw(@decision.seen)
        await on.done()
      }
    }
  >
    "Withdraw"
  </button>
}
