// The two questions about a feature, which are saved together.
import calls
import drafts
import editing { Draft }
import icons { Icon }
import router
import widgets/dialog
import widgets/shortcuts { Command, KeyCaps }
import widgets/toasts
import ../../share/readings { Feeling, Pair }
import ../../src/answers { EarlierAnswer, Question, Reply, SavedReply }
import ./begun_answer { BegunAnswer, answering }
import ./reading_views { Face, ReadingChip, RewordedBadge }
import ./words { feeling_label, pair_in_words, reading_meaning }

type Shortcut = with_it(Feeling) | without_it(Feeling) | save

const commands: List<Command<Shortcut>> = [
  Command { id: :with_it(:pleased), label: "Pleased with it", keys: "1" },
  Command { id: :with_it(:indifferent), label: "Indifferent with it", keys: "2" },
  Command { id: :with_it(:unhappy), label: "Unhappy with it", keys: "3" },
  Command { id: :without_it(:pleased), label: "Pleased without it", keys: "4" },
  Command { id: :without_it(:indifferent), label: "Indifferent without it", keys: "5" },
  Command { id: :without_it(:unhappy), label: "Unhappy without it", keys: "6" },
  Command { id: :save, label: "Save and continue", keys: "mod+enter" },
]

pub view AnswerForm(question: Question, earlier: EarlierAnswer?, own_department: Str, next: Href) {
  live is_existing = question.prompt.wording.kind == :existing
  var draft = Draft<BegunAnswer?>.blank()
  live answer = answering(question, @draft, on.edit: @draft = value)
  var listener = shortcuts.Listener()

  <form
    on.keydown={match @listener.press(event, commands) {
      some(:with_it(feeling)) => click_feeling("with_it", feeling)
      some(:without_it(feeling)) => click_feeling("without_it", feeling)
      some(:save) => form.submit()
      none => {}
    }}
    edits={edit @draft}
    key={(question.round.number, question.prompt.id)}
    on.submit={
      @answer.complete_draft()
      await @answer.save(form)
      form.reset()
      toasts.show(
        "Saved your answer on {question.prompt.wording.name}.",
        kind: :success,
        duration: 3s,
      )
      router.push(next)
    }
  >
    // This takes the focus so that the keys work at once. If the form did, a phone would scroll.
    <h2 class="sr-only" tabindex="-1" autofocus>"Your answer on {question.prompt.wording.name}"</h2>
    <drafts.Autosave name="answer in round {question.round.number}"/>
    if @answer.saved_has_changed {
      <ChangeWarning saved={question.reply} on.click={form.reset()}/>
    }
    if question.is_reworded {
      <p class="alert warning">
        "This has been reworded since you answered. Save again if you still agree."
      </p>
    }
    if question.counted_in is some(name) {
      <p class="alert warning">"Counted in {name}. Save again to count it in {own_department}."</p>
    }
    if earlier is some(quoted) { <Quote earlier={quoted}/> }
    <Feelings
      name="with_it"
      half="with it"
      chosen={@answer.shown.reply.pair.with_it.value()}
      part={edit @draft.reply.pair.with_it}
      on.pick={@answer.pick_with_it(value)}
    >
      "How would you feel " <strong>"with it"</strong>
      if @is_existing { ", if it stayed?" } else { ", if it were built?" }
    </Feelings>
    <Feelings
      name="without_it"
      half="without it"
      chosen={@answer.shown.reply.pair.without_it.value()}
      part={edit @draft.reply.pair.without_it}
      on.pick={@answer.pick_without_it(value)}
    >
      "How would you feel " <strong>"without it"</strong>
      if @is_existing { ", if it were gone?" } else { ", if it never came?" }
    </Feelings>
    <Preview pair={@answer.shown.reply.pair.value()}/>
    <label>
      "Anything to add?"
      <textarea
        aria-label="Anything to add?"
        rows="2"
        value={@answer.shown.reply.comment.text()}
        form-part={edit @draft.reply.comment}
        on.input={@answer.type_comment(value)}
      ></textarea>
      <small>"Optional. Leads read it beside your department, without your name."</small>
    </label>
    <p class="keys wide-only">
      <KeyCaps keys="1"/>
      " to "
      <KeyCaps keys="3"/>
      " with it, "
      <KeyCaps keys="4"/>
      " to "
      <KeyCaps keys="6"/>
      " without it, "
      <KeyCaps keys="mod+enter"/>
      " to save"
    </p>
    <footer>
      if question.reply is some(reply) {
        <WithdrawButton
          saved={SavedReply { round: question.round.number, feature_id: question.prompt.id, reply }}
          on.done={
            @draft = Draft<BegunAnswer?>.blank()
            router.push("/")
          }
        />
      }
      <button
        type="button"
        on.click={
          form.reset()
          router.push(next)
        }
      >
        "Skip"
      </button>
      <button class="primary">"Save and continue" <Icon name={icons.arrow_right}/></button>
    </footer>
  </form>
}

// The button gives up the begun answer.
view ChangeWarning(saved: Reply?, ...button) {
  <div class="alert warning changed" role="alert">
    if saved is some(reply) {
      <p>
        "Your saved answer changed while you were editing, and is now {pair_in_words(reply.pair)}. Saving will replace it."
      </p>
      if not reply.comment.is_blank() { <p class="prose">"Its comment is “{reply.comment}”"</p> }
    } else {
      <p>"Your saved answer was withdrawn while you were editing. Saving will give a new one."</p>
    }
    <button type="button" class="small" ...>
      if saved is none { "Clear the form" } else { "Use the saved answer" }
    </button>
  </div>
}

view Quote(earlier: EarlierAnswer) {
  live pair = earlier.pair

  <div class="row quote">
    <p>"In {earlier.round.name} you said: {pair_in_words(@pair)}"</p>
    if earlier.is_reworded { <RewordedBadge/> }
    <button
      type="button"
      class="small end"
      on.click={
        click_feeling("with_it", @pair.with_it)
        click_feeling("without_it", @pair.without_it)
      }
    >
      "Same again"
    </button>
  </div>
}

// This clicks the feeling's button, so that a key or "Same again" begins an answer as a click does.
fn click_feeling(name: Str, feeling: Feeling) {
  Window.click_match("input[name={name}][value={feeling.name}]", 0)
}

// It shows `chosen`. `part` tells the form which part of its draft these buttons stand for.
view Feelings(
  name: HtmlName,
  half: Str,
  chosen: Feeling?,
  edit part: Draft<Feeling>,
  on.pick: Feeling,
  children: view(),
) {
  // The buttons are tied to a copy of `chosen`. With `checked={choice == chosen}`, they stop
  // following it after a click on the one that's already checked.
  var checked = Draft.of(chosen)
  task follow {
    restart on chosen

    @checked.set(chosen)
  }

  <fieldset class="feelings" name={name}>
    <legend>children()</legend>
    for choice in Feeling.all {
      <label>
        <input
          type="radio"
          name={name}
          value={choice}
          checked={edit @checked}
          form-part={edit @part}
          required
          on.change={on.pick(choice)}
        />
        <Face feeling={choice}/>
        <span>{feeling_label(choice)} <span class="sr-only">" {half}"</span></span>
      </label>
    }
  </fieldset>
}

// Shows how the pair will be read, so that a slip can be put right before it's saved.
view Preview(pair: Pair?) {
  <p class="preview" role="status">
    if pair is some(chosen) {
      <ReadingChip reading={chosen.reading()}/>
      <span>{reading_meaning(chosen.reading())}</span>
    } else {
      <span class="muted">"Answer both questions to see how the pair is read."</span>
    }
  </p>
}

view WithdrawButton(saved: SavedReply, on.done) {
  live shown_reply = calls.deciding_on(saved)

  <button
    type="button"
    class="ghost withdraw"
    on.click={
      detail = "Both halves and your comment will be deleted."
      if await dialog.confirm(
        "Withdraw your answer?",
        detail: detail,
        accept: "Withdraw it",
        is_destructive: true,
      ) {
        await Server.answers.withdraw(@shown_reply.seen)
        await on.done()
      }
    }
  >
    "Withdraw"
  </button>
}
