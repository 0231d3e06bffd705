// The two questions about one feature. Saving goes on to the next that has no answer.
import calls
import editing { Draft }
import icons { Icon }
import router
import widgets/dialog
import widgets/toasts
import ../../share/readings { Feeling, Pair }
import ../../src/answers { Question, SavedReply }
import ../../src/departments
import ./decision_views { StatusBadge }
import ./decisions_screen { Outcome }
import ./department_picker { DepartmentPicker }
import ./layout { Shell }
import ./reading_views { Face, ReadingChip }
import ./words { feeling_label, reading_meaning }

view AnswerScreen(id: Text) at "/answer/{id}" in Shell {
  live question = await Server.answers.question(id)
  live questions = await Server.answers.questions()
  live department = await Server.departments.mine()
  live choices = await Server.departments.list()
  live wording = @question.prompt.wording

  <title>{@wording.name}</title>
  <div class="stack answering">
    <Steps questions={@questions} current_id={id}/>
    <hgroup>
      <StatusBadge prompt={@question.prompt}/>
      <h1>{@wording.name}</h1>
      <p class="prose">{@wording.description}</p>
    </hgroup>
    if @question.prompt.decision is not none {
      <div class="card stack decision">
        <h2>"This has been decided, so it's closed to answers"</h2>
        <Outcome question={@question}/>
        <a href="/">"See what's still open"</a>
      </div>
    } else if @department is none {
      <h2>"First, which department are you in?"</h2>
      <DepartmentPicker choices={@choices} current={none}/>
    } else {
      <AnswerForm question={@question} next={address_after(@questions, id)}/>
    }
  </div>
}

// The next feature that has no answer, going round to the start, or else the first screen.
fn address_after(questions: [Question], id: Str) -> Href {
  position = questions.find_where(question => question.prompt.id == id) else return "/"
  others = questions[position + 1..] + questions[..position]
  next = others.first_where(question => question.reply is none) else return "/"
  "/answer/{next.prompt.id}"
}

// A mark for each feature, in the color of the user's reading of it.
view Steps(questions: [Question], current_id: Str) {
  <nav class="steps" aria-label="Features">
    for question in questions key question.prompt.id {
      <a
        href="/answer/{question.prompt.id}"
        aria-label="Go to {question.prompt.wording.name}"
        title={question.prompt.wording.name}
        aria-current={if question.prompt.id == current_id { "step" }}
        data-reading={question.reply.map(reply => reply.pair.reading()?.name else "set_aside")}
      ></a>
    }
  </nav>
}

view AnswerForm(question: Question, next: Href) {
  live is_existing = question.prompt.wording.kind == :existing
  live decision = calls.deciding_on(question.prompt)
  var draft = Draft.of(question.reply)

  <form
    edits={edit @draft}
    key={question.prompt.id}
    on.submit={
      await Server.answers.save(@decision.seen, form)
      toasts.show(
        "Saved your answer on {question.prompt.wording.name}.",
        kind: :success,
        duration: 3s,
      )
      router.push(next)
    }
  >
    if question.is_reworded {
      <p class="alert warning">
        "This has been reworded since you answered. Save again if you still agree."
      </p>
    }
    <Feelings name="with_it" half="with it" feeling={edit @draft.pair.with_it}>
      "How would you feel " <strong>"with it"</strong>
      if @is_existing { ", if it stayed?" } else { ", if it were built?" }
    </Feelings>
    <Feelings name="without_it" half="without it" feeling={edit @draft.pair.without_it}>
      "How would you feel " <strong>"without it"</strong>
      if @is_existing { ", if it were gone?" } else { ", if it never came?" }
    </Feelings>
    <Preview pair={@draft.pair.value()}/>
    <label>
      "Anything to add?"
      <textarea aria-label="Anything to add?" rows="2" value={edit @draft.comment}></textarea>
      <small>"Optional. Leads read it beside your department, without your name."</small>
    </label>
    <footer>
      if question.reply is some(reply) {
        <WithdrawButton
          saved={SavedReply { feature_id: question.prompt.id, reply }}
          on.done={router.push("/")}
        />
      }
      <button type="button" on.click={router.push(next)}>"Skip"</button>
      <button class="primary">"Save and continue" <Icon name={icons.arrow_right}/></button>
    </footer>
  </form>
}

view Feelings(name: HtmlName, half: Str, edit feeling: Draft<Feeling>, children: view()) {
  <fieldset class="feelings" name={name}>
    <legend>children()</legend>
    for choice in Feeling.all {
      <label>
        <input
          type="radio"
          name={name}
          aria-label="{feeling_label(choice)} {half}"
          value={choice}
          checked={edit @feeling}
          required
        />
        <Face feeling={choice}/>
        {feeling_label(choice)}
      </label>
    }
  </fieldset>
}

// Shows how the pair will be read, so that a slip can be put right before it's saved.
view Preview(pair: Pair?) {
  <p class="preview" role="status">
    if pair is some(chosen) {
      <ReadingChip reading={chosen.reading()}/>
      <span>{reading_meaning(chosen.reading())}</span>
    } else {
      <span class="muted">"Answer both questions to see how the pair is read."</span>
    }
  </p>
}

view WithdrawButton(saved: SavedReply, on.done) {
  live decision = calls.deciding_on(saved)

  <button
    type="button"
    class="ghost withdraw"
    on.click={
      detail = "Both halves and your comment will be deleted."
      if await dialog.confirm(
        "Withdraw your answer?",
        detail: detail,
        accept: "Withdraw it",
        is_destructive: true,
      ) {
        await Server.answers.withdraw(@decision.seen)
        await on.done()
      }
    }
  >
    "Withdraw"
  </button>
}
