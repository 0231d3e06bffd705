// One feature, to answer. Saving goes on to the next that has no answer.
import ../../src/answers { Question }
import ../../src/departments
import ./answer_form { AnswerForm }
import ./decision_views { Outcome, StatusBadge }
import ./department_picker { DepartmentPicker }
import ./layout { Shell }
import ./reading_views { reading_key }
import ./round_controls { NewRoundNotice }

view AnswerScreen(id: Text) at "/answer/{id}" in Shell {
  live question = await Server.answers.question(id)
  live earlier = await Server.answers.earlier(id)
  live questions = await Server.answers.questions()
  live department = await Server.departments.mine()
  live choices = await Server.departments.list()
  live wording = @question.prompt.wording

  <title>{@wording.name}</title>
  <div class="stack answering">
    <Steps questions={@questions} current_id={id}/>
    <hgroup>
      <StatusBadge prompt={@question.prompt}/>
      <h1>{@wording.name}</h1>
      <p class="prose">{@wording.description}</p>
    </hgroup>
    if @question.prompt.decision is not none {
      <div class="card stack decision">
        <h2>"This has been decided, so it's closed to answers"</h2>
        <Outcome question={@question}/>
        <a href="/">"See what's still open"</a>
      </div>
    } else if @department is some(department) {
      <NewRoundNotice key={id} round={@question.round}/>
      <AnswerForm
        key={@question.round.number}
        question={@question}
        earlier={@earlier}
        own_department={department.name}
        next={address_after(@questions, id)}
      />
    } else {
      <h2>"First, which department are you in?"</h2>
      <DepartmentPicker choices={@choices} current={none}/>
    }
  </div>
}

// The next feature that has no answer, going round to the start, or else the first screen.
fn address_after(questions: [Question], id: Str) -> Href {
  position = questions.find_where(question => question.prompt.id == id) else return "/"
  others = questions[position + 1..] + questions[..position]
  next = others.first_where(question => question.reply is none) else return "/"
  "/answer/{next.prompt.id}"
}

// A mark for each feature, in the color of the user's reading of it.
view Steps(questions: [Question], current_id: Str) {
  <nav class="steps" aria-label="Features">
    for question in questions key question.prompt.id {
      <a
        href="/answer/{question.prompt.id}"
        aria-label="Go to {question.prompt.wording.name}"
        title={question.prompt.wording.name}
        aria-current={if question.prompt.id == current_id { "step" }}
        data-reading={question.reply.map(reply => reading_key(reply.pair.reading()))}
      ></a>
    }
  </nav>
}
