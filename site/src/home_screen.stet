// The first screen has what's left to answer, and what the user has said so far.
import icons { Icon }
import ../../src/account
import ../../src/answers { Question }
import ../../src/departments
import ./decision_views { StatusBadge }
import ./department_picker { DepartmentPicker }
import ./layout { Shell }
import ./reading_views { CountedInBadge, PairGrid, ReadingChip, RewordedBadge }
import ./words { capitalized, pair_in_words }

view HomeScreen() at "/" in Shell {
  live questions = await Server.answers.questions()
  live department = await Server.departments.mine()
  live choices = await Server.departments.list()
  live is_on_team = await Server.account.is_on_team()

  <title>"Your answers"</title>
  <header>
    <hgroup>
      <h1>"What would you miss?"</h1>
      <p>
        "Two quick questions about each feature tell the platform team what to keep and what to build."
      </p>
    </hgroup>
  </header>
  <div class="with-aside">
    <div class="stack">
      if @is_on_team and @choices.is_empty() {
        <FirstSteps/>
      } else if @department is none {
        <div class="card stack callout">
          <h2>"First, which department are you in?"</h2>
          <p>"Results are split by department, so that a small one isn't drowned out."</p>
          <DepartmentPicker choices={@choices} current={none}/>
        </div>
      } else if @questions.is_empty() {
        <p class="empty">"There's nothing to answer just now. New features will appear here."</p>
      } else {
        <Progress questions={@questions}/>
        <QuestionList title="To answer" questions={@questions.filter(it => it.reply is none)}/>
        <QuestionList title="Answered" questions={@questions.filter(it => it.reply is not none)}/>
      }
    </div>
    <aside class="stack">
      <h2>"How your answers are read"</h2>
      <PairGrid/>
      <p class="muted">
        "Platform leads see totals and comments by department, and never names. They may still be able to tell what you said, if your department is small, or if they know when you answered, moved or withdrew."
      </p>
      if @department is some(department) {
        <p class="muted">
          "You're answering for {department.name}. " <a href="/account">"Change that"</a>
        </p>
      }
    </aside>
  </div>
}

view FirstSteps() {
  <div class="card stack callout">
    <h2>"Three steps start the survey"</h2>
    <ol>
      <li><a href="/departments">"Add your company's departments."</a></li>
      <li><a href="/features">"List the features that you might keep or add."</a></li>
      <li>"Send engineers this site's address, or " <a href="/people">"invite them"</a> "."</li>
    </ol>
  </div>
}

view Progress(questions: [Question]) {
  live answered = questions.count(question => question.reply is not none)

  <div class="card callout progress">
    <div class="stack">
      <h2>"You've answered {@answered} of {questions.size}"</h2>
      <progress value={@answered} max={questions.size} aria-label="Features answered"></progress>
    </div>
    if questions.first_where(question => question.reply is none) is some(next) {
      <a class="button primary" href="/answer/{next.prompt.id}">
        if @answered == 0 { "Start" } else { "Continue" }
        <Icon name={icons.arrow_right}/>
      </a>
    } else {
      <p class="status success">"That's all of them. Thank you!"</p>
    }
  </div>
}

view QuestionList(title: Str, questions: [Question]) {
  if questions.is_empty() { return }
  <h2 class="list-title">{title}</h2>
  <ul class="list questions" aria-label={title}>
    for question in questions key question.prompt.id { <QuestionRow question={question}/> }
  </ul>
}

view QuestionRow(question: Question) {
  live wording = question.prompt.wording

  <li>
    <div>
      <a href="/answer/{question.prompt.id}">{@wording.name}</a>
      if question.reply is some(reply) {
        <small>{capitalized(pair_in_words(reply.pair))}</small>
      } else {
        <small>{@wording.description}</small>
      }
    </div>
    if question.is_reworded { <RewordedBadge/> }
    if question.counted_in is some(name) { <CountedInBadge department={name}/> }
    if question.reply is some(reply) {
      <ReadingChip reading={reply.pair.reading()}/>
    } else {
      <StatusBadge prompt={question.prompt}/>
    }
  </li>
}
