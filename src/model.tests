// Runs generated actions on the server and on a plain model of NOTES.md, and compares them after
// each one. The model reads and counts answers by itself, and mustn't use the app's code for that.
import calls { Seen }
import server/scenarios { TestClient, kill, start }
import ../share/readings { Pair }
import ../share/tally { Tally }
import ./account { joined, signed_in }
import ./answers { SavedReply, Withdrawal, answer }
import ./decisions
import ./departments { add_department, engineer_in }
import ./features { add_feature, prompt_of, rename_feature }
import ./main { play }
import ./people { set_disabled_by_name }
import ./results
import ./rounds { start_round }

// There are few of each, so that actions often meet. Departments are in alphabetical order. Di is
// in Web too, but never answers.
type Person = ann | bo | cy
type Topic = cache | queue
type Department = mobile | web

type Action =
  | say(Person, Topic, Pair)
  | withdraw(Person, Topic)
  | ask_to_withdraw_all(Person)
  | withdraw_all(Person)
  | move(Person, Department)
  | reword(Topic)
  | decide(Topic)
  | reopen(Topic)
  | start
  | disable_di(Bool)
  | crash

type Actions = List<Action> where it.size <= 24

// A wording is known by how many came before it.
data Said { author: Person, topic: Topic, pair: Pair, department: Department, wording: Int }

// Everything about one round. A closed one is a copy, which no action can reach.
data Sheet {
  placements: Map<Person, Department> = Map(),
  wordings: List<Int> = [0, 0],
  decided_in: Map<Topic, Int> = Map(),
  said: List<Said> = [],
  counts_di: Bool = true,
}

// A question about withdrawing everything, which someone has yet to confirm.
data Asked { round: Int, topics: List<Topic>, has_edited: Bool = false }

data Model {
  closed: List<Sheet> = [],
  now: Sheet = Sheet {},
  is_di_disabled: Bool = false,
  asked: Map<Person, Asked> = Map(),
}

fn Model.ask(self, person: Person) -> Asked {
  topics = Topic.all.filter(it => @now.find(person, it) is not none and not @now.decided_in.has(it))
  Asked { round: @round(), topics }
}

fn Model.note_edit(edit self, author: Person) {
  if edit @asked.get(author) is some(question) { question.has_edited = true }
}

fn Model.round(self) -> Int { @closed.size + 1 }

fn Model.sheet(self, round: Int) -> Sheet {
  if round == @round() { @now } else { @closed[round - 1] }
}

// Returns whether the action is accepted.
fn Model.apply(edit self, action: Action) -> Bool {
  round = @round()
  match action {
    :say(author, topic, pair) => {
      department = copy @now.placements.get(author) else return false
      if @now.decided_in.has(topic) { return false }
      @now.said.retain(it => (it.author, it.topic) != (author, topic))
      @now.said.push(Said { author, topic, pair, department, wording: @now.wordings[Int(topic)] })
      @note_edit(author)
    }
    :withdraw(author, topic) => {
      if @now.decided_in.has(topic) or @now.find(author, topic) is none { return false }
      @now.said.retain(it => (it.author, it.topic) != (author, topic))
      @note_edit(author)
    }
    :ask_to_withdraw_all(person) => @asked[person] = @ask(person)
    :withdraw_all(person) => {
      agreed = @asked.swap_remove(person) else @ask(person)
      if agreed != @ask(person) { return false }
      @now.said.retain(it => it.author != person or not agreed.topics.has(it.topic))
    }
    :move(person, department) => {
      @now.placements[person] = department
      for edit it in @now.said {
        if it.author == person and not @now.decided_in.has(it.topic) { it.department = department }
      }
    }
    :reword(topic) => {
      if @now.decided_in.has(topic) { return false }
      @now.wordings[Int(topic)] += 1
    }
    :decide(topic) => {
      if @now.decided_in.has(topic) { return false }
      @now.decided_in[topic] = round
    }
    :reopen(topic) => _ = @now.decided_in.swap_remove(topic)
    :start => {
      if @now.said.is_empty() { return false }
      @closed.push(@now)
      @now.said = []
      @now.counts_di = not @is_di_disabled
    }
    :disable_di(is_disabled) => {
      @is_di_disabled = is_disabled
      if not is_disabled { @now.counts_di = true }
    }
    :crash => {}
  }

  true
}

fn Sheet.find(self, author: Person, topic: Topic) -> Said? {
  @said.first_where(it => it.author == author and it.topic == topic)
}

fn Sheet.tally(self, topic: Topic, department: Department) -> Tally {
  count_by_hand(@said.filter(it => it.topic == topic and it.department == department))
}

// The counts, less what's set aside, with necessity and both first.
fn counts(tally: Tally) -> List<Int> {
  [tally.necessity, tally.both, tally.delight, tally.irrelevant, tally.unwanted]
}

// Which readings lead, and whether the department can't live without the feature.
fn verdict(tally: Tally) -> (List<Bool>, Bool) {
  all = counts(tally)
  (all.map(count => count == all.max()), all[2..].all(count => all[0] + all[1] > count))
}

fn Model.compared_with(self, round: Int, topic: Topic) -> Int? {
  for earlier in reverse 1..round {
    if Department.all.any(it => counts(@sheet(earlier).tally(topic, it)).sum() > 0) {
      return earlier
    }
  }

  none
}

data Line {
  topic: Int?,
  department: Text,
  since: Int,
  sides: (Tally, Tally),
  is_thin: Bool,
  is_reworded: Bool,
}

fn Model.changes(self, round: Int) -> List<Line> {
  var lines = List<Line>()
  for topic in Topic.all {
    since = @compared_with(round, topic) else continue
    (earlier, later) = (@sheet(since), @sheet(round))
    for department in Department.all {
      (before, after) = (earlier.tally(topic, department), later.tally(topic, department))
      fewest = min(counts(before).sum(), counts(after).sum())
      if fewest == 0 or verdict(before) == verdict(after) { continue }
      lines.push(Line {
        topic: Int(topic),
        department: department.name,
        since,
        sides: (before, after),
        is_thin: fewest < 3,
        is_reworded: earlier.wordings[Int(topic)] != later.wordings[Int(topic)],
      })
    }
  }

  lines
}

fn count_by_hand(said: [Said]) -> Tally {
  var tally = Tally {}
  for it in said {
    match (it.pair.with_it, it.pair.without_it) {
      (:pleased, :pleased) | (:unhappy, :unhappy) => tally.set_aside += 1
      (:pleased, :indifferent) => tally.delight += 1
      (:pleased, :unhappy) => tally.both += 1
      (:indifferent, :indifferent) => tally.irrelevant += 1
      (:indifferent, :unhappy) => tally.necessity += 1
      else => tally.unwanted += 1
    }
  }

  tally
}

// Each list is in the order of its type's cases.
data Office {
  lead: TestClient,
  people: List<TestClient>,
  topics: List<Text>,
  departments: List<Text>,
  asked: Map<Person, Withdrawal> = Map(),
}

// Makes the calls that an up-to-date page would, though it may confirm a question from earlier.
fn Office.perform(edit self, action: Action, step: Int) {
  match action {
    :say(author, topic, pair) =>
      answer(@people[Int(author)], @topics[Int(topic)], pair.with_it, pair.without_it)
    :withdraw(author, topic) => {
      (client, feature_id) = (@people[Int(author)], @topics[Int(topic)])
      shown = client.send(Server.answers.question(feature_id))
      reply = shown.reply else fail calls.invalid("There's no such button.")
      client.send(Server.answers.withdraw(Seen.of(SavedReply {
        round: shown.round.number,
        feature_id,
        reply,
      })))
    }
    :ask_to_withdraw_all(person) =>
      @asked[person] = @people[Int(person)].send(Server.answers.withdrawable())
    :withdraw_all(person) => {
      client = copy @people[Int(person)]
      agreed = @asked.swap_remove(person) else client.send(Server.answers.withdrawable())
      gone = client.send(Server.answers.withdraw_all(Seen.of(agreed)))
      expect gone == agreed.feature_ids.size
    }
    :move(person, department) =>
      @people[Int(person)].send(Server.departments.choose(@departments[Int(department)]))
    :reword(topic) => rename_feature(@lead, @topics[Int(topic)], "Wording {step}")
    :decide(topic) => {
      id = @topics[Int(topic)]
      round = @lead.send(Server.answers.question(id)).round.number
      standing = @lead.send(Server.results.of_feature(id, round)).standing
      @lead.send(Server.decisions.decide(Seen.of(standing), :provide, ""))
    }
    :reopen(topic) =>
      @lead.send(Server.decisions.reopen(Seen.of(prompt_of(@lead, @topics[Int(topic)]))))
    :start => start_round(@lead, "Step {step}")
    :disable_di(is_disabled) => set_disabled_by_name(@lead, "di", is_disabled)
    :crash => {
      kill()
      start([])
    }
  }
}

fn Office.compare_results(self, model: Model, round: Int) {
  (report, sheet) = (@lead.send(Server.results.report(round)), model.sheet(round))
  expect report.turnout.map(it => (it.answered, it.headcount)) == Department.all.map(department => {
    people = Person.all.filter(person => sheet.placements.get(person) == department)
    answered: Int = people.count(person => sheet.said.any(it => it.author == person))
    (answered, Int(people.size) + Int(department == :web and sheet.counts_di))
  })

  topics = Topic.all.filter(topic => (sheet.decided_in.get(topic) else round) == round)
  expect report.features.map(it => it.prompt.id) == topics.map(topic => @topics[Int(topic)])
  for position, topic in topics {
    (shown, said) = (report.features[position], sheet.said.filter(it => it.topic == topic))
    expect (shown.prompt.decision is not none) == sheet.decided_in.has(topic)
    expect shown.outdated == said.count(it => it.wording != sheet.wordings[Int(topic)])
    expect shown.overall == count_by_hand(said)
    expect shown.departments.map(it => it.tally) == Department.all.map(it => sheet.tally(topic, it))
  }

  expect model.changes(round) == report.changes.map(it => Line {
    topic: @topics.find(it.feature_id),
    department: it.department,
    since: it.before.round.number,
    sides: (it.before.tally, it.after.tally),
    is_thin: it.is_thin,
    is_reworded: it.is_reworded,
  })
}

fn Office.compare_own_answers(self, model: Model, person: Person, topic: Topic) {
  (client, id, wording) =
    (@people[Int(person)], @topics[Int(topic)], model.now.wordings[Int(topic)])
  round = model.now.decided_in.get(topic) else model.round()
  (question, said) =
    (client.send(Server.answers.question(id)), model.sheet(round).find(person, topic))
  expect question.round.number == round and question.reply?.pair == said?.pair
  expect question.is_reworded == (said is some(it) and it.wording != wording)

  is_elsewhere = said?.department != model.now.placements.get(person)
  expect question.counted_in == (if is_elsewhere { said?.department.name } else { none })

  last = model.closed.find_last_where(it => it.find(person, topic) is not none)
  quote = client.send(Server.answers.earlier(id))
  expect quote?.round.number == last.map(position => Int(position) + 1)
  if quote is some(shown) and model.sheet(shown.round.number).find(person, topic) is some(quoted) {
    expect shown.pair == quoted.pair and shown.is_reworded == (quoted.wording != wording)
  }
}

fn Office.compare_all(self, model: Model) {
  for round in 1..=model.round() { @compare_results(model, round) }
  listed = @lead.send(Server.features.managed())
  for topic in Topic.all {
    expect listed[Int(topic)].answer_count == model.now.said.count(it => it.topic == topic)
    for person in Person.all { @compare_own_answers(model, person, topic) }
  }

  for person in Person.all {
    expect @people[Int(person)].send(Server.answers.withdrawable()).feature_ids
      == model.ask(person).topics.map(topic => @topics[Int(topic)])
  }
}

fn compare(actions: [Action]) {
  lead = signed_in("lead")
  var office = Office {
    lead,
    people: Person.all.map(it => joined(it.name)),
    topics: Topic.all.map(it => add_feature(lead, it.name)),
    departments: Department.all.map(it => add_department(lead, it.name)),
  }

  _ = engineer_in(office.departments[Int(Department.web)], "di")
  var model = Model {}
  for step, action in actions {
    if model.apply(action) {
      office.perform(action, step)
    } else {
      expect office.perform(action, step) fails e and e.kind is :invalid
    }

    office.compare_all(model)
  }
}

// Ann and Bo start with a department and an answer, so that most actions have something to act on.
// Bo has been asked about withdrawing his. If Ann answers `again`, they begin in the second round.
test "the server agrees with a plain model" (
  actions: Actions,
  first: Pair,
  second: Pair,
  again: Pair?,
) with scenarios {
  set_time_limit(5m)
  opening: List<Action> = [
    :move(:ann, :web),
    :move(:bo, :mobile),
    :say(:ann, :cache, first),
    :say(:bo, :cache, second),
    :ask_to_withdraw_all(:bo),
  ]
  second_round: List<Action> = if again is some(pair) {
    [:start, :say(:ann, :cache, pair)]
  } else {
    []
  }

  play(() => compare(opening + second_round + actions))
}
