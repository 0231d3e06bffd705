// Runs generated actions on the server and on a plain model of NOTES.md, and compares them after
// each one. The model reads and counts answers by itself, and mustn't use the app's code for that.
import calls { Seen }
import server/scenarios { TestClient, kill, start }
import ../share/readings { Pair }
import ../share/tally { Tally }
import ./account { joined, signed_in }
import ./answers { SavedReply, answer, saved_reply }
import ./decisions { deciding }
import ./departments { add_department }
import ./features { add_feature, prompt_of, rename_feature }
import ./main { play }
import ./results

// There are few of each, so that actions often meet. Departments are in alphabetical order.
type Person = ann | bo | cy
type Topic = cache | queue
type Department = mobile | web

type Action =
  | say(Person, Topic, Pair)
  | withdraw(Person, Topic)
  | move(Person, Department)
  | reword(Topic)
  | decide(Topic)
  | reopen(Topic)
  | crash

type Actions = List<Action> where it.size <= 24

data Said { author: Person, topic: Topic, pair: Pair, department: Department, is_outdated: Bool }

data Model {
  placements: Map<Person, Department> = Map(),
  decided: Set<Topic> = Set(),
  said: List<Said> = [],
}

// Returns whether the action is accepted.
fn Model.apply(edit self, action: Action) -> Bool {
  match action {
    :say(author, topic, pair) => {
      department = copy @placements.get(author) else return false
      if @decided.has(topic) { return false }
      @said.retain(it => (it.author, it.topic) != (author, topic))
      @said.push(Said { author, topic, pair, department, is_outdated: false })
    }
    :withdraw(author, topic) => {
      if @decided.has(topic) or @find(author, topic) is none { return false }
      @said.retain(it => (it.author, it.topic) != (author, topic))
    }
    :move(person, department) => {
      @placements[person] = department
      for edit it in @said {
        if it.author == person and not @decided.has(it.topic) { it.department = department }
      }
    }
    :reword(topic) => {
      if @decided.has(topic) { return false }
      for edit it in @said {
        if it.topic == topic { it.is_outdated = true }
      }
    }
    :decide(topic) => {
      if @decided.has(topic) { return false }
      @decided.add(topic)
    }
    :reopen(topic) => _ = @decided.swap_remove(topic)
    :crash => {}
  }

  true
}

fn Model.find(self, author: Person, topic: Topic) -> Said? {
  @said.first_where(it => it.author == author and it.topic == topic)
}

fn count_by_hand(said: [Said]) -> Tally {
  var tally = Tally {}
  for it in said {
    match (it.pair.with_it, it.pair.without_it) {
      (:pleased, :pleased) | (:unhappy, :unhappy) => tally.set_aside += 1
      (:pleased, :indifferent) => tally.delight += 1
      (:pleased, :unhappy) => tally.both += 1
      (:indifferent, :indifferent) => tally.irrelevant += 1
      (:indifferent, :unhappy) => tally.necessity += 1
      else => tally.unwanted += 1
    }
  }

  tally
}

// Each list is in the order of its type's cases.
data Office {
  lead: TestClient,
  people: List<TestClient>,
  topics: List<Text>,
  departments: List<Text>,
}

// Makes the calls that an up-to-date page would.
fn Office.perform(self, action: Action, step: Int) {
  match action {
    :say(author, topic, pair) =>
      answer(@people[Int(author)], @topics[Int(topic)], pair.with_it, pair.without_it)
    :withdraw(author, topic) => {
      (client, feature_id) = (@people[Int(author)], @topics[Int(topic)])
      reply = saved_reply(client, feature_id) else fail calls.invalid("There's no such button.")
      client.send(Server.answers.withdraw(Seen.of(SavedReply { round: 1, feature_id, reply })))
    }
    :move(person, department) =>
      @people[Int(person)].send(Server.departments.choose(@departments[Int(department)]))
    :reword(topic) => rename_feature(@lead, @topics[Int(topic)], "Wording {step}")
    :decide(topic) => @lead.send(deciding(@lead, @topics[Int(topic)], :provide))
    :reopen(topic) =>
      @lead.send(Server.decisions.reopen(Seen.of(prompt_of(@lead, @topics[Int(topic)]))))
    :crash => {
      kill()
      start([])
    }
  }
}

fn Office.compare_results(self, model: Model) {
  report = @lead.send(Server.results.report())
  expect report.turnout.map(it => (it.answered, it.headcount)) == Department.all.map(department => {
    people = Person.all.filter(person => model.placements.get(person) == department)
    (Int(people.count(person => model.said.any(it => it.author == person))), Int(people.size))
  })

  listed = @lead.send(Server.features.managed())
  for topic in Topic.all {
    (shown, said) = (report.features[Int(topic)], model.said.filter(it => it.topic == topic))
    expect listed[Int(topic)].answer_count == said.size
    expect (shown.prompt.decision is not none) == model.decided.has(topic)
    expect shown.outdated == said.count(it => it.is_outdated)
    expect shown.overall == count_by_hand(said)
    expect shown.departments.map(it => it.tally) == Department.all.map(
      department => count_by_hand(said.filter(it => it.department == department))
    )
  }
}

fn Office.compare_own_answers(self, model: Model) {
  for person in Person.all {
    for topic in Topic.all {
      question = @people[Int(person)].send(Server.answers.question(@topics[Int(topic)]))
      expect question.reply?.pair == model.find(person, topic)?.pair
      expect question.is_reworded == (model.find(person, topic)?.is_outdated else false)

      counted = model.find(person, topic)?.department
      is_elsewhere = counted != model.placements.get(person)
      expect question.counted_in == (if is_elsewhere { counted?.name } else { none })
    }
  }
}

fn compare(actions: [Action]) {
  lead = signed_in("lead")
  office = Office {
    lead,
    people: Person.all.map(it => joined(it.name)),
    topics: Topic.all.map(it => add_feature(lead, it.name)),
    departments: Department.all.map(it => add_department(lead, it.name)),
  }

  var model = Model {}
  for step, action in actions {
    if model.apply(action) {
      office.perform(action, step)
    } else {
      expect office.perform(action, step) fails e and e.kind is :invalid
    }

    office.compare_results(model)
    office.compare_own_answers(model)
  }
}

// Ann and Bo start with a department and an answer, so that most actions have something to act on.
test "the server agrees with a plain model" (actions: Actions, first: Pair, second: Pair)
    with scenarios {
  set_time_limit(5m)
  opening: List<Action> = [
    :move(:ann, :web),
    :move(:bo, :mobile),
    :say(:ann, :cache, first),
    :say(:bo, :cache, second),
  ]
  play(() => compare(opening + actions))
}
