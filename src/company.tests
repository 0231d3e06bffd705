// A small company that has answered a survey, for scenes and screenshots.
import calls { Edit, Seen }
import server/scenarios { TestClient }
import ./account { signed_in }
import ./answers { Reply, reply_of }
import ./departments { add_department, engineer_in }
import ./features { Kind, Wording, prompt_of }

const staffing: List<(Text, List<Text>)> = [
  ("Data", ["Dana", "Dev", "Dmitri"]),
  ("Mobile", ["Mei", "Mo", "Marta"]),
  ("Security", ["Sam"]),
  ("Web", ["Wanda", "Wei", "Will", "Wren", "Wyn"]),
]

// `letters` has a word for each department above, with a letter for each of its people. That's the
// initial of their reading, or X for a contradiction, or - if they haven't answered.
table Topic | title: Str              | kind: Kind | letters: Str      | description: Str {
  cache     | "Remote build cache"    | :existing  | "NBB BBN N BBNDB" | "Reuses what a colleague or CI has already built."
  farm      | "Device farm"           | :existing  | "III NNB I IIDIX" | "Runs tests on real phones and tablets."
  previews  | "Preview environments"  | :proposed  | "DI- DDI U BBDBD" | "Gives each pull request a running copy of the app."
  queue     | "Merge queue"           | :existing  | "NNI UUN N NBIIN" | "Tests each change on top of those ahead of it."
  summaries | "AI commit summaries"   | :proposed  | "DDU DDX U DDDIU" | "Drafts a commit's message from its diff."
  digest    | "Weekly build digest"   | :existing  | "IIU III - IUUIX" | "Mails out the slowest builds each Monday."
  audit     | "Deploy audit trail"    | :existing  | "II- I-- N IIDI-" | "Records who shipped what, and who approved it."
  flaky     | "Flaky test quarantine" | :proposed  | "--- --- - -----" | "Stops unreliable tests from blocking a merge."
}

table reply_for(letter: u8) -> Reply? {
  'N'  => reply_of(:indifferent, :unhappy)
  'B'  => reply_of(:pleased, :unhappy)
  'D'  => reply_of(:pleased, :indifferent)
  'I'  => reply_of(:indifferent, :indifferent)
  'U'  => reply_of(:unhappy, :pleased)
  'X'  => reply_of(:pleased, :pleased)
  else => none
}

table comment_on(topic: Topic, name: Str) -> Str {
  :farm | "Mei"   => "We can't reproduce Android crashes without it."
  :farm | "Marta" => "It caught two bad releases last quarter."
  :farm | "Will"  => "Handy for the odd Safari bug."
  _     | _       => ""
}

// Engineers are found by their names, and the ids of features and departments by theirs.
pub data Company { lead: TestClient, engineers: Map<Text, TestClient>, ids: Map<Text, Text> }

pub fn Company.id(self, name: Str) -> Text { @ids.get(name) else panic("no such name") }

pub fn Company.engineer(self, name: Str) -> TestClient {
  @engineers.get(name) else panic("no such engineer")
}

pub fn surveyed_company() -> Company {
  var company = Company { lead: signed_in("lead"), engineers: Map(), ids: Map() }
  for (department, names) in staffing {
    id = add_department(company.lead, department)
    for name in names { company.engineers[name] = engineer_in(id, name) }
    company.ids[department] = id
  }

  for topic in Topic.all {
    wording = Wording { name: topic.title, description: topic.description, kind: topic.kind }
    company.ids[topic.title] = company.lead.send(Server.features.add(wording))
    collect_answers(company, topic)
  }

  company
}

fn collect_answers(company: Company, topic: Topic) {
  seen = Seen.of(prompt_of(company.lead, company.id(topic.title)))
  letters = topic.letters.replace(" ", "")
  for position, name in company.engineers.keys() {
    reply = reply_for(letters[position]) else continue
    change = Edit.of(none, some(Reply { ..reply, comment: comment_on(topic, name) }))
    _ = company.engineer(name).send(Server.answers.save(1, seen, change))
  }
}
