// One company's year, from the data that the release before rounds saved, through four rounds.
// Each step follows on from the last.
import calls { Seen }
import tasks
import test_tabs { css }
import server/members
import server/private_rows { Private }
import server/rules
import server/saved_state
import server/scenarios { TestClient, anonymous, kill, start }
import server/store
import ../share/readings { Pair }
import ../share/tally { Tally }
import ./account { signed_in }
import ./answers { answer, reply_of, saved_reply, saving }
import ./departments { Department, rename_department }
import ./features { prompt_of, rename_feature }
import ./main { scene_settings }
import ./people { invited, set_disabled_by_name }
import ./results { tallies }
import ./rounds { current_round, round_1_has_closed, start_round }
import ./rows { Answer, Choice, Reply, Wording }
import ./state
import ./decisions
import ./tables { changes_on, sheet_on, turnout_on }

// ## What the older release saved

data OlderDecision { choice: Choice, note: Text, decided_at: Moment }
data OlderFeature { wording: Wording, revision: Int = 1, decision: OlderDecision? = none }

type OlderState {
  names: store.Table<Text, Text> = store.Table(),
  features: store.Table<Text, OlderFeature> = store.Table(),
  departments: store.Table<Text, Text> = store.Table(),
  placements: store.Table<Text, Text> = store.Table(),
  answers: store.Table<(Text, Text), Answer> = store.Table(),
}

OlderState is store.Tables

OlderState is saved_state.Stored {
  keeps_members = true
  keeps_jobs = true

  fn rules(_before: OlderState, _after: OlderState, edit _tx: saved_state.Tx) {}
}

const delight = Pair { with_it: :pleased, without_it: :indifferent }
const irrelevant = Pair { with_it: :indifferent, without_it: :indifferent }
const necessity = Pair { with_it: :indifferent, without_it: :unhappy }

// Each feature's id is its name, since these sort in the order that they were listed.
fn older_replies(name: Str) -> List<(Text, Reply)> {
  match name {
    "ann" => [
      ("Cache", Reply { pair: delight }),
      ("Farm", Reply { pair: irrelevant }),
      ("Queue", Reply { pair: necessity }),
    ]
    "bo" | "cy" => [("Cache", Reply { pair: delight })]
    "di" => [
      ("Cache", Reply { pair: irrelevant }),
      ("Farm", Reply { pair: necessity, comment: "Vital" }),
    ]
    else => []
  }
}

fn save_older_data() {
  older = saved_state.Database<OlderState>.new()
  with saved_state.Store = older.open(state.store_options) {
    password = members.hash_password("a-password", older)
    older.change(rules.no_caller(), (db, tx) => {
      kept = OlderDecision { choice: :provide, note: "", decided_at: Moment.epoch() }
      for name in ["Cache", "Farm", "Queue"] {
        db.features.put(name, OlderFeature {
          wording: Wording { name, kind: :existing },
          decision: if name == "Queue" { some(kept) } else { none },
        })
      }

      for (name, department_id) in [
        ("ann", "Web"), ("bo", "Web"), ("cy", "Web"), ("di", "Data"), ("ed", "Data"),
      ] {
        email: Text = "{name}@example.com"
        id = copy members.add_account(edit tx, email, password, older).id
        members.confirm_address(edit tx, id, email, members.allowed_by_app(), older)
        db.names.put(id, name)
        db.departments.put(department_id, department_id)
        db.placements.put(id, department_id)
        for (feature_id, reply) in older_replies(name) {
          db.answers.put((feature_id, id), Answer {
            department_id,
            revision: 1,
            reply: Private(id, reply),
          })
        }
      }
    })
  }
}

// A restart passes an argument, since the data is there by then.
fn main_after_older_release() -> u8 {
  if Env.args().is_empty() {
    save_older_data() catch e { panic("it wasn't saved: {e}") }
  }

  main.main()
}

// ## The year's steps

data People { lead: TestClient, ann: TestClient, bo: TestClient, cy: TestClient, di: TestClient }

fn say(engineer: TestClient, feature_id: Str, pair: Pair) {
  answer(engineer, feature_id, pair.with_it, pair.without_it)
}

fn check_round_1(lead: TestClient) {
  tab = lead.open_tab("/results?round=1")
  expect sheet_on(tab) == [
    "Cache,Might keep,Data,Irrelevant,no,0,0,0,1,0,0,thin,Round 1",
    "Cache,Might keep,Web,Delight,no,0,0,3,0,0,0,,Round 1",
    "Farm,Might keep,Data,Necessity,yes,1,0,0,0,0,0,thin,Round 1",
    "Farm,Might keep,Web,Irrelevant,no,0,0,0,1,0,0,thin,Round 1",
    "Queue,Keeping,Data,,unknown,0,0,0,0,0,0,,Round 1",
    "Queue,Keeping,Web,Necessity,yes,1,0,0,0,0,0,thin,Round 1",
  ]

  expect turnout_on(tab) == ["Data: 1 of 2", "Web: 3 of 3"] and not tab.is_visible("What changed")
  tab.click(css(".matrix a", text: "Farm"))
  expect tab.texts(css("[aria-label=Comments] :is(p, small)")) == ["Vital", "Data"]
  tab.close()
}

fn start_autumn(people: People) {
  People { lead, ann, .. } = people
  for other in [copy ann, invited("pat", :team).0] {
    expect start_round(other, "Autumn") fails e and e.kind is :forbidden
  }

  expect start_round(lead, "round  1") fails e and e.message == "Another round has that name."
  set_disabled_by_name(lead, "ed", true)
  start_round(lead, "Autumn")

  expect lead.send(Server.results.report()).features.map(it => (it.prompt.wording.name, it.overall))
    == [("Cache", Tally {}), ("Farm", Tally {})]
  expect lead.send(Server.results.comments("Farm")) == []
  expect turnout_on(lead.open_tab("/results")) == ["Data: 0 of 1", "Web: 0 of 3"]
  expect start_round(lead, "Winter") fails e and e.message.starts_with("Nobody has answered")

  tab = ann.open_tab("/")
  expect tab.is_visible("You've answered 0 of 2")
  tab.click("Decisions")
  expect tab.texts(css("article :is(h2, .own-answer)"))
    == ["Queue", "Your answer in Round 1: Necessity"]
}

fn answer_the_same_again(people: People) {
  People { lead, ann, .. } = people
  tab = ann.open_tab("/answer/Cache")
  expect tab.count(css("input:checked")) == 0
  expect tab.is_visible("In Round 1 you said: pleased with it, indifferent without it")
  tab.click("Same again")
  expect tallies(lead, "Cache") == [Tally {}, Tally {}]
  tab.click("Save and continue")
  expect tallies(lead, "Cache") == [Tally {}, Tally { delight: 1 }]

  tab.click("Go to Cache")
  tab.click("Withdraw")
  tab.click("Withdraw it")
  expect tallies(lead, "Cache") == [Tally {}, Tally {}]
}

const farm_line = "Farm / Thin | Data | Necessity / Couldn't live without it in Round 1 | Irrelevant / Now can live without it"

fn change_minds(people: People) {
  for person in [copy people.ann, copy people.bo] { say(person, "Cache", necessity) }
  say(people.cy, "Cache", delight)
  for id in ["Cache", "Farm"] { say(people.di, id, irrelevant) }
  expect changes_on(people.lead.open_tab("/results")) == [
    "Cache | Web | Delight / Could live without it in Round 1 | Necessity / Now can't live without it",
    farm_line,
  ]
}

fn check_autumn(lead: TestClient) {
  tab = lead.open_tab("/results?round=2")
  expect turnout_on(tab) == ["Data: 2 of 3", "Frontend: 2 of 2"]
  expect changes_on(tab) == [
    "Build cache / Thin / Reworded | Data | Irrelevant / Could live without it in Round 1 | Necessity / Irrelevant / Still can live without it",
    "Build cache / Thin / Reworded | Frontend | Delight / Could live without it in Round 1 | Necessity / Delight / Still can live without it",
    farm_line,
  ]

  tab.close()
}

fn rename_and_move(people: People) {
  People { lead, ann, .. } = people
  rename_department(lead, "Web", "Frontend")
  rename_feature(lead, "Cache", "Build cache")
  set_disabled_by_name(lead, "ed", false)
  ann.send(Server.departments.choose("Data"))
  check_autumn(lead)
  expect ann.open_tab("/decisions").texts(css(".own-answer > span"))
    == ["Necessity", "Counted in Web"]
}

fn reopen_and_delete(lead: TestClient) {
  lead.send(Server.decisions.reopen(Seen.of(prompt_of(lead, "Queue"))))
  expect tallies(lead, "Queue") == [Tally {}, Tally {}]
  check_round_1(lead)

  lead.send(Server.features.delete(Seen.of(prompt_of(lead, "Queue"))))
  expect lead.send(Server.features.delete(Seen.of(prompt_of(lead, "Farm")))) fails e
    and e.message.starts_with("Someone has answered")
}

fn go_on_to_spring(people: People) {
  People { lead, ann, bo, cy, di } = people
  autumn = sheet_on(lead.open_tab("/results"))
  (leads, names) = ([copy lead, invited("lee", :lead).0], ["Winter", "Frost"])
  started =
    tasks.map_index(2, i => leads[i].post_call(Server.rounds.start(2, names[i])).status() == 200)
  expect started[0] != started[1] and current_round(lead).name == names[Int(started[1])]

  for person in [bo, cy] { person.send(Server.departments.choose("Data")) }
  lead.send(Server.departments.delete(Seen.of(Department { id: "Web", name: "Frontend" })))
  say(signed_in("ed"), "Cache", delight)
  start_round(lead, "Spring")
  say(di, "Farm", necessity)
  expect changes_on(lead.open_tab("/results")) == [
    "Farm / Thin | Data | Irrelevant / Could live without it in Autumn | Necessity / Now can't live without it",
  ]

  expect ann.open_tab("/answer/Farm")
    .is_visible("In Round 1 you said: indifferent with it, indifferent without it")

  kill()
  start(["restart"])
  check_autumn(lead)
  expect sheet_on(lead.open_tab("/results?round=2")) == autumn
}

fn check_only_leads_see_results(people: People) {
  for other in [copy people.ann, signed_in("pat"), anonymous()] {
    for round in 1..=4 {
      expect other.send(Server.results.report(round)) fails e and e.kind is :forbidden | :signed_out
      expect other.send(Server.results.of_feature("Farm", round)) fails e
        and e.kind is :forbidden | :signed_out
      expect other.send(Server.results.earlier("Farm", round)) fails e
        and e.kind is :forbidden | :signed_out
      expect other.send(Server.results.comments("Farm", round)) fails e
        and e.kind is :forbidden | :signed_out
    }
  }
}

test "older data opens as Round 1, which stays as it was through three more"
    with scenarios, test_tabs {
  set_time_limit(5m)
  scenarios.run(main_after_older_release, settings: scene_settings(), () => {
    people = People {
      lead: signed_in("lead"),
      ann: signed_in("ann"),
      bo: signed_in("bo"),
      cy: signed_in("cy"),
      di: signed_in("di"),
    }

    People { lead, bo, .. } = people
    expect current_round(bo).name == "Round 1"
    check_round_1(lead)
    late_save = saving(bo, "Farm", reply_of(:pleased, :unhappy))

    start_autumn(people)
    expect bo.send(late_save) fails e and e.message == round_1_has_closed
    expect saved_reply(bo, "Farm") is none
    answer_the_same_again(people)
    check_round_1(lead)

    change_minds(people)
    rename_and_move(people)
    check_round_1(lead)

    reopen_and_delete(lead)
    check_round_1(lead)

    go_on_to_spring(people)
    check_round_1(lead)
    check_only_leads_see_results(people)
  })
}
