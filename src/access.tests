import calls { Edit, Seen }
import server/access_test { Customer }
import server/scenarios { TestClient, anonymous }
import server/two_worlds
import ../share/readings { Feeling }
import ./account { joined, signed_in }
import ./answers { Reply, Survey, answer, reply_of, saving, small_survey }
import ./decisions { deciding }
import ./departments { Department, add_department, engineer_in }
import ./features { add_feature, prompt_of }
import ./main { play }
import ./people { invited }
import ./rounds { rename_round, start_round }

// This fails if a user can see or change what's another's, or use what's only for staff. It finds
// each export by itself. What the app is meant to share is listed here.
test "each route keeps users apart" with scenarios {
  set_time_limit(5m)
  access_test.run(play_with_survey, set_up_users, [
    :shared("/_calls/account/join"),
    :shared("/_calls/reset/*"),
    :shared("/_calls/departments/list"),
    :shared("/_calls/departments/choose"),
  ])
}

// The test above lets a `:shared` route send anything. This one plays a scene twice, changing only
// a secret, and fails if any route then sends an outsider something different.
test "only the platform team can tell what an engineer's email address is" with scenarios {
  set_time_limit(5m)
  two_worlds.run(play, worlds => {
    (survey, (bo, _)) = (small_survey(), invited("bo"))
    lead = survey.lead
    _ = worlds.secretly_either(
      owner: lead,
      outsiders: [bo, anonymous()],
      () => lead.post_call(Server.people.invite("Ann", "ann@example.com", :engineer)),
      () => lead.post_call(Server.people.invite("Ann", "amy@example.com", :engineer)),
    )

    bo.send(Server.departments.choose(survey.web))
    answer(bo, survey.cache, :pleased, :unhappy)
    _ = bo.post_call(Server.rounds.rename(1, Edit.of("Round 1", "Spring")))
  })
}

test "neither a colleague nor the platform team can tell what an engineer answered" with scenarios {
  set_time_limit(5m)
  (praise, blame) = each(("Vital", "Awful"), ("", ""))
  is_closed = each(false, true)
  two_worlds.run(play, worlds => {
    survey = small_survey()
    (ann, bo, (pat, _)) = (survey.ann, engineer_in(survey.web, "bo"), invited("pat", :team))
    _ = worlds.secretly_either(
      owner: ann,
      outsiders: [bo, pat, anonymous()],
      () => ann.post_call(saving(ann, survey.cache, reply_of(:pleased, :unhappy, praise))),
      () => ann.post_call(saving(ann, survey.cache, reply_of(:unhappy, :pleased, blame))),
    )

    // The test can't make up these two, since what was seen has to agree with what's saved.
    _ = pat.post_call(Server.features.delete(Seen.of(prompt_of(pat, survey.cache))))
    _ = pat.post_call(Server.departments.delete(Seen.of(Department {
      id: survey.web,
      name: "Web",
    })))

    if is_closed { start_round(survey.lead, "Autumn") }
    pat.send(Server.departments.choose(survey.web))
    for outsider in [bo, pat] { answer(outsider, survey.cache, :pleased, :unhappy) }
  })
}

// There's a feature for each of the nine pairs, and the outsiders give it that pair. So does Ann in
// one world, and in the other she gives them all one reply that nobody could guess.
test "no export confirms a guess at an answer, whichever pair is guessed" with scenarios {
  set_time_limit(15m)
  guesses =
    Feeling.all.flat_map(with_it => Feeling.all.map(without_it => reply_of(with_it, without_it)))
  unguessable = guesses.map(_ => reply_of(:pleased, :pleased, "Who would have thought it?"))
  (are_decided, is_closed) = each((false, false), (true, false), (false, true), (true, true))
  two_worlds.run(play, worlds => {
    Survey { lead, web, cache, ann } = small_survey()
    (bo, (pat, _)) = (engineer_in(web, "bo"), invited("pat", :team))
    var ids: List<Text> = [cache]
    for number in 1..guesses.size { ids.push(add_feature(lead, "Feature {number}")) }
    _ = worlds.secretly_either(
      owner: ann,
      outsiders: [bo, pat, anonymous()],
      () => answer_each(ann, ids, guesses),
      () => answer_each(ann, ids, unguessable),
    )

    pat.send(Server.departments.choose(web))
    for outsider in [bo, pat] { _ = answer_each(outsider, ids, guesses) }
    if are_decided {
      for id in ids { lead.send(deciding(lead, id, :provide)) }
    }

    if is_closed { start_round(lead, "Autumn") }
    if is_closed and not are_decided {
      for outsider in [bo, pat] { _ = answer_each(outsider, ids, guesses) }
    }
  })
}

// Returns the server's last reply.
fn answer_each(engineer: TestClient, feature_ids: [Text], replies: [Reply]) -> scenarios.Reply {
  var sent = List<scenarios.Reply>()
  for i, id in feature_ids {
    sent.push(engineer.post_call(saving(engineer, id, replies[i])))
  }

  expect sent.all(it => it.status() == 200)
  sent[sent.size - 1]
}

test "a lead can't tell which of two people in a department gave which answer" with scenarios {
  set_time_limit(5m)
  is_closed = each(false, true)
  two_worlds.run(play, worlds => {
    survey = small_survey()
    (ann, (bo, _)) = (survey.ann, invited("bo"))
    bo.send(Server.departments.choose(survey.web))
    _ = worlds.secretly_either(
      owner: ann,
      outsiders: [survey.lead],
      () => disagree(survey.cache, fan: ann, critic: bo),
      () => disagree(survey.cache, fan: bo, critic: ann),
    )

    if is_closed { start_round(survey.lead, "Autumn") }
    survey.lead.send(Server.departments.choose(survey.web))
    answer(survey.lead, survey.cache, :pleased, :unhappy)
    rename_round(survey.lead, "Spring")
  })
}

fn disagree(feature_id: Str, fan: TestClient, critic: TestClient) -> scenarios.Reply {
  answer(fan, feature_id, :pleased, :unhappy, comment: "Vital")
  critic.post_call(saving(critic, feature_id, reply_of(:unhappy, :pleased, "Awful")))
}

// What a lower role may use comes after `except`, so that a route that's added later is refused
// too.
const only_for_the_team: List<Text> = [
  "/_calls/people/*",
  "/_calls/results/*",
  "/_calls/decisions/*",
  "/_calls/features/*",
  "/_calls/rounds/* except /_calls/rounds/current",
  "/_calls/departments/* except /_calls/departments/list /_calls/departments/mine /_calls/departments/choose",
]

const only_for_leads = """
  /_calls/people/* except /_calls/people/list /_calls/people/invite /_calls/people/withdraw
  /_calls/people/set_disabled
  """

// This is called for each of two users, on one server. If the test can't make an export work, it
// prints a line to add here, and a release waits for that.
fn set_up_users(name: Str) -> Customer {
  (user, signed_out, lead) = (joined(name), joined("old-{name}"), signed_in("lead"))
  expect signed_out.post("/_calls/sign_out", "").status() == 204
  ((teammate, _), (leaver, leaver_id)) =
    (invited("teammate-{name}", :team), invited("left-{name}", :team))
  department_id = copy user.send(Server.departments.list())[1].id
  feature_id = copy user.send(Server.answers.questions())[0].prompt.id
  decided = copy user.send(Server.answers.decided())[0].prompt
  lead.send(Server.decisions.reopen(Seen.of(decided)))
  for person in [copy user, copy leaver] {
    person.send(Server.departments.choose(department_id))
    for id in [copy feature_id, copy decided.id] {
      answer(person, id, :pleased, :unhappy, comment: "{name} said so")
    }
  }

  lead.send(deciding(lead, decided.id, :provide))
  Customer {
    people: [user],
    staff: [copy lead, copy teammate],  // They may see every user's data.
    staff_only: only_for_the_team,
    refused: [
      (signed_out, "/_calls/account/my_name"),
      (copy teammate, only_for_leads),
      (copy teammate, "/_calls/rounds/* except /_calls/rounds/current"),
      (teammate, "/_calls/results/* /_calls/decisions/*"),
    ],
    leavers: [(leaver, lead.new_call(Server.people.set_disabled(leaver_id, true)))],
  }
}

// Both users are in Web, and answer about an open feature and a decided one. Data is left empty, so
// that it can be deleted.
fn play_with_survey(scene: fn()) {
  play(() => {
    lead = signed_in("lead")
    _ = (add_department(lead, "Data"), add_department(lead, "Web"), add_feature(lead, "Cache"))
    lead.send(deciding(lead, add_feature(lead, "Docs"), :provide))
    scene()
  })
}
