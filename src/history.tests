// What a closed round shows, and that nothing changes it.
import calls { Seen }
import tasks
import test_tabs { css }
import server/scenarios { kill, start }
import ../share/tally { Tally }
import ./answers { Survey, answer, reply_of, saved_reply, saving }
import ./decisions { deciding }
import ./departments { Department, add_department, engineer_in, rename_department }
import ./features { add_feature, prompt_of, rename_feature }
import ./main { play }
import ./results
import ./rounds { answered_survey, rename_round, start_round }
import ./tables { sheet_on }

test "Results opens on the current round, and each round has an address of its own"
    with scenarios, test_tabs {
  play(() => {
    Survey { lead, cache, ann, .. } = answered_survey()
    start_round(lead, "=Autumn")
    answer(ann, cache, :indifferent, :unhappy)
    tab = lead.open_tab("/results")
    expect tab.texts(css(".round-picker option")) == ["=Autumn (current)", "Round 1"]
    expect sheet_on(tab) == ["Cache,Might keep,Web,Necessity,yes,1,0,0,0,0,0,thin,'=Autumn"]

    tab.type("Round", "Round 1")
    expect tab.address() == "/results?round=1"
    tab.type("Whose answers", "Web")
    tab.reload()
    expect tab.texts(css(".round-picker :checked")) == ["Round 1"]
    expect sheet_on(tab) == ["Cache,Might keep,Web,Delight,no,0,0,1,0,0,0,thin,Round 1"]

    tab.click(css("{each(".matrix", ".need-chart")} a"))
    expect tab.texts(css(".by-department .tile b")) == ["Delight"]
    expect tab.is_visible("Round 1 has closed. This is how it stood then.")
    expect tab.is_visible("Nothing was decided about this in Round 1.")
    tab.click("All results for Round 1")
    expect tab.address() == "/results?round=1"

    tab.visit("/results?round={each(0, 3)}")
    expect tab.texts(css("h1")) == ["There's no such round."]
  })
}

test "a closed round looks the same once all that was in it has been changed or deleted"
    with scenarios, test_tabs {
  play(() => {
    Survey { lead, web, cache, ann } = answered_survey()
    answer(ann, cache, :pleased, :unhappy, comment: "Vital")
    queue = add_feature(lead, "Queue")
    lead.send(deciding(lead, queue, :provide, note: "Of course."))
    start_round(lead, "Autumn")
    addresses: List<Text> = ["/results", "/results/{cache}", "/results/{queue}"]
    tabs = addresses.map(address => lead.open_tab("{address}?round=1"))
    before =
      tabs.map(tab => tab.texts(css("main > :is(section, dl, .summary, .columns), main hgroup")))
    expect before[1].any(text => text.contains("Vital"))

    rename_feature(lead, cache, "Build cache")
    rename_department(lead, web, "Frontend")
    rename_round(lead, "Fall")
    data = add_department(lead, "Data")
    ann.send(Server.departments.choose(data))
    answer(engineer_in(data, "bo"), add_feature(lead, "Docs"), :pleased, :unhappy)
    lead.send(Server.decisions.reopen(Seen.of(prompt_of(lead, queue))))
    for id in [cache, queue] {
      lead.send(Server.features.delete(Seen.of(prompt_of(lead, id))))
    }

    lead.send(Server.departments.delete(Seen.of(Department { id: web, name: "Frontend" })))
    start_round(lead, "Winter")
    kill()
    start([])

    for tab in tabs { tab.reload() }
    expect tabs.map(
      tab => tab.texts(css("main > :is(section, dl, .summary, .columns), main hgroup"))
    ) == before
  })
}

test "an answer that's saved as its round closes is in that round, or in none" with scenarios {
  play(() => {
    Survey { lead, web, cache, .. } = answered_survey()
    bo = engineer_in(web, "bo")
    change = saving(bo, cache, reply_of(:pleased, :unhappy))
    simulate(only: [], () => {
      saved = tasks.map_index(2, i => if i == 0 {
        bo.post_call(change).status() == 200
      } else {
        lead.post_call(Server.rounds.start(1, "Autumn")).status() == 200
      })

      expect saved[1] and saved_reply(bo, cache) is none
      closed = lead.send(Server.results.report(1))
      expect closed.features[0].overall == Tally { delight: 1, both: Int(saved[0]) }
      expect closed.turnout[0].answered == 1 + Int(saved[0])
    })
  })
}

test "a crash leaves a round open, or closed with all that it had" with scenarios {
  play(() => {
    lead = answered_survey().lead
    before = lead.send(Server.results.report())
    same_call = lead.with_header("idempotency-key", "k1")
    _ = simulate(() => same_call.post_call(Server.rounds.start(1, "Autumn")))
    same_call.send(Server.rounds.start(1, "Autumn"))
    expect lead.send(Server.rounds.list()).map(it => it.name) == ["Autumn", "Round 1"]
    after = lead.send(Server.results.report(1))
    expect after.turnout == before.turnout
    expect after.features.map(it => it.departments) == before.features.map(it => it.departments)
  })
}
