// The lead's overview: what only one department needs, and each department's leading reading.
import icons { Icon }
import ../../share/breakdown { DepartmentTally }
import ../../src/results { FeatureResult, Report }
import ../../src/rounds
import ./addresses { result_address }
import ./changes_table { ChangesTable }
import ./decision_views { StatusBadge }
import ./layout { Shell }
import ./need_chart { NeedChart }
import ./reading_views { RewordedBadge }
import ./results_sheet { download_results }
import ./results_table { ResultsTable }
import ./round_controls { RoundMenu, RoundPicker }
import ./tally_views { NeedMark, TallyBar }
import ./turnout_table { TurnoutTable }
import ./words { closed_note, listed }

view ResultsScreen(round: Int? = none, edit department: Text = "") at "/results" in Shell {
  live report = await Server.results.report(round)
  live all_rounds = await Server.rounds.list()
  live current = await Server.rounds.current()

  <title>"Results for {@report.round.name}"</title>
  <header>
    <hgroup>
      <h1>"Results"</h1>
      if @report.round.is_closed {
        <p>{closed_note(@report.round)}</p>
      } else {
        <p>"What each department would miss, and what it merely enjoys."</p>
      }
    </hgroup>
    <RoundPicker choices={@all_rounds} shown={@report.round}/>
    <RoundMenu current={@current}/>
    <button on.click={download_results(@report)}>
      <Icon name={icons.download}/>"Download CSV"
    </button>
  </header>
  if @report.round.number == 1 and (@report.features.is_empty() or @report.departments.is_empty()) {
    <p class="empty">
      <span>
        "Results appear once you've listed some " <a href="/departments">"departments"</a> " and "
        <a href="/features">"features"</a> ", and sent engineers this site's address."
      </span>
    </p>
    return
  }
  <Totals report={@report}/>
  <section>
    <h2>"Only one department can't live without these"</h2>
    <SoleNeeds features={@report.features}/>
  </section>
  <section>
    <h2>"The leading reading in each department"</h2>
    <ResultsTable report={@report}/>
    <p class="muted footnote">
      <NeedMark/>
      " A department can't live without a feature when those who'd be unhappy without it (necessity and both) outnumber each other reading. A thin result has only one or two counted answers. “Reworded since” marks a feature that has answers to an earlier wording, which still count."
    </p>
  </section>
  if @report.round.number > 1 {
    <section>
      <h2>"What changed"</h2>
      <ChangesTable key={@report.round.number} changes={@report.changes}/>
      <p class="muted footnote">
        "Each feature is compared with the latest earlier round in which it had a counted answer. “Reworded” means that those two rounds worded it differently."
      </p>
    </section>
  }
  <section><NeedChart report={@report} department_id={edit @department}/></section>
  <section>
    <h2>"Turnout"</h2>
    <TurnoutTable turnout={@report.turnout}/>
    <p class="muted footnote">"Any answer counts here, even one that was set aside."</p>
  </section>
}

view Totals(report: Report) {
  <dl class="stats">
    <div>
      <dt>"People who've answered"</dt>
      <dd>"{report.turnout.sum(it => it.answered)} of {report.turnout.sum(it => it.headcount)}"</dd>
    </div>
    <div>
      <dt>"Answers counted"</dt>
      <dd>{report.features.sum(it => it.overall.counted()).with_commas()}</dd>
    </div>
    <div>
      <dt>"Set aside as contradictory"</dt>
      <dd>{report.features.sum(it => it.overall.set_aside).with_commas()}</dd>
    </div>
  </dl>
}

view SoleNeeds(features: [FeatureResult]) {
  if features.all(feature => breakdown.sole_dependent(feature.departments) is none) {
    <p class="empty">"So far, no feature is needed by just one department."</p>
  }
  <ul class="sole-needs">
    for feature in features key feature.prompt.id {
      department = breakdown.sole_dependent(feature.departments) else continue
      <SoleNeed feature={feature} department={department}/>
    }
  </ul>
}

view SoleNeed(feature: FeatureResult, department: DepartmentTally) {
  live tally = department.tally
  live unhappy_elsewhere = feature.overall.unhappy_without() - @tally.unhappy_without()
  live counted_elsewhere = feature.overall.counted() - @tally.counted()
  live unheard = breakdown.unheard(feature.departments).map(it => it.name)

  <li class="card">
    <div class="row">
      <span class="owner"><NeedMark/>{department.name}</span>
      <span class="end"><StatusBadge prompt={feature.prompt}/></span>
    </div>
    <h3>
      <a href={result_address(feature.round, feature.prompt.id)}>{feature.prompt.wording.name}</a>
    </h3>
    if feature.outdated > 0 { <div><RewordedBadge/></div> }
    <TallyBar tally={@tally}/>
    <p>
      "{@tally.unhappy_without()} of {@tally.counted()} in {department.name} would be unhappy without it"
      if @counted_elsewhere > 0 {
        ", and {@unhappy_elsewhere} of {@counted_elsewhere} elsewhere"
      }
      "."
      if @tally.is_thin() { " That's a thin result." }
      if not @unheard.is_empty() { " Nothing is counted yet from {listed(@unheard)}." }
    </p>
  </li>
}
