// All that a lead can see about one feature.
import fields
import icons { Icon }
import extra/data_table
import ../../share/breakdown
import ../../share/readings { Reading }
import ../../share/tally { Tally }
import ../../src/results { Comment, FeatureResult }
import ../../src/rounds { Round }
import ./addresses { result_address }
import ./decision_views { DecisionPanel, StatusBadge }
import ./layout { Shell }
import ./reading_views { ReadingChip }
import ./round_controls { NewRoundNotice }
import ./tally_views { DepartmentTile, NeedMark, TallyBar }
import ./words { closed_note, listed, reading_label }

view FeatureResultScreen(id: Text, round: Int? = none) at "/results/{id}" in Shell {
  live feature = await Server.results.of_feature(id, round)
  live comments = await Server.results.comments(id, round)
  live earlier = await Server.results.earlier(id, round)
  live wording = @feature.prompt.wording

  <title>"Results for {@wording.name}"</title>
  <header>
    <hgroup>
      <a class="back" href="/results?round={@feature.round.number}">
        <Icon name={icons.arrow_left}/>"All results for {@feature.round.name}"
      </a>
      <h1>{@wording.name}</h1>
      <p class="prose">
        <StatusBadge prompt={@feature.prompt}/> " {@wording.description}"
      </p>
    </hgroup>
  </header>
  if @feature.round.is_closed { <p class="alert">{closed_note(@feature.round)}</p> }
  <Summary feature={@feature}/>
  if @feature.outdated > 0 {
    <p class="alert warning">
      "The wording has changed since {@feature.outdated} of these answers. They're still counted."
    </p>
  }
  <section>
    <h2>"By department"</h2>
    if @earlier is some(compared) {
      <ComparedWith earlier={compared} later={@feature}/>
    } else if @feature.round.number > 1 {
      <p class="muted compared">"No earlier round has a counted answer to compare these with."</p>
    }
    <DepartmentTable feature={@feature} earlier={@earlier}/>
  </section>
  <div class="columns">
    <section>
      <h2>"Comments"</h2>
      <Comments comments={@comments}/>
    </section>
    <section>
      <h2>"Decision"</h2>
      if round is none { <NewRoundNotice key={id} round={@feature.round}/> }
      <DecisionPanel key={@feature.round.number} feature={@feature}/>
    </section>
  </div>
}

view Summary(feature: FeatureResult) {
  live overall = feature.overall
  live dependents = breakdown.dependents(feature.departments).map(it => it.name)
  live unheard = breakdown.unheard(feature.departments).map(it => it.name)

  <div class="card stack summary">
    <h2>
      if not @dependents.is_empty() { <NeedMark/> }
      match @dependents {
        [] if @overall.counted() == 0 => "Nothing has been counted yet"
        [] => "No department has shown that it can't live without this"
        [only] => "Only {only} can't live without this"
        else => "{listed(@dependents)} can't live without this"
      }
    </h2>
    if @overall.counted() > 0 and not @unheard.is_empty() {
      <p class="muted">"Nothing is counted yet from {listed(@unheard)}."</p>
    }
    <TallyBar tally={@overall}/>
    <ul class="legend" aria-label="Everyone's answers">
      for reading in Reading.all {
        <li><ReadingChip reading={reading}/> " {@overall.count(reading)}"</li>
      }
      <li><ReadingChip reading={none}/> " {@overall.set_aside}"</li>
    </ul>
  </div>
}

view ComparedWith(earlier: FeatureResult, later: FeatureResult) {
  <p class="muted compared">
    "Compared with "
    <a href={result_address(earlier.round, earlier.prompt.id)}>{earlier.round.name}</a> "."
    if earlier.prompt.wording != later.prompt.wording {
      " The wording has changed since then."
    } else if earlier.outdated > 0 {
      " The wording has changed since {earlier.outdated} of its answers."
    }
  </p>
}

data DepartmentRow { name: Text, id: Text, tally: Tally }

DepartmentRow is fields.Fields

fn department_columns(round: Round, earlier: Round?) -> List<data_table.Column> {
  var columns: List<data_table.Column> = [data_table.column("name", "Department")]
  if earlier is some(compared) {
    columns.push(data_table.column("earlier", "In {compared.name}", has_data: false))
  }

  heading: Text = if earlier is none { "Leading reading" } else { "In {round.name}" }
  columns.push(data_table.column("leading", heading, has_data: false))
  columns.push(data_table.column("spread", "Spread", has_data: false))
  for reading in Reading.all {
    columns.push(data_table.column("tally.{reading.name}", reading_label(reading)))
  }

  columns.push(data_table.column("tally.set_aside", reading_label(none)))
  columns
}

view DepartmentTable(feature: FeatureResult, earlier: FeatureResult?) {
  live rows =
    feature.departments.map(it => DepartmentRow { name: it.name, id: it.id, tally: it.tally })
  live columns = department_columns(feature.round, earlier?.round)
  live table = data_table.table(@rows, row => row.id, @columns)

  <data_table.Table
    table={@table}
    label="By department"
    empty="There are no departments yet."
    class="pin-first by-department"
    class.with-earlier={earlier is not none}
    cards={false}
  >
    view cell(row, field) {
      match field {
        "name" => <strong class="wraps">{row.name}</strong>
        "earlier" => if earlier is some(compared) {
          <DepartmentTile tally={breakdown.tally_of(compared.departments, row.id)}/>
        }
        "leading" => <DepartmentTile tally={row.tally}/>
        "spread" => <TallyBar tally={row.tally}/>
        else => "{@table.cell_text(row, field)}"
      }
    }
  </data_table.Table>
  if @table.page_count > 1 { <data_table.Footer table={@table}/> }
}

view Comments(comments: [Comment]) {
  if comments.is_empty() { <p class="empty">"Nobody has left a comment."</p> }
  <ul class="list" aria-label="Comments">
    for position, comment in comments key position {
      <li>
        <div><p class="prose">{comment.text}</p><small>{comment.department}</small></div>
        <ReadingChip reading={comment.reading}/>
      </li>
    }
  </ul>
}
