// A line for each feature and department whose result differs from an earlier round's.
import fields
import extra/data_table
import ../../src/changes { Change, Side }
import ./addresses { result_address }
import ./tally_views { DepartmentTile }

data ChangeRow { feature: Text, department: Text, change: Change }

ChangeRow is fields.Fields

pub view ChangesTable(changes: [Change]) {
  live rows = changes.map(change => ChangeRow {
    feature: change.feature,
    department: change.department,
    change,
  })

  live columns = [
    data_table.column("feature", "Feature", cell_class: "wrap"),
    data_table.column("department", "Department", cell_class: "wrap"),
    data_table.column("before", "From", cell_class: "side", has_data: false),
    data_table.column("after", "To", cell_class: "side", has_data: false),
  ]
  live table =
    data_table.table(@rows, row => "{row.change.feature_id} {row.change.department_id}", @columns)

  if changes.is_empty() {
    <p class="empty">"Nothing has changed, wherever both rounds have counted answers."</p>
    return
  }
  <data_table.Table table={@table} label="What changed" class="changes">
    view cell(row, field) {
      change = row.change
      match field {
        "feature" => <div class="row">
          <a
            class="feature-link wraps"
            href={result_address(change.after.round, change.feature_id)}
          >
            {row.feature}
          </a>
          if change.is_thin { <span class="badge">"Thin"</span> }
          if change.is_reworded { <span class="badge warning">"Reworded"</span> }
        </div>
        "department" => <strong class="department wraps">{row.department}</strong>
        "before" => <SideCell side={change.before}>
          "{if change.before.tally.cannot_live_without() { "Couldn't" } else { "Could" }} live without it in {change.before.round.name}"
        </SideCell>
        else => <SideCell side={change.after}>
          {later_need(
            change.before.tally.cannot_live_without(),
            change.after.tally.cannot_live_without(),
          )}
        </SideCell>
      }
    }
  </data_table.Table>
  if @table.page_count > 1 { <data_table.Footer table={@table}/> }
}

table later_need(was_needed: Bool, is_needed: Bool) -> Str {
  false | true  => "Now can't live without it"
  true  | false => "Now can live without it"
  true  | true  => "Still can't live without it"
  false | false => "Still can live without it"
}

view SideCell(side: Side, children: view()) {
  <div class="two-lines side-cell wraps">
    <DepartmentTile tally={side.tally}/>
    <small>children()</small>
    if side.is_outdated {
      <small class="outdated">"Some answers were to an earlier wording"</small>
    }
  </div>
}
