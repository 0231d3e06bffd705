// A row for each feature and a column for each department.
import browser
import fields
import icons { Icon }
import extra/data_table
import ../../share/breakdown
import ../../src/results { FeatureResult, Report }
import ./addresses { result_address }
import ./reading_views { RewordedBadge }
import ./tally_views { DepartmentTile, EveryoneTile }
import ./words { status_label }

data ResultRow { name: Text, status: Text, dependents: Int, feature: FeatureResult }

ResultRow is fields.Fields

fn ResultRow.new(feature: FeatureResult) -> ResultRow {
  ResultRow {
    name: feature.prompt.wording.name,
    status: status_label(feature.prompt),
    dependents: breakdown.dependents(feature.departments).size,
    feature,
  }
}

// A department's column is known by the department's id.
fn columns_for(report: Report) -> List<data_table.Column> {
  var columns: List<data_table.Column> = [
    data_table.column("name", "Feature", cell_class: "wrap"),
    data_table.column("status", "Status", filter: true, hidden: true),
    data_table.column("dependents", "Needed by", searchable: false),
    data_table.column("everyone", "Everyone", cell_class: "tile-cell", has_data: false),
  ]

  for department in report.departments {
    columns.push(
      data_table.column(department.id, department.name, cell_class: "tile-cell", has_data: false)
    )
  }

  columns
}

pub view ResultsTable(report: Report) {
  live rows = report.features.map(feature => ResultRow(feature))
  live columns = columns_for(report)
  live table =
    data_table.table(@rows, row => row.feature.prompt.id, @columns, default_sort: "-dependents")
  var box: HTMLElement? = none  // what scrolls sideways
  var has_more_before = false
  var has_more_after = false

  fn measure() {
    element = @box else return
    @has_more_before = element.scroll_left > 1.0
    @has_more_after = F64(element.scroll_width - element.client_width) - element.scroll_left > 1.0
  }

  // The box's width follows the window, and the table's follows its columns.
  fn watch(element: HTMLElement) {
    @box = element
    observer = ResizeObserver(_ => measure())
    observer.observe(element)
    if element.query_selector("table") is some(inner) { observer.observe(inner) }
  }

  // This goes by half of the box, since the first column is pinned over part of it.
  fn scroll(direction: F64) {
    element = @box else return
    element.scroll_left = element.scroll_left + direction * F64(element.client_width) / 2.0
  }

  <data_table.DataTable
    table={@table}
    label="Leading readings"
    empty="This round has no features."
    class="pin-first matrix"
    class.cut-off={@has_more_after}
    on.mount={watch(element)}
    on.scroll={measure()}
  >
    view buttons() {
      if @has_more_before or @has_more_after {
        <div class="row more-departments">
          <strong>
            "{report.departments.size.with_noun("department", "departments")}, more than fit"
          </strong>
          <button
            class="icon"
            aria-label="Scroll back"
            disabled={not @has_more_before}
            on.click={scroll(-1.0)}
          >
            <Icon name={icons.arrow_left}/>
          </button>
          <button disabled={not @has_more_after} on.click={scroll(1.0)}>
            "More departments" <Icon name={icons.arrow_right}/>
          </button>
        </div>
      }
    }
    view cell(row, field) {
      match field {
        "name" => <div class="two-lines wraps">
          <a class="feature-link" href={result_address(report.round, row.feature.prompt.id)}>
            {row.name}
          </a>
          <small>{row.status}</small>
          if row.feature.outdated > 0 { <div><RewordedBadge/></div> }
        </div>
        "status" => "{row.status}"
        "dependents" => if breakdown.sole_dependent(row.feature.departments) is some(only) {
          <strong class="sole-dependent wraps">{only.name}</strong>
        } else {
          "{row.dependents} of {report.departments.size}"
        }
        "everyone" => <EveryoneTile tally={row.feature.overall}/>
        else => <DepartmentTile tally={breakdown.tally_of(row.feature.departments, field)}/>
      }
    }
  </data_table.DataTable>
}
