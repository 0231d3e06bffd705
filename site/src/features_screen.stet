// The platform team's list of features.
import calls
import fields
import icons { Icon }
import extra/data_table
import widgets/dialog
import widgets/menus
import ../../src/features { ManagedFeature }
import ./decision_views { StatusBadge }
import ./feature_forms { EditFeatureDialog, NewFeatureDialog }
import ./layout { Shell }
import ./words { status_label }

data FeatureRow { name: Text, status: Text, answers: Int, feature: ManagedFeature }

FeatureRow is fields.Fields

fn FeatureRow.new(feature: ManagedFeature) -> FeatureRow {
  FeatureRow {
    name: feature.prompt.wording.name,
    status: status_label(feature.prompt),
    answers: feature.answer_count,
    feature,
  }
}

view FeaturesScreen() at "/features" in Shell {
  live listed = await Server.features.managed()
  live rows = @listed.map(feature => FeatureRow(feature))
  live columns = [
    data_table.column("name", "Feature", cell_class: "wrap", also_shows: [
      "feature.prompt.wording.description",
    ]),
    data_table.column("status", "Status", filter: true),
    data_table.column("answers", "Answers"),
    data_table.actions_column("Actions"),
  ]
  live table = data_table.table(@rows, row => row.feature.prompt.id, @columns)
  var is_adding = false
  var editing_id: Text? = none

  <title>"Features"</title>
  <header>
    <hgroup>
      <h1>"Features"</h1>
      <p>
        "What the team might keep or add. Engineers are asked about them in the order that they were listed."
      </p>
    </hgroup>
    <button class="primary" on.click={@is_adding = true}>
      <Icon name={icons.plus}/>"List a feature"
    </button>
  </header>
  <data_table.DataTable table={@table} label="Features" empty="No features have been listed yet.">
    view cell(row, field) {
      match field {
        "name" => <div class="two-lines">
          <strong>{row.name}</strong>
          <small>{row.feature.prompt.wording.description}</small>
        </div>
        "status" => <StatusBadge prompt={row.feature.prompt}/>
        "actions" if row.feature.prompt.decision is none => <FeatureMenu
          feature={row.feature}
          on.edit={@editing_id = row.feature.prompt.id}
        />
        "answers" => "{row.answers}"
        else => ""
      }
    }
  </data_table.DataTable>
  if @is_adding { <NewFeatureDialog on.close={@is_adding = false}/> }
  if @listed.first_where(feature => feature.prompt.id == @editing_id) is some(feature) {
    <EditFeatureDialog feature={feature} on.close={@editing_id = none}/>
  }
}

view FeatureMenu(feature: ManagedFeature, on.edit) {
  live name = feature.prompt.wording.name
  live shown_prompt = calls.deciding_on(feature.prompt)

  <menus.Menu aria-label="Change {@name}" class="ghost icon">
    view label() { <Icon name={icons.ellipsis}/> }
    <menus.MenuItem on.click={on.edit()}>"Edit"</menus.MenuItem>
    if feature.answer_count == 0 {
      <menus.MenuItem
        on.click={
          if await dialog.confirm("Delete {@name}?", accept: "Delete it", is_destructive: true) {
            await Server.features.delete(@shown_prompt.seen)
          }
        }
      >
        "Delete"
      </menus.MenuItem>
    }
  </menus.Menu>
}
