// Sets how much each feature would be missed against how much it's enjoyed.
import ../../share/breakdown { tally_of }
import ../../share/tally { Tally }
import ../../src/results { FeatureResult, Report }
import ./addresses { result_address }
import ./reading_views { RewordedBadge }

// `missed` and `enjoyed` are percentages of the counted answers.
data Line { key id: Text, name: Text, missed: Int, enjoyed: Int, tally: Tally, is_reworded: Bool }

// An id of "" stands for everyone.
fn line_for(feature: FeatureResult, department_id: Str) -> Line? {
  tally = if department_id.is_empty() {
    feature.overall
  } else {
    tally_of(feature.departments, department_id)
  }

  Line {
    id: feature.prompt.id,
    name: feature.prompt.wording.name,
    missed: try tally.percent(tally.unhappy_without()),
    enjoyed: try tally.percent(tally.pleased_with()),
    tally,
    is_reworded: feature.outdated > 0,
  }
}

pub view NeedChart(report: Report, edit department_id: Text) {
  // The id comes from the address, so its department may have been deleted.
  live shown_id = report.departments.first_where(it => it.id == @department_id)?.id else ""
  live lines = report.features
    .filter_map(feature => line_for(feature, @shown_id))
    .sorted_by(line => (-line.missed, -line.enjoyed))

  <header>
    <h2>"Missed, or merely liked?"</h2>
    <select aria-label="Whose answers" value={@shown_id} on.change={@department_id = value}>
      <option value="">"Everyone"</option>
      for department in report.departments {
        <option value={department.id}>{department.name}</option>
      }
    </select>
  </header>
  if @lines.is_empty() {
    <p class="empty">"There are no counted answers to draw yet."</p>
    return
  }
  <div class="line key" aria-hidden="true">
    <span></span>
    <span class="missed" data-reading="necessity">"Unhappy without it"</span>
    <span class="enjoyed" data-reading="delight">"Pleased with it"</span>
  </div>
  <ol class="need-chart">
    for line in @lines {
      <li class="line">
        <span class="name">
          <a href={result_address(report.round, line.id)}>{line.name}</a>
          <small>
            {line.tally.counted().with_noun("answer", "answers")} if line.tally.is_thin() {
              ", thin"
            }
          </small>
          if line.is_reworded { <RewordedBadge/> }
        </span>
        <span
          class="missed"
          data-reading="necessity"
          role="img"
          aria-label="{line.missed}% unhappy without it"
        >
          "{line.missed}%" <i style.--percent="{line.missed}"></i>
        </span>
        <span
          class="enjoyed"
          data-reading="delight"
          role="img"
          aria-label="{line.enjoyed}% pleased with it"
        >
          <i style.--percent="{line.enjoyed}"></i> "{line.enjoyed}%"
        </span>
      </li>
    }
  </ol>
}
