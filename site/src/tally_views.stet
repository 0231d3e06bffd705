// How a group's answers about one feature are drawn.
import ../../share/readings { Reading }
import ../../share/tally { Tally }
import ./reading_views { ReadingIcon }
import ./words { reading_label }

pub view DepartmentTile(tally: Tally) {
  <LeadingTile tally={tally} is_needed={tally.cannot_live_without()}/>
}

// Only a department is ever said to be unable to live without a feature.
pub view EveryoneTile(tally: Tally) { <LeadingTile tally={tally} is_needed={false}/> }

// The leading reading, and how many of the counted answers have it.
view LeadingTile(tally: Tally, is_needed: Bool) {
  live leading = tally.leading()

  <div class="tile" class.needed={is_needed} data-reading={if @leading is [only] { only.name }}>
    match @leading {
      [] => <small>
        if tally.set_aside > 0 { "Only contradictions" } else { "No answers" }
      </small>
      [only] => {
        <b><ReadingIcon reading={only}/>{reading_label(only)}</b>
        <small>"{tally.count(only)} of {tally.counted()}{thin_note(tally)}"</small>
      }
      [first, ..] => {
        for reading in @leading {
          <b data-reading={reading.name}>
            <ReadingIcon reading={reading}/>{reading_label(reading)}
          </b>
        }
        <small>"Tie, {tally.count(first)} each of {tally.counted()}{thin_note(tally)}"</small>
      }
    }
    if is_needed { <NeedMark/> }
  </div>
}

fn thin_note(tally: Tally) -> Str {
  if tally.is_thin() { ", thin" } else { "" }
}

pub view NeedMark() {
  <span
    class="need-mark"
    role="img"
    aria-label="Can't live without it"
    title="Can't live without it"
  ></span>
}

// A bar that's divided among the readings. What's set aside isn't in it.
pub view TallyBar(tally: Tally) {
  live present = Reading.all.filter(reading => tally.count(reading) > 0)
  live summary = @present.map(reading => "{tally.count(reading)} {reading.name}").join(", ")

  <div
    class="bar"
    role="img"
    aria-label={if @present.is_empty() { "Nothing counted" } else { @summary }}
  >
    for reading in @present {
      <span
        data-reading={reading.name}
        style.flex-grow="{tally.count(reading)}"
        title="{reading_label(reading)}: {tally.count(reading)}"
      ></span>
    }
  </div>
}
