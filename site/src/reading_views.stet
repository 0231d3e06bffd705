// How feelings and readings are drawn. Each reading has an icon as well as a color.
import icons { Icon }
import ../../share/readings { Feeling, Pair, Reading }
import ./words { feeling_label, reading_label, reading_meaning }

// What `data-reading` is set to, for a reading's colors. None stands for a pair that's set aside.
pub fn reading_key(reading: Reading?) -> Text { reading?.name else "set_aside" }

pub view Face(feeling: Feeling) {
  match feeling {
    :pleased => <Icon name={icons.smile}/>
    :indifferent => <Icon name={icons.meh}/>
    :unhappy => <Icon name={icons.frown}/>
  }
}

pub view ReadingIcon(reading: Reading?) {
  match reading {
    some(:necessity) => <Icon name={icons.anchor}/>
    some(:both) => <Icon name={icons.heart}/>
    some(:delight) => <Icon name={icons.sparkles}/>
    some(:irrelevant) => <Icon name={icons.minus}/>
    some(:unwanted) => <Icon name={icons.ban}/>
    none => <Icon name={icons.shuffle}/>
  }
}

pub view ReadingChip(reading: Reading?) {
  <span class="reading" data-reading={reading_key(reading)}>
    <ReadingIcon reading={reading}/>
    {reading_label(reading)}
  </span>
}

// Goes beside any reading that rests on an answer to an earlier wording.
pub view RewordedBadge() { <span class="badge warning">"Reworded since"</span> }

// Goes beside the user's own reading, if it counts in a department that isn't theirs.
pub view CountedInBadge(department: Str) {
  <span class="badge warning counted-in wraps">"Counted in {department}"</span>
}

// The nine pairs, each with its reading.
pub view PairGrid() {
  <table class="pair-grid" aria-label="How each pair is read">
    <thead>
      <tr><td rowspan="2"></td><th colspan="3" scope="colgroup">"Without it"</th></tr>
      <tr>
        for feeling in Feeling.all {
          <th scope="col"><Face feeling={feeling}/>{feeling_label(feeling)}</th>
        }
      </tr>
    </thead>
    <tbody>
      for with_it in Feeling.all {
        <tr>
          <th scope="row"><Face feeling={with_it}/>{feeling_label(with_it)}<br/>"with it"</th>
          for without_it in Feeling.all {
            reading = Pair { with_it, without_it }.reading()
            <td data-reading={reading_key(reading)} title={reading_meaning(reading)}>
              <ReadingIcon reading={reading}/>
              {reading_label(reading)}
            </td>
          }
        </tr>
      }
    </tbody>
  </table>
}
