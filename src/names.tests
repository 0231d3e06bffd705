// No two departments share a name, and nor do two features.
import calls { Edit }
import unicode
import server/private_rows { Private }
import server/rules
import server/saved_state
import server/scenarios { TestClient }
import server/store
import ../share/tally { Tally }
import ./answers { reply_of }
import ./results { tallies }
import ./rows { Answer, DepartmentName, Feature, Wording }
import ./account { signed_in }
import ./departments { add_department, rename_department }
import ./features { add_feature, prompt_of, rename_feature }
import ./main { play, scene_settings }

// These are all different names, however they're typed.
table Name | plain: Str {
  spaced   | "Dev Ops"
  joined   | "DevOps"
  accented | "Dév Ops"
  cyrillic | "D\u{435}v Ops"
}

table Gap  | typed: Str {
  space    | " "
  tab      | "\t"
  no_break | "\u{a0}"
  narrow   | "\u{202f}"
  wide     | "\u{3000}"
}

table Unseen      | typed: Char {
  zero_width      | '\u{200b}'
  joiner          | '\u{2060}'
  byte_order_mark | '\u{feff}'
  soft_hyphen     | '\u{ad}'
}

type Gaps = List<Gap> where 1 <= it.size <= 3
type Insertions = List<(u8, Unseen)> where it.size <= 3

// One of the ways to type a name.
data Spelling {
  name: Name,
  gaps: Gaps,
  insertions: Insertions,
  is_padded: Bool,
  is_upper: Bool,
  has_loose_accents: Bool,
}

fn Spelling.typed(self) -> Text {
  var text = Text(if @is_padded { " {@name.plain} " } else { @name.plain })
  text = text.replace(" ", @gaps.map(gap => gap.typed).join(""))
  if @is_upper { text = unicode.upper(text) }
  if @has_loose_accents { text = unicode.nfd(text) }
  var letters = List<Text>()
  for letter in text.chars { letters.push("{letter}") }
  for (at, unseen) in @insertions { letters.insert(at % (letters.size + 1), "{unseen.typed}") }
  letters.join("")
}

type Listing = departments | features

// Renames the row that has this id, or adds one if there's no id. Returns the row's id.
fn Listing.save(self, team: TestClient, id: Text?, name: Str) -> Text {
  known = id else {
    return if self is :features { add_feature(team, name) } else { add_department(team, name) }
  }

  if self is :features {
    rename_feature(team, known, name)
  } else {
    rename_department(team, known, name)
  }

  known
}

// Each step's number picks one of the rows so far, or a new one.
type Steps = List<(u8, Spelling)> where it.size <= 8

test "a name is refused just when it's another's, however either was typed" (
  listing: Listing,
  steps: Steps,
) with scenarios {
  set_time_limit(5m)
  play(() => {
    lead = signed_in("lead")
    var listed = Map<Text, Name>()
    for (pick, spelling) in steps {
      id = copy listed.keys().get(pick % (listed.size + 1))
      if listed.any((other, name) => other != id and name == spelling.name) {
        expect listing.save(lead, id, spelling.typed()) fails e
          and e.message.ends_with("has that name.")
      } else {
        listed[listing.save(lead, id, spelling.typed())] = spelling.name
      }
    }
  })
}

// ## Pairs that an older release saved

// The app's tables as they were, without its rules.
type OlderState {
  features: store.Table<Text, Feature> = store.Table(),
  departments: store.Table<Text, DepartmentName> = store.Table(),
  answers: store.Table<(Text, Text), Answer> = store.Table(),
}

OlderState is store.Tables

OlderState is saved_state.Stored {
  fn rules(_before: OlderState, _after: OlderState, edit _tx: saved_state.Tx) {}
}

// Each of the two departments has an answer about one of the two features.
fn save_pairs() {
  older = saved_state.Database<OlderState>.new()
  with saved_state.Store = older.open() {
    older.change(rules.no_caller(), (db, _) => {
      for (id, gap, reply) in [
        ("1", " ", reply_of(:pleased, :unhappy)),
        ("2", "  ", reply_of(:pleased, :indifferent)),
      ] {
        db.departments.put(id, "Dev{gap}Ops")
        db.features.put(id, Feature {
          wording: Wording { name: "Merge{gap}queue", kind: :existing },
        })

        db.answers.put((id, "ann"), Answer {
          department_id: id,
          revision: 1,
          reply: Private("ann", reply),
        })
      }
    })
  }
}

fn main_after_older_release() -> u8 {
  save_pairs() catch _ { panic("the pairs weren't saved") }
  main.main()
}

test "pairs that share a name still open, and can be edited and renamed" with scenarios {
  scenarios.run(main_after_older_release, settings: scene_settings(), () => {
    lead = signed_in("lead")
    expect lead.send(Server.departments.list()).map(it => it.name) == ["Dev  Ops", "Dev Ops"]
    expect tallies(lead, "1") == [Tally {}, Tally { both: 1 }]
    expect tallies(lead, "2") == [Tally { delight: 1 }, Tally {}]

    for id in ["1", "2"] {
      before = prompt_of(lead, id).wording
      wording = Wording { ..before, description: "Tests each change." }
      expect lead.send(Server.features.reword(id, Edit.of(before, wording))) == wording
      expect rename_feature(lead, id, "MERGE QUEUE") fails e
        and e.message == "Another feature has that name."
    }

    taken = "Another department has that name."
    expect add_department(lead, "DEV   OPS") fails e and e.message == taken
    expect rename_department(lead, "2", "Dev Ops") fails e and e.message == taken
    rename_department(lead, "2", "Dev  Ops")
    rename_department(lead, "2", "Platform")
    rename_feature(lead, "1", "Merge train")
    expect lead.send(Server.departments.list()).map(it => it.name) == ["Dev Ops", "Platform"]
    expect tallies(lead, "2") == [Tally {}, Tally { delight: 1 }]
  })
}
