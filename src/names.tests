// No two departments share a name, and nor do two features.
import unicode
import server/scenarios { TestClient }
import ./account { signed_in }
import ./departments { add_department, rename_department }
import ./features { add_feature, rename_feature }
import ./main { play }

// These are all different names, however they're typed.
table Name | plain: Str {
  spaced   | "Dev Ops"
  joined   | "DevOps"
  accented | "Dév Ops"
  cyrillic | "D\u{435}v Ops"
}

table Gap  | typed: Str {
  space    | " "
  tab      | "\t"
  no_break | "\u{a0}"
  narrow   | "\u{202f}"
  wide     | "\u{3000}"
}

table Unseen      | typed: Char {
  zero_width      | '\u{200b}'
  joiner          | '\u{2060}'
  byte_order_mark | '\u{feff}'
  soft_hyphen     | '\u{ad}'
}

type Gaps = List<Gap> where 1 <= it.size <= 3
type Insertions = List<(u8, Unseen)> where it.size <= 3

// One of the ways to type a name.
data Spelling {
  name: Name,
  gaps: Gaps,
  insertions: Insertions,
  is_padded: Bool,
  is_upper: Bool,
  has_loose_accents: Bool,
}

fn Spelling.typed(self) -> Text {
  var text = Text(if @is_padded { " {@name.plain} " } else { @name.plain })
  text = text.replace(" ", @gaps.map(gap => gap.typed).join(""))
  if @is_upper { text = unicode.upper(text) }
  if @has_loose_accents { text = unicode.nfd(text) }
  var letters = List<Text>()
  for letter in text.chars { letters.push("{letter}") }
  for (at, unseen) in @insertions { letters.insert(at % (letters.size + 1), "{unseen.typed}") }
  letters.join("")
}

type Listing = departments | features

// Renames the row that has this id, or adds one if there's no id. Returns the row's id.
fn Listing.save(self, team: TestClient, id: Text?, name: Str) -> Text {
  known = id else {
    return if self is :features { add_feature(team, name) } else { add_department(team, name) }
  }

  if self is :features {
    rename_feature(team, known, name)
  } else {
    rename_department(team, known, name)
  }

  known
}

// Each step's number picks one of the rows so far, or a new one.
type Steps = List<(u8, Spelling)> where it.size <= 8

test "a name is refused just when it's another's, however either was typed" (
  listing: Listing,
  steps: Steps,
) with scenarios {
  set_time_limit(5m)
  play(() => {
    lead = signed_in("lead")
    var listed = Map<Text, Name>()
    for (pick, spelling) in steps {
      id = copy listed.keys().get(pick % (listed.size + 1))
      if listed.any((other, name) => other != id and name == spelling.name) {
        expect listing.save(lead, id, spelling.typed()) fails e
          and e.message.ends_with("has that name.")
      } else {
        listed[listing.save(lead, id, spelling.typed())] = spelling.name
      }
    }
  })
}
