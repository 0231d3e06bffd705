// A lead can read each department's leading reading, and see whose it is, at any width. The
// numbered cases are from the ticket about five faults.
import test_tabs { BoundingBox, BrowserTab, css }
import server/scenarios { wait }
import ./answers { Survey, answer, small_survey }
import ./departments { add_department, engineer_in, rename_department }
import ./features { add_feature, rename_feature }
import ./main { play }
import ./rounds { rename_round, start_round }

// The name that's drawn for each tile of a row in the results table, or "" if there's none. That's
// its column's heading, or on a card the label that data_table draws before or above it.
fn names_of_tiles(tab: BrowserTab, row: Int) -> List<Text> {
  headings = tab.texts(css(".matrix thead th:nth-child(n + 3)"))
  if not headings.is_empty() { return headings }

  cells: Text = ".matrix tbody tr:nth-child({row}) .tile-cell"
  (boxes, tiles) = (tab.bounding_boxes(css(cells)), tab.bounding_boxes(css("{cells} .tile")))
  List.filled_by(tiles.size, i => {
    has_room = tiles[i].x - boxes[i].x >= 80.0 or tiles[i].y - boxes[i].y >= 16.0
    label = tab.attribute(css("{cells}:nth-child({i + 3})"), "data-label")
    if has_room { label else "" } else { "" }
  })
}

// This is the ticket's case 3.
test "each tile in the results table is named, on a tablet too" with scenarios, test_tabs {
  play(() => {
    Survey { lead, ann, .. } = small_survey()
    farm = add_feature(lead, "Farm")
    answer(ann, farm, :indifferent, :unhappy)
    answer(engineer_in(add_department(lead, "Data"), "di"), farm, :unhappy, :pleased)
    tab = lead.open_tab("/results")
    for width in [320, 639, 640, 667, 768, 769, 1280] {
      tab.resize(width, 800)
      expect tab.texts(css(".matrix .tile")) == [
        "Necessity Unwanted Tie, 1 each of 2, thin",
        "Unwanted 1 of 1, thin",
        "Necessity 1 of 1, thin",
        "No answers",
        "No answers",
        "No answers",
      ]

      for row in [1, 2] {
        expect (width, names_of_tiles(tab, row)) == (width, ["Everyone", "Data", "Web"])
      }
    }
  })
}

// A style sheet changes at whole rems, so these fall on each such width and just past it.
fn every_width() -> List<Int> {
  var widths = List<Int>()
  for width in 320..=1920 by 16 { widths.extend([width, width + 1]) }
  widths
}

test "each tile in the results table is named at every width, however many departments there are"
    with scenarios, test_tabs {
  set_time_limit(5m)
  play(() => {
    Survey { lead, cache, ann, .. } = small_survey()
    answer(ann, cache, :indifferent, :unhappy)
    units = List.filled_by(each(0, 4), number => Text("Unit {number}"))
    for name in units { _ = add_department(lead, name) }

    (tab, names) = (lead.open_tab("/results"), [Text("Everyone")] + units + [Text("Web")])
    var unnamed_at = List<Int>()
    for width in every_width() {
      tab.resize(width, 800)
      if names_of_tiles(tab, 1) != names { unnamed_at.push(width) }
    }

    expect unnamed_at == []
  })
}

// ## Long names

fn right_of(box: BoundingBox) -> F64 { box.x + box.width }

// Whether scrolling a table sideways can bring each of these parts wholly into sight, clear of a
// pinned column. No cell may cut off what's in it, and the page itself mustn't scroll sideways.
fn can_reach_all(tab: BrowserTab, table: Str, parts: Str) -> Bool {
  if tab.overflows_horizontally(css("html, {table} :is(td, th:not(:has(button)))")) { return false }
  targets = css("{table} :is({parts})")
  if not tab.overflows_horizontally(css(table)) { return true }

  end = right_of(tab.bounding_box(css(table)))
  start = right_of(tab.bounding_boxes(css("{table} td:first-child"))[0])
  for position in 0..tab.bounding_boxes(targets).size {
    tab.scroll_by(css(table), tab.bounding_boxes(targets)[position].x - start - 1.0, 0.0)
    wait(1s)
    box = tab.bounding_boxes(targets)[position]
    if box.x < start - 0.5 or right_of(box) > end + 0.5 { return false }
  }

  true
}

// This is the ticket's case 6.
test "a long department name leaves its tile in sight on a phone" with scenarios, test_tabs {
  set_time_limit(5m)
  play(() => {
    Survey { lead, cache, .. } = small_survey()
    (data, name) = (add_department(lead, "Data"), "Developer Experience and Infrastructure")
    rename_department(lead, data, name)
    _ = (add_department(lead, "W".repeat(40)), add_feature(lead, "Farm"))
    answer(engineer_in(data, "di"), cache, :indifferent, :unhappy)
    tab = lead.open_tab("/results")
    for width in [320, 360, 390] {
      tab.resize(width, 800)
      tab.visit("/results/{cache}")
      expect tab.texts(css(".by-department tr:has(.need-mark) :is(strong, .tile)"))
        == [name, "Necessity 1 of 1, thin"]
      expect can_reach_all(tab, ".by-department", ".needed, .need-mark")

      tab.visit("/results")
      expect names_of_tiles(tab, 1) == ["Everyone", name, "Web", "W".repeat(40)]
      expect tab.texts(css(".matrix .tile:has(.need-mark)")) == ["Necessity 1 of 1, thin"]
      expect can_reach_all(tab, ".matrix", ".needed, .need-mark")
    }
  })
}

// What a lead reads in each table that has a line or a column for each department.
table Breakdown | selector: Str    | parts: Str {
  results       | ".matrix"        | "th:nth-child(n + 3), .tile, .need-mark"
  feature       | ".by-department" | ".tile, .need-mark, td:last-child"
}

test "every name and figure of a department can be brought into sight, with the longest names"
    with scenarios, test_tabs {
  set_time_limit(5m)
  play(() => {
    Survey { lead, web, cache, ann } = small_survey()
    word = each("W", "WWWWWWWWW ")
    longest = word.repeat(80 / word.size)
    rename_feature(lead, cache, longest)
    rename_department(lead, web, longest[..40])
    rename_round(lead, longest[..40])
    answer(ann, cache, :indifferent, :unhappy)

    // A second department changes a card's layout, and a second round adds a column of tiles.
    if each(false, true) {
      start_round(lead, "M" + longest[..39])
      answer(ann, cache, :pleased, :unhappy)
      answer(engineer_in(add_department(lead, "Data"), "di"), cache, :unhappy, :pleased)
    }

    tab = lead.open_tab("/results")
    var hidden = List<Text>()
    for breakdown in Breakdown.all {
      tab.visit(if breakdown == :feature { "/results/{cache}" } else { "/results" })
      for width in [320, 390, 640, 768, 769, 1024, 1280, 1920] {
        tab.resize(width, 800)
        if not can_reach_all(tab, breakdown.selector, breakdown.parts) {
          hidden.push("{breakdown.name} at {width}")
        }
      }
    }

    expect hidden == []
  })
}
