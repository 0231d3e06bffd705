// A lead can read each department's leading reading, and see whose it is, at any width.
import test_tabs { BoundingBox, BrowserTab, css }
import server/scenarios { wait }
import ./answers { Survey, answer, small_survey }
import ./departments { add_department, engineer_in, rename_department }
import ./features { add_feature }
import ./main { play }

// The name that's drawn for each tile of a row in the results table, or "" if there's none. That's
// its column's heading, or on a card the label that data_table draws before or above it.
fn names_of_tiles(tab: BrowserTab, row: Int) -> List<Text> {
  headings = tab.texts(css(".matrix thead th:nth-child(n + 3)"))
  if not headings.is_empty() { return headings }

  cells: Text = ".matrix tbody tr:nth-child({row}) .tile-cell"
  (boxes, tiles) = (tab.bounding_boxes(css(cells)), tab.bounding_boxes(css("{cells} .tile")))
  List.filled_by(tiles.size, i => {
    has_room = tiles[i].x - boxes[i].x >= 80.0 or tiles[i].y - boxes[i].y >= 16.0
    label = tab.attribute(css("{cells}:nth-child({i + 3})"), "data-label")
    if has_room { label else "" } else { "" }
  })
}

// This is the ticket's case 3.
test "each tile in the results table is named, on a tablet too" with scenarios, test_tabs {
  play(() => {
    Survey { lead, ann, .. } = small_survey()
    farm = add_feature(lead, "Farm")
    answer(ann, farm, :indifferent, :unhappy)
    answer(engineer_in(add_department(lead, "Data"), "di"), farm, :unhappy, :pleased)
    tab = lead.open_tab("/results")
    for width in [320, 639, 640, 667, 768, 769, 1280] {
      tab.resize(width, 800)
      expect tab.texts(css(".matrix .tile")) == [
        "Necessity Unwanted Tie, 1 each of 2, thin",
        "Unwanted 1 of 1, thin",
        "Necessity 1 of 1, thin",
        "No answers",
        "No answers",
        "No answers",
      ]

      for row in [1, 2] {
        expect (width, names_of_tiles(tab, row)) == (width, ["Everyone", "Data", "Web"])
      }
    }
  })
}

// A style sheet changes at whole rems, so these fall on each such width and just past it.
fn every_width() -> List<Int> {
  var widths = List<Int>()
  for width in 320..=1920 by 16 { widths.extend([width, width + 1]) }
  widths
}

test "each tile in the results table is named at every width, however many departments there are"
    with scenarios, test_tabs {
  set_time_limit(5m)
  play(() => {
    Survey { lead, cache, ann, .. } = small_survey()
    answer(ann, cache, :indifferent, :unhappy)
    units = List.filled_by(each(0, 4), number => Text("Unit {number}"))
    for name in units { _ = add_department(lead, name) }

    (tab, names) = (lead.open_tab("/results"), [Text("Everyone")] + units + [Text("Web")])
    var unnamed_at = List<Int>()
    for width in every_width() {
      tab.resize(width, 800)
      if names_of_tiles(tab, 1) != names { unnamed_at.push(width) }
    }

    expect unnamed_at == []
  })
}

// ## Long names

fn right_of(box: BoundingBox) -> F64 { box.x + box.width }

// Whether scrolling a table sideways can bring all of `part` into sight, clear of a pinned column.
fn can_be_reached(tab: BrowserTab, table: Str, part: Str) -> Bool {
  (target, first_cell) = (css("{table} {part}"), css("{table} tbody tr:first-child td:first-child"))
  frame = tab.bounding_box(css(table))
  is_card = tab.texts(css("{table} thead th")).is_empty()
  start = if is_card { frame.x } else { right_of(tab.bounding_box(first_cell)) }
  if tab.overflows_horizontally(css(table)) {
    tab.scroll_by(css(table), tab.bounding_box(target).x - start - 1.0, 0.0)
    wait(1s)
  }

  // A tile's mark sticks out of it.
  tab.bounding_boxes(css("{table} {part}, {table} {part} .need-mark")).all(box => {
    start <= box.x + 0.5 and right_of(box) <= right_of(frame) + 0.5
  })
}

// Whether nothing in the table's cells is cut off, and the page doesn't scroll sideways.
fn is_uncut(tab: BrowserTab, table: Str) -> Bool {
  not tab.overflows_horizontally(css("html, {table} :is(th, td)"))
}

// This is the ticket's case 6.
test "a long department name leaves its tile in sight on a phone" with scenarios, test_tabs {
  set_time_limit(5m)
  play(() => {
    Survey { lead, cache, .. } = small_survey()
    (data, name) = (add_department(lead, "Data"), "Developer Experience and Infrastructure")
    rename_department(lead, data, name)
    _ = (add_department(lead, "W".repeat(40)), add_feature(lead, "Farm"))
    answer(engineer_in(data, "di"), cache, :indifferent, :unhappy)
    tab = lead.open_tab("/results")
    for width in [320, 360, 390] {
      tab.resize(width, 800)
      tab.visit("/results/{cache}")
      expect tab.texts(css(".by-department tr:has(.need-mark) :is(strong, .tile)"))
        == [name, "Necessity 1 of 1, thin"]
      expect can_be_reached(tab, ".by-department", ".needed") and is_uncut(tab, ".by-department")

      tab.visit("/results")
      expect names_of_tiles(tab, 1) == ["Everyone", name, "Web", "W".repeat(40)]
      expect tab.texts(css(".matrix .tile:has(.need-mark)")) == ["Necessity 1 of 1, thin"]
      expect can_be_reached(tab, ".matrix", ".needed") and is_uncut(tab, ".matrix")
    }
  })
}
