// How the screens fit the window, from a phone's to a wide one.
import calls { Seen }
import test_tabs { BoundingBox, BrowserTab, css }
import server/scenarios { becomes_true, wait }
import ./answers { Survey, answer, small_survey }
import ./begun { begin_over_necessity }
import ./decisions { deciding }
import ./departments { add_department, engineer_in, rename_department }
import ./features { Wording, add_feature, prompt_of, rename_feature }
import ./main { play }
import ./people { invited }
import ./rounds { answered_survey, rename_round, start_round }
import ./screens { screens_for }

fn right_of(box: BoundingBox) -> F64 { box.x + box.width }

fn fits_across(inner: BoundingBox, left: F64, right: F64) -> Bool {
  left <= inner.x and right_of(inner) <= right
}

fn is_inside(inner: BoundingBox, outer: BoundingBox) -> Bool {
  fits_across(inner, outer.x, right_of(outer))
    and outer.y <= inner.y
    and inner.y + inner.height <= outer.y + outer.height
}

// ## The results table

// The name that's drawn for each tile of a row in the results table, or "" if there's none. That's
// its column's heading, or on a card the label that data_table draws before or above it.
fn names_of_tiles(tab: BrowserTab, row: Int) -> List<Text> {
  headings = tab.texts(css(".matrix thead th:nth-child(n + 3)"))
  if not headings.is_empty() { return headings }

  cells: Text = ".matrix tbody tr:nth-child({row}) .tile-cell"
  (boxes, tiles) = (tab.bounding_boxes(css(cells)), tab.bounding_boxes(css("{cells} .tile")))
  List.filled_by(tiles.size, i => {
    has_room = tiles[i].x - boxes[i].x >= 80.0 or tiles[i].y - boxes[i].y >= 16.0
    label = tab.attribute(css("{cells}:nth-child({i + 3})"), "data-label")
    if has_room { label else "" } else { "" }
  })
}

test "each tile in the results table is named, on a tablet too" with scenarios, test_tabs {
  play(() => {
    Survey { lead, ann, .. } = small_survey()
    farm = add_feature(lead, "Farm")
    answer(ann, farm, :indifferent, :unhappy)
    answer(engineer_in(add_department(lead, "Data"), "di"), farm, :unhappy, :pleased)
    tab = lead.open_tab("/results")
    for width in [320, 639, 640, 667, 768, 769, 1280] {
      tab.resize(width, 800)
      expect tab.texts(css(".matrix .tile")) == [
        "Necessity Unwanted Tie, 1 each of 2, thin",
        "Unwanted 1 of 1, thin",
        "Necessity 1 of 1, thin",
        "No answers",
        "No answers",
        "No answers",
      ]

      for row in [1, 2] {
        expect (width, names_of_tiles(tab, row)) == (width, ["Everyone", "Data", "Web"])
      }
    }
  })
}

// A style sheet changes at whole rems, so these fall on each such width and just past it.
fn every_width() -> List<Int> {
  var widths = List<Int>()
  for width in 320..=1920 by 16 { widths.extend([width, width + 1]) }
  widths
}

test "each tile in the results table is named at every width, however many departments there are"
    with scenarios, test_tabs {
  set_time_limit(5m)
  play(() => {
    Survey { lead, cache, ann, .. } = small_survey()
    answer(ann, cache, :indifferent, :unhappy)
    units = List.filled_by(each(0, 4), number => Text("Unit {number}"))
    for name in units { _ = add_department(lead, name) }

    (tab, names) = (lead.open_tab("/results"), [Text("Everyone")] + units + [Text("Web")])
    var unnamed_at = List<Int>()
    for width in every_width() {
      tab.resize(width, 800)
      if names_of_tiles(tab, 1) != names { unnamed_at.push(width) }
    }

    expect unnamed_at == []
  })
}

test "with twelve departments, the table names the one in need and says that there are more"
    with scenarios, test_tabs {
  play(() => {
    Survey { lead, cache, ann, .. } = small_survey()
    answer(ann, cache, :indifferent, :unhappy)
    tab = lead.open_tab("/results")
    tab.resize(1280, 800)
    window = BoundingBox { x: 0.0, y: 0.0, width: 1280.0, height: 800.0 }
    expect not tab.is_visible("More departments")

    for number in 1..=11 { _ = add_department(lead, "Unit {number}") }
    expect becomes_true(15s, () => tab.is_visible("12 departments, more than fit"))
    (needed_by, web) = (css(".matrix tbody td:nth-child(2)"), css(".matrix thead th", text: "Web"))
    expect tab.texts(needed_by) == ["Web"] and not is_inside(tab.bounding_box(web), window)
    expect is_inside(tab.bounding_box(needed_by), window)
    expect is_inside(tab.bounding_box(css(".more-departments")), window)

    for _ in 0..2 {
      tab.click("More departments")
      wait(1s)
    }

    expect is_inside(tab.bounding_box(web), window) and tab.is_disabled("More departments")
    tab.click("Scroll back")
    expect becomes_true(2s, () => tab.is_enabled("More departments"))

    // A phone has a card for each feature, with every department on it.
    tab.resize(390, 800)
    expect becomes_true(2s, () => not tab.is_visible("More departments"))
  })
}

// ## Long names

// Whether scrolling a table sideways can bring each of these parts wholly into sight, clear of a
// pinned column. No cell may cut off what's in it, and the page itself mustn't scroll sideways.
fn can_reach_all(tab: BrowserTab, table: Str, parts: Str) -> Bool {
  if tab.overflows_horizontally(css("html, {table} :is(td, th:not(:has(button)))")) { return false }
  targets = css("{table} :is({parts})")
  if not tab.overflows_horizontally(css(table)) { return true }

  end = right_of(tab.bounding_box(css(table)))
  start = right_of(tab.bounding_boxes(css("{table} td:first-child"))[0])
  for position in 0..tab.bounding_boxes(targets).size {
    tab.scroll_by(css(table), tab.bounding_boxes(targets)[position].x - start - 1.0, 0.0)
    wait(1s)
    box = tab.bounding_boxes(targets)[position]
    if not fits_across(box, start - 0.5, end + 0.5) { return false }
  }

  true
}

test "a long department name leaves its tile in sight on a phone" with scenarios, test_tabs {
  set_time_limit(5m)
  play(() => {
    Survey { lead, cache, .. } = small_survey()
    (data, name) = (add_department(lead, "Data"), "Developer Experience and Infrastructure")
    rename_department(lead, data, name)
    _ = (add_department(lead, "W".repeat(40)), add_feature(lead, "Farm"))
    answer(engineer_in(data, "di"), cache, :indifferent, :unhappy)
    tab = lead.open_tab("/results")
    for width in [320, 360, 390] {
      tab.resize(width, 800)
      tab.visit("/results/{cache}")
      expect tab.texts(css(".by-department tr:has(.need-mark) :is(strong, .tile)"))
        == [name, "Necessity 1 of 1, thin"]
      expect can_reach_all(tab, ".by-department", ".needed, .need-mark")

      tab.visit("/results")
      expect names_of_tiles(tab, 1) == ["Everyone", name, "Web", "W".repeat(40)]
      expect tab.texts(css(".matrix .tile:has(.need-mark)")) == ["Necessity 1 of 1, thin"]
      expect can_reach_all(tab, ".matrix", ".needed, .need-mark")
    }
  })
}

// What a lead reads in each table that has a line or a column for each department.
table Breakdown | selector: Str    | parts: Str {
  results       | ".matrix"        | "th:nth-child(n + 3), .tile, .need-mark"
  feature       | ".by-department" | ".tile, .need-mark, td:last-child"
}

test "every name and figure of a department can be brought into sight, with the longest names"
    with scenarios, test_tabs {
  set_time_limit(5m)
  play(() => {
    Survey { lead, web, cache, ann } = small_survey()
    word = each("W", "WWWWWWWWW ")
    longest = word.repeat(80 / word.size)
    rename_feature(lead, cache, longest)
    rename_department(lead, web, longest[..40])
    rename_round(lead, longest[..40])
    answer(ann, cache, :indifferent, :unhappy)

    // A second department changes a card's layout, and a second round adds a column of tiles.
    if each(false, true) {
      start_round(lead, "M" + longest[..39])
      answer(ann, cache, :pleased, :unhappy)
      answer(engineer_in(add_department(lead, "Data"), "di"), cache, :unhappy, :pleased)
    }

    tab = lead.open_tab("/results")
    var hidden = List<Text>()
    for breakdown in Breakdown.all {
      tab.visit(if breakdown == :feature { "/results/{cache}" } else { "/results" })
      for width in [320, 390, 640, 768, 769, 1024, 1280, 1920] {
        tab.resize(width, 800)
        if not can_reach_all(tab, breakdown.selector, breakdown.parts) {
          hidden.push("{breakdown.name} at {width}")
        }
      }
    }

    expect hidden == []
  })
}

// ## Two rounds side by side

test "an earlier round's column pushes none of a feature's counts out of sight"
    with scenarios, test_tabs {
  play(() => {
    Survey { lead, web, cache, ann } = answered_survey()
    start_round(lead, "Winter")
    rename_department(lead, web, "Frontend")
    answer(ann, cache, :indifferent, :unhappy)
    answer(engineer_in(add_department(lead, "Data"), "bo"), cache, :unhappy, :pleased)
    tab = lead.open_tab("/results/{cache}")
    tab.resize(1280, 800)
    expect tab.is_visible("In Round 1") and not tab.overflows_horizontally(css(".by-department"))
  })
}

test "the whole mark is shown on either side of a change, and the two tiles are equally wide"
    with scenarios, test_tabs {
  set_time_limit(5m)
  play(() => {
    Survey { lead, web, cache, ann } = answered_survey()

    // Long names squeeze the tiles, and the earlier side then has a mark too.
    is_crowded = each(false, true)
    if is_crowded {
      rename_round(lead, "W".repeat(40))
      rename_department(lead, web, "W".repeat(40))
      rename_feature(lead, cache, "W".repeat(80))
      answer(ann, cache, :pleased, :unhappy)
    }

    start_round(lead, "Autumn")
    answer(ann, cache, :indifferent, :unhappy)
    tab = lead.open_tab("/results")
    for width in [1280, 1920, 900, 700, 640, 390, 352, 320] {
      tab.resize(width, 800)
      tiles = tab.bounding_boxes(css(".changes .tile"))
      expect tiles.size == 2 and (tiles[0].width - tiles[1].width).abs() < 0.5

      // A cell cuts off what sticks out of it, and so does the table.
      marks = tab.bounding_boxes(css(".changes .need-mark"))
      cells = tab.bounding_boxes(css(".changes td:has(.need-mark)"))
      expect marks.size == 1 + Int(is_crowded)
      for i, mark in marks {
        expect is_inside(mark, tab.bounding_box(css(".changes")))
        expect is_inside(mark, cells[i])
      }

      expect not tab.overflows_horizontally(css(".changes"))
    }
  })
}

// ## Whole screens on a phone

// The addresses at which the page has to be scrolled sideways.
fn too_wide(tab: BrowserTab, addresses: [Text]) -> List<Text> {
  var found = List<Text>()
  for address in addresses {
    tab.visit(address)
    if tab.overflows_horizontally(css("html")) { found.push(address) }
  }

  found
}

test "every screen fits a phone, with the longest words and a hundred features"
    with scenarios, test_tabs {
  set_time_limit(5m)
  play(() => {
    (lead, _) = invited("w".repeat(50), :lead)
    (name, remark) = ("W".repeat(80), "W".repeat(500))
    lead.send(Server.departments.choose(add_department(lead, "W".repeat(40))))
    id = lead.send(Server.features.add(Wording { name, description: remark, kind: :existing }))
    for number in 1..100 { _ = add_feature(lead, "Feature {number}") }
    answer(lead, id, :pleased, :unhappy, comment: remark)

    // The answer is left behind in that department, and so has a mark with its name.
    lead.send(deciding(lead, id, :provide, note: remark))
    lead.send(Server.departments.choose(add_department(lead, "M".repeat(40))))
    if each(true, false) {
      lead.send(Server.decisions.reopen(Seen.of(prompt_of(lead, id))))
    }

    tab = lead.open_tab("/account")
    tab.resize(390, 800)
    expect too_wide(tab, screens_for(tab, id)) == []
  })
}

test "every screen fits a phone in a later round, with the longest names"
    with scenarios, test_tabs {
  set_time_limit(5m)
  play(() => {
    Survey { lead, web, cache, ann } = small_survey()
    queue = add_feature(lead, "Queue")
    lead.send(Server.departments.choose(web))
    rename_department(lead, web, "W".repeat(40))
    rename_round(lead, "W".repeat(40))
    for number in 1..12 { _ = add_department(lead, "Unit {number}") }
    for id in [cache, queue] { answer(lead, id, :indifferent, :unhappy) }
    lead.send(deciding(lead, queue, :provide))

    start_round(lead, "M".repeat(40))
    answer(ann, cache, :pleased, :indifferent)
    answer(lead, cache, :indifferent, :indifferent)
    rename_feature(lead, cache, "W".repeat(80))

    tab = lead.open_tab("/account")
    tab.resize(390, 800)
    closed: List<Text> = ["/results?round=1", "/results/{cache}?round=1"]
    expect too_wide(tab, screens_for(tab, cache) + closed) == []

    // A table could hide its overflow from the page, by scrolling.
    tab.visit("/results")
    expect tab.count(css(".changes tbody tr")) == 1
    for part in [".round-picker", ".turnout", ".changes"] {
      box = tab.bounding_box(css(part))
      expect box.x >= 0.0 and box.x + box.width <= 390.0
    }

    expect [".turnout", ".changes"].filter(part => tab.overflows_horizontally(css(part))) == []
    tab.click("Manage rounds")
    tab.click("Start the next round")
    expect not tab.overflows_horizontally(css("dialog"))
  })
}

test "a phone shows all of a feature's name, even if it has no spaces" with scenarios, test_tabs {
  play(() => {
    survey = small_survey()
    id = add_feature(survey.lead, "experimental_remote_cache_compression")
    tab = survey.ann.open_tab("/answer/{id}")
    tab.resize(390, 800)
    expect not tab.overflows_horizontally(css("html"))
  })
}

// ## A begun answer whose round has closed

test "a listed answer is in line with the form, in a box of its own" with scenarios, test_tabs {
  play(() => {
    survey = small_survey()
    tab = begin_over_necessity(survey)
    start_round(survey.lead, "Autumn")
    tab.reload()
    for width in [320, 768, 1280, 1920] {
      tab.resize(width, 800)
      (notice, form) = (tab.bounding_box(css("main > .draft")), tab.bounding_box(css("main form")))
      expect notice.x == form.x and notice.width == form.width
      expect fits_across(tab.bounding_box(css(".draft dl")), form.x + 8.0, right_of(form) - 8.0)
    }
  })
}

test "a begun comment that's one long word fits a phone when it's listed"
    with scenarios, test_tabs {
  play(() => {
    survey = small_survey()
    tab = begin_over_necessity(survey)
    tab.type("Anything to add?", "W".repeat(60))
    start_round(survey.lead, "Autumn")
    tab.resize(320, 800)
    tab.reload()
    expect tab.is_visible("W".repeat(60)) and not tab.overflows_horizontally(css("html"))
  })
}
