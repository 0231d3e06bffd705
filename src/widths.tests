// A lead can read each department's leading reading, and see whose it is, at any width.
import test_tabs { BrowserTab, css }
import server/scenarios
import ./answers { Survey, answer, small_survey }
import ./departments { add_department, engineer_in }
import ./features { add_feature }
import ./main { play }

// The name that's drawn for each tile of a row in the results table, or "" if there's none. That's
// the heading above it, or on a card the label that data_table draws in the space before it.
fn names_of_tiles(tab: BrowserTab, row: Int) -> List<Text> {
  cells: Text = ".matrix tbody tr:nth-child({row}) .tile-cell"
  (boxes, tiles) = (tab.bounding_boxes(css(cells)), tab.bounding_boxes(css("{cells} .tile")))
  is_card = boxes[1].y > boxes[0].y
  List.filled_by(tiles.size, position => {
    column: Text = ":nth-child({position + 3})"
    if is_card {
      has_room = tiles[position].x - boxes[position].x >= 80.0
      if has_room { tab.attribute(css(cells + column), "data-label") else "" } else { "" }
    } else {
      heading = css(".matrix thead th{column}")
      is_above = (tab.bounding_box(heading).x - boxes[position].x).abs() < 1.0
      if is_above { tab.texts(heading).join("") } else { "" }
    }
  })
}

// This is the ticket's case 3.
test "each tile in the results table is named, on a tablet too" with scenarios, test_tabs {
  play(() => {
    Survey { lead, ann, .. } = small_survey()
    farm = add_feature(lead, "Farm")
    answer(ann, farm, :indifferent, :unhappy)
    answer(engineer_in(add_department(lead, "Data"), "di"), farm, :unhappy, :pleased)
    tab = lead.open_tab("/results")
    for width in [320, 639, 640, 667, 768, 769, 1280] {
      tab.resize(width, 800)
      expect tab.texts(css(".matrix .tile")) == [
        "Necessity Unwanted Tie, 1 each of 2, thin",
        "Unwanted 1 of 1, thin",
        "Necessity 1 of 1, thin",
        "No answers",
        "No answers",
        "No answers",
      ]

      for row in [1, 2] {
        expect (width, names_of_tiles(tab, row)) == (width, ["Everyone", "Data", "Web"])
      }
    }
  })
}
