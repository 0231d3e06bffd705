// How scenes read the tables on Results, and its spreadsheet.
import test_tabs { BrowserTab, css }

// The tiles in a feature's row, for everyone and then for each department, as in "Both 2 of 3".
pub fn tiles_on(tab: BrowserTab, feature_id: Str) -> List<Text> {
  tab.texts(css(".matrix tr:has(a[href*='{feature_id}']) .tile"))
}

// Each row of the turnout, as in "Web: 1 of 2".
pub fn turnout_on(tab: BrowserTab) -> List<Text> {
  tab.texts(css(".turnout tbody td")).chunks(2).map(cells => cells.join(": "))
}

// Each line, as in "Cache / Thin | Web | Delight / Could… | Necessity / Now can't…".
pub fn changes_on(tab: BrowserTab) -> List<Text> {
  parts = ":is(a, .badge, strong, .tile b, .side-cell > small:not(.outdated))"
  List.filled_by(
    tab.count(css(".changes tbody tr")),
    row => [1, 2, 3, 4]
      .map(
        column => tab.texts(
          css(".changes tbody tr:nth-child({row + 1}) td:nth-child({column}) {parts}")
        ).join(" / ")
      )
      .join(" | "),
  )
}

// Downloads the spreadsheet, and returns its lines.
pub fn whole_sheet_on(tab: BrowserTab) -> List<Text> {
  tab.click("Download CSV")
  sheet = copy tab.downloads().last() else panic("nothing was downloaded")
  sheet.text().replace(`"`, "").lines().map(line => Text(line))
}

// The same, without the headings.
pub fn sheet_on(tab: BrowserTab) -> List<Text> { whole_sheet_on(tab)[1..] }
