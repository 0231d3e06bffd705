// The results as a spreadsheet, with a row for each feature in each department.
import browser
import csv
import ../../share/readings { Reading }
import ../../share/tally { Tally }
import ../../src/results { FeatureResult, Report }
import ./words { reading_label, status_label }

pub fn download_results(report: Report) {
  // Excel needs this first character to read the rest as UTF-8.
  Files.download(File(["\u{feff}{results_sheet(report)}"], "results.csv"))
}

fn results_sheet(report: Report) -> Text {
  var headings: List<Text> = [
    "Feature",
    "Status",
    "Department",
    "Leading reading",
    "Can't live without it",
  ]
  for reading in Reading.all { headings.push(reading_label(reading)) }
  headings.push(reading_label(none))
  headings.push("Warnings")
  headings.push("Round")

  // A spreadsheet might turn a round called 3-4 into a date. Counts are written as they are.
  var sheet = csv.Writer.for_people(',', List.filled(headings.size, csv.ColumnFormat.words))
  sheet.write_row(headings)

  for feature in report.features {
    for department in feature.departments {
      names: List<Text> = [
        feature.prompt.wording.name,
        status_label(feature.prompt),
        department.name,
      ]
      notes: List<Text> = [warnings(feature, department.tally), report.round.name]
      sheet.write_row(names + tally_cells(department.tally) + notes)
    }
  }

  sheet.take_text()
}

fn tally_cells(tally: Tally) -> List<Text> {
  var cells: List<Text> = [
    tally.leading().map(reading => Text(reading_label(reading))).join(" / "),
    if tally.counted() == 0 {
      "unknown"
    } else if tally.cannot_live_without() {
      "yes"
    } else {
      "no"
    },
  ]

  for reading in Reading.all { cells.push("{tally.count(reading)}") }
  cells.push("{tally.set_aside}")
  cells
}

fn warnings(feature: FeatureResult, tally: Tally) -> Text {
  var found = List<Text>()
  if tally.is_thin() { found.push("thin") }
  if feature.outdated > 0 { found.push("reworded since") }
  found.join(" / ")
}
