// The register as a spreadsheet, for a site report or an archive.
import csv
import ../../src/sherds { Listed, SherdRow }

// Excel needs the mark at the start to read this as UTF-8.
pub fn as_csv(rows: [Listed]) -> Text {
  var sheet = csv.Writer.for_people(',', [
    :general, :general, :words, :words, :words, :general, :general, :words,
  ])
  sheet.write_row([
    "Sherd", "Rim (%)", "Found in", "Kept in", "Description", "Cluster", "Flagged", "Vessel",
  ])
  for row in rows {
    SherdRow { number, rim, context, tray, description } = row.sherd
    cluster = row.cluster else number
    flagged: Text = if row.is_flagged { "yes" } else { "no" }
    vessel = row.vessel?.name else ""
    sheet.write_row(["{number}", "{rim}", context, tray, description, "{cluster}", flagged, vessel])
  }

  "\u{feff}{sheet.take_text()}"
}
