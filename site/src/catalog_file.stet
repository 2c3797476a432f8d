// The standing vessels as a spreadsheet.
import csv
import fields
import ../../share/sherd { Percent }
import ../../share/vessel { VesselId }
import ../../src/vessels { VesselRow }

// A vessel as it's written out, both on the screen and in the file.
pub data Line {
  id: VesselId,
  name: Text,
  sherds: Text,
  rim: Percent,
  places: Text,
  awaiting_count: Int,
}

pub Line is fields.Fields

// These lists have semicolons, since a place can have a comma, and a spreadsheet may take
// "11, 12, 13" for a date.
pub fn Line.new(row: VesselRow) -> Line {
  VesselRow { id, name, sherds, rim, places, awaiting_count } = row
  Line {
    id,
    name,
    sherds: sherds.map(number => "{number}").join("; "),
    rim,
    places: places.join("; "),
    awaiting_count,
  }
}

// Excel needs the mark at the start to read this as UTF-8.
pub fn as_csv(lines: [Line]) -> Text {
  var sheet = csv.Writer.for_people(',', [:words, :words, :general, :words])
  sheet.write_row(["Vessel", "Sherds", "Rim (%)", "Found in", "Awaiting acceptance"])
  for Line { name, sherds, rim, places, awaiting_count, .. } in lines {
    sheet.write_row([name, sherds, "{rim}", places, "{awaiting_count}"])
  }

  "\u{feff}{sheet.take_text()}"
}
