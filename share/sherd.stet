// What's written down about a sherd. A form shows the message that follows each `where`.
import ./vessel { VesselId }

pub type SherdNumber = Int where 1 <= it <= 999_999, "Enter a sherd number from 1 to 999,999."

// Percentages are exact, so that rims which add up to 100 are never flagged by a rounding error.
pub type Percent = Decimal(1)

pub const whole_rim: Percent = 100

pub type Rim = Percent where 0 <= it <= 100, "Enter a percentage from 0 to 100."
pub type Label = Text where it.char_count() <= 60, "Keep this to 60 characters."
pub type Note = Text where it.char_count() <= 500, "Keep this to 500 characters."

// `context` is where the sherd was dug up, and `tray` is where it's kept now.
pub data Details { rim: Rim, context: Label = "", tray: Label = "", description: Note = "" }

// All that clusters and drawings need to know of a sherd.
pub data Piece { number: SherdNumber, rim: Rim, vessel: VesselId? = none }

// Gives "12.5%" or "40%".
pub fn percent(value: Percent) -> Text {
  digits: Text = "{value}"
  "{digits.strip_suffix(".0") else digits}%"
}

expect percent(12.5) == "12.5%" and percent(100) == "100%" and percent(0) == "0%"
