// The words for what's known about how two sherds fit.
import fields
import json { Json }
import ./sherd { SherdNumber }

// Two different sherds. The lower number comes first, so that a pair has only one spelling.
pub data Pair { low: SherdNumber, high: SherdNumber } where low < high

pub Pair is Ordered
pub Pair is Json
pub Pair is fields.Fields

pub fn Pair.between(a: SherdNumber, b: SherdNumber) -> Pair? {
  claim (result is none) == (a == b)
  claim if result is some(pair) { (pair.low, pair.high) == (min(a, b), max(a, b)) }

  if a == b { none } else { Pair { low: min(a, b), high: max(a, b) } }
}

pub fn Pair.has(self, number: SherdNumber) -> Bool { @low == number or @high == number }

pub fn Pair.title(self) -> Text { "{@low} + {@high}" }

// What one person found when they tried the two together.
pub table Finding | label: Str {
  joins           | "Joins"
  might_join      | "Might join"
  no_join         | "Doesn't join"
}

// What a lead decides.
pub type Verdict = joins | no_join

// Where all of a pair's reports and rulings leave it. Only `joined` links the two sherds.
pub table Status | label: Str {
  joined         | "Joined"
  doubtful       | "Doubtful"
  failed         | "Failed"
  disputed       | "Disputed"
  untried        | "Untried"
}

// A pair that someone has reported on.
pub data Fit { pair: Pair, status: Status }

// Why a doubtful pair isn't suggested.
pub type Hold = flagged_cluster | too_much_rim | already_together | two_vessels
