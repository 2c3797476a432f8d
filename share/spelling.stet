// The ways that people write a sherd's number. Whatever reads one or searches for one comes here,
// so that no screen misses a sherd that another would find.
import unicode
import ./fit { Pair }
import ./sherd { SherdNumber }

// Reads 1234, 001234 or 1,234, in the digits of any script.
pub fn number_in(text: Str) -> SherdNumber? {
  var plain = ""
  for letter in unicode.trim(text).chars {
    if unicode.digit_value(letter) is some(digit) {
      plain.add("{digit}")
    } else {
      plain.push_char(letter)
    }
  }

  number = try SherdNumber.of(try plain.replace(",", "").to_int())
  if plain.has(',') and plain != number.with_commas() { none } else { number }
}

// A table's search matches any part of a word, so the longest run of zeros stands for the rest.
pub fn of_number(number: SherdNumber) -> Text { "{number.zero_pad(6)} {number.with_commas()}" }

// This has the pair as one word, in both orders. A search for "1 + 29" finds its three parts there.
pub fn of_pair(pair: Pair) -> Text {
  var found = List<Text>()
  for (first, second) in [(pair.low, pair.high), (pair.high, pair.low)] {
    // The longest run of zeros stands for the rest before the plus, but not after it.
    for ending in Set.of(List.filled_by(6, i => second.zero_pad(i + 1)) + [second.with_commas()]) {
      found.push("{first.zero_pad(6)}+{ending}")
      if first >= 1000 { found.push("{first.with_commas()}+{ending}") }
    }
  }

  found.join(" ")
}

test number_in {
  " 007 "     => 7
  "999,999"   => 999_999
  "１２"      => 12
  "12,34"     => none
  "1,000,000" => none
  "0"         => none
  "7a"        => none
}
