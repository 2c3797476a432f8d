import extra/data_table { Query }

type Width = Int where 1 <= it <= 6
type Style = plain | with_comma | padded(Width)

fn Style.write(self, number: SherdNumber) -> Text {
  match self {
    :plain => "{number}"
    :with_comma => number.with_commas()
    :padded(width) => number.zero_pad(width)
  }
}

test "a pair has every word of a search for it, however each number is written" (
  pair: Pair,
  low_style: Style,
  high_style: Style,
) {
  (low, high) = (low_style.write(pair.low), high_style.write(pair.high))
  for between in ["+", " + ", " +", "+ ", " "] {
    for search in ["{low}{between}{high}", "{high}{between}{low}"] {
      missed = Query { search }.search_words().filter(word => not of_pair(pair).contains(word))
      expect missed == []
    }
  }
}
