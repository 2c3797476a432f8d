// Whole pots, whose joins close into rings, as a browser draws them.
import test_tabs { BoundingBox, BrowserTab, css }
import server/scenarios
import ../share/sherd { Rim }
import ./lab { Lab, lab_with, reports }
import ./main { play }
import ./sherds

with scenarios, test_tabs

// The first ring is the rim, and each sherd joins the next in its ring and the one below it.
table Pot       | first: Int | around: Int | rings: Int | share: Rim | join_count: Int {
  bowl          | 1          | 6           | 2          | 16         | 18
  jar           | 1          | 10          | 4          | 10         | 70
  jar_from_1001 | 1001       | 10          | 4          | 10         | 70
}

fn Pot.size(self) -> Int { @around * @rings }

fn Pot.joins(self) -> List<(Int, Int)> {
  var joins = List<(Int, Int)>()
  for i in 0..@size() {
    next = i - i % @around + (i + 1) % @around
    joins.push((@first + min(i, next), @first + max(i, next)))
    if i + @around < @size() { joins.push((@first + i, @first + i + @around)) }
  }

  joins
}

fn lab_of(pot: Pot) -> Lab {
  lab = lab_with([])
  rows =
    List.filled_by(pot.size(), i => "{pot.first + i}, {if i < pot.around { pot.share } else { 0 }}")
  _ = lab.lead.send(Server.sherds.register_list(rows.join("\n")))
  reports(lab.cora, :joins, pot.joins())
  lab
}

// Where each sherd's number is written, from left to right.
fn numbers_in(tab: BrowserTab) -> List<(Int, BoundingBox)> {
  (texts, boxes) = (tab.texts(css(".sherd-number")), tab.bounding_boxes(css(".sherd-number")))
  List
    .filled_by(texts.size, i => (texts[i].to_int() else panic("it's a number"), boxes[i]))
    .sorted_by(((_, box)) => box.x.to_int_clamped(-99_999, 99_999))
}

test "a pot's rim is drawn in one row, in its order, with the body below" {
  pot = each(Pot.all)
  play(() => {
    tab = lab_of(pot).sam.open_tab("/")
    for address in ["/", "/clusters/{pot.first}"] {
      tab.visit(address)
      numbers = numbers_in(tab)
      top = numbers.filter(
        ((_, box)) => numbers.all(((_, other)) => box.y < other.y + other.height)
      )
      row = top.map(((number, _)) => number - pot.first)
      expect row.sorted() == List.filled_by(pot.around, i => i)
      for i in 1..row.size { expect [1, pot.around - 1].has((row[i] - row[i - 1]).abs()) }
    }

    expect tab.texts(css(".gauge")) == [if pot is :bowl { "96%" } else { "100%" }]
  })
}
