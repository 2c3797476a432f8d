// Whole pots, whose joins close into rings, as a browser draws them.
import test_tabs { BoundingBox, BrowserTab, css }
import server/scenarios { wait }
import ../share/fit { Pair }
import ../share/sherd { Rim }
import ../share/strokes { Dot, dots_along }
import ./lab { Lab, accepts, lab_with, reports }
import ./main { play }
import ./pairs
import ./sherds
import ./vessels

with scenarios, test_tabs

// The first ring is the rim, and each sherd joins the next in its ring and the one below it.
table Pot       | first: Int | around: Int | rings: Int | share: Rim | join_count: Int {
  bowl          | 1          | 6           | 2          | 16         | 18
  jar           | 1          | 10          | 4          | 10         | 70
  jar_from_1001 | 1001       | 10          | 4          | 10         | 70
}

fn Pot.size(self) -> Int { @around * @rings }

fn Pot.joins(self) -> List<(Int, Int)> {
  var joins = List<(Int, Int)>()
  for i in 0..@size() {
    next = i - i % @around + (i + 1) % @around
    joins.push((@first + min(i, next), @first + max(i, next)))
    if i + @around < @size() { joins.push((@first + i, @first + i + @around)) }
  }

  joins
}

fn lab_of(pot: Pot) -> Lab {
  lab = lab_with([])
  rows =
    List.filled_by(pot.size(), i => "{pot.first + i}, {if i < pot.around { pot.share } else { 0 }}")
  _ = lab.lead.send(Server.sherds.register_list(rows.join("\n")))
  reports(lab.cora, :joins, pot.joins())
  lab
}

// Where each sherd's number is written, from left to right.
fn numbers_in(tab: BrowserTab) -> List<(Int, BoundingBox)> {
  (texts, boxes) = (tab.texts(css(".sherd-number")), tab.bounding_boxes(css(".sherd-number")))
  List
    .filled_by(texts.size, i => (texts[i].to_int() else panic("it's a number"), boxes[i]))
    .sorted_by(((_, box)) => box.x.to_int_clamped(-99_999, 99_999))
}

test "a pot's rim is drawn in one row, in its order, with the body below" {
  pot = each(Pot.all)
  set_time_limit(2m)
  play(() => {
    tab = lab_of(pot).sam.open_tab("/")
    for address in ["/", "/clusters/{pot.first}"] {
      tab.visit(address)
      numbers = numbers_in(tab)
      top = numbers.filter(
        ((_, box)) => numbers.all(((_, other)) => box.y < other.y + other.height)
      )
      row = top.map(((number, _)) => number - pot.first)
      expect row.sorted() == List.filled_by(pot.around, i => i)
      for i in 1..row.size { expect [1, pot.around - 1].has((row[i] - row[i - 1]).abs()) }
    }

    expect tab.texts(css(".gauge")) == [if pot is :bowl { "96%" } else { "100%" }]
  })
}

fn center_of(box: BoundingBox) -> Dot {
  Dot { x: box.x + box.width / 2.0, y: box.y + box.height / 2.0 }
}

// Where the drawing's own origin is on the screen, and how much it's enlarged by.
data Placement { origin: Dot, scale: F64 }

fn placement_of(tab: BrowserTab) -> Placement {
  frame = (tab.attribute(css(".drawing"), "viewBox") else "").words()
    .list()
    .filter_map(it => it.to_float())
  [left, top, width, height] = frame else panic("it has a frame")
  numbers = numbers_in(tab)
  ends = [numbers[0], numbers[numbers.size - 1]]
  drawn = ends.map(
    ((number, _)) => tab.attribute(css(".sherd-number", text: "{number}"), "x")?.to_float()
      else panic("it has an x")
  )
  scale = (center_of(ends[1].1).x - center_of(ends[0].1).x) / (drawn[1] - drawn[0])
  middle = center_of(tab.bounding_box(css(".drawing")))
  Placement {
    origin: Dot {
      x: middle.x - (left + width / 2.0) * scale,
      y: middle.y - (top + height / 2.0) * scale,
    },
    scale,
  }
}

test "each of a pot's joins is drawn between its own sherds, and covers no number or share" {
  pot = each(Pot.all)
  set_time_limit(2m)
  play(() => {
    tab = lab_of(pot).sam.open_tab("/clusters/{pot.first}")
    expect tab.count(css(".drawing .bridge")) == pot.join_count
    (Placement { origin, scale }, numbers) = (placement_of(tab), numbers_in(tab))
    labels = tab.bounding_boxes(css(".drawing text"))
    expect labels.size == pot.size() + pot.around
    for (low, high) in pot.joins() {
      path = tab.attribute(css(".bridge[aria-label='{low} + {high}: joined']"), "d") else ""
      dots =
        dots_along(path).map(it => Dot { x: origin.x + it.x * scale, y: origin.y + it.y * scale })
      covered = labels.count(box => {
        (near, far) =
          (Dot { x: box.x, y: box.y }, Dot { x: box.x + box.width, y: box.y + box.height })
        dots.any(dot => dot.distance_to_box(near, far) < 3.5 * scale)
      })

      expect (low, high, covered) == (low, high, 0)
      for (end, own) in [(dots[0], low), (dots[dots.size - 1], high)] {
        expect numbers.min_by(
          ((_, box)) => end.distance_to(center_of(box)).to_int_clamped(0, 99_999)
        )?.0 == own
      }
    }
  })
}

test "an accepted pot stays whole with every join in question, and no mark covers its writing" {
  pot = each(Pot.jar, Pot.jar_from_1001)
  set_time_limit(2m)
  play(() => {
    Lab { lead, cora, sam } = lab_of(pot)
    accepts(lead, pot.first, "Jar A")
    for (low, high) in pot.joins() { cora.send(Server.pairs.withdraw(Pair { low, high }, 0)) }
    reports(sam, :no_join, pot.joins())
    expect sam.send(Server.vessels.list()).standing.map(it => (it.sherds.size, it.rim))
      == [(40, 100)]
    expect sam.send(Server.pairs.disputes()).count(it => it.status is :joined and it.is_questioned)
      == 70

    tab = sam.open_tab("/clusters/{pot.first}")
    expect tab.has_text(css("main > header"), "Jar A · 40 sherds, 70 joins")
    (marks, labels) =
      (tab.bounding_boxes(css(".drawing .question-mark")), tab.bounding_boxes(css(".drawing text")))
    expect marks.size == 70 and labels.size == 50
    expect marks.count(mark => labels.any(label => mark.overlaps(label))) == 0
  })
}

// The height of the smallest number or share in this part of the screen, in pixels.
fn smallest_writing(tab: BrowserTab, part: Str) -> Int {
  tab.bounding_boxes(css("{part} .drawing text"))
      .map(it => it.height.round().to_int_clamped(0, 999))
      .min()
    else 0
}

test "a whole pot's card is large enough to read, and shows all of it" {
  pot = each(Pot.all)
  set_time_limit(2m)
  play(() => {
    tab = lab_of(pot).sam.open_tab("/")
    for address in ["/", "/sherds/{pot.first}"] {
      tab.visit(address)
      expect smallest_writing(tab, ".cluster-card") >= 8
      expect not tab.overflows_horizontally(css(".cluster-card .tray"))
    }
  })
}

test "however wide or tall a cluster is, and on any screen, each of its drawings can be read" {
  (rim, width) = (each(0.5, 0), each(1280, 390))
  set_time_limit(2m)
  play(() => {
    // A chain of 90 sherds, with one more that might join it.
    lab = lab_with([])
    _ = lab.lead.send(
      Server.sherds.register_list(
        List.filled_by(91, i => "{i + 1}, {if i == 0 { 0.5 } else { rim }}").join("\n")
      )
    )
    reports(lab.cora, :joins, List.filled_by(89, i => (i + 1, i + 2)))
    reports(lab.cora, :might_join, [(90, 91)])
    tab = lab.sam.open_tab("/")
    tab.resize(width, 800)
    for (address, part) in [("/", ".best"), ("/", ".gallery"), ("/sherds/1", "main")] {
      tab.visit(address)
      expect smallest_writing(tab, part) >= 8 and not tab.overflows_horizontally(css("html"))

      // What doesn't fit is to the right or below, where it can be scrolled to.
      (tray, drawing) =
        (tab.bounding_box(css("{part} .tray")), tab.bounding_box(css("{part} .drawing")))
      expect drawing.x >= tray.x and drawing.y >= tray.y
    }

    tab.visit("/clusters/1")
    for _ in 0..6 {
      if tab.is_enabled("Zoom in") { tab.click("Zoom in") }
      wait(1s)
    }

    expect smallest_writing(tab, "figure") >= 8
  })
}
