// A cluster's own screen.
import test_tabs { BoundingBox, BrowserTab, css }
import server/scenarios
import ./lab { Lab, accepts, busy_lab, lab_with, lab_with_jar, reports, rules }
import ./main { play }

with scenarios, test_tabs

fn has_bridge(tab: BrowserTab, label: Str) -> Bool {
  tab.count(css(".drawing .bridge[aria-label='{label}']")) == 1
}

test "a cluster shows its sherds, its rim, and what to try and leave alone" {
  play(() => {
    tab = busy_lab().sam.open_tab("/clusters/6")
    expect tab.texts(css("main > header")) == ["Cluster 1 9 sherds, 12 joins"]
    expect tab.texts(css(".rim-total"))
      == ["62.5% 37.5% of the rim is missing 20% from 1, 17.5% from 2, 25% from 3"]
    expect tab.texts(css("tbody tr")) == ["1 20%", "2 17.5%", "3 25%", "4", "5", "6", "7", "8", "9"]
    expect tab.texts(css(".additions li > div"))
      == ["3 + 10 Makes 13 sherds, 87.5% rim", "8 + 26 Makes 10 sherds, 62.5% rim"]
    expect tab.texts(css(".trials.is-disputed .pair-link")) == ["7 + 28"]
    expect tab.texts(css(".trials.is-failed .pair-link")) == ["1 + 29", "6 + 12"]
    expect not tab.is_visible(css(".flag"))
  })
}

test "the drawing has suggested and disputed neighbors, and failed ones on request" {
  play(() => {
    tab = busy_lab().sam.open_tab("/clusters/1")
    expect tab.texts(css(".tone-outlier .sherd-number")) == ["10", "26", "28"]
    expect tab.count(css(".drawing .bridge.is-joined")) == 12
    expect has_bridge(tab, "7 + 28: disputed") and has_bridge(tab, "3 + 10: doubtful")
    tab.click("Draw failed trials")
    expect tab.texts(css(".tone-outlier .sherd-number")) == ["10", "12", "26", "28", "29"]
    expect has_bridge(tab, "6 + 12: failed")
    tab.click("Sherd 26")
    expect tab.address() == "/sherds/26"
  })
}

test "a trial shows on both of its clusters, whichever has the lower number" {
  play(() => {
    tab = busy_lab().sam.open_tab("/clusters/10")
    expect tab.texts(css(".additions .pair-link")) == ["3 + 10"]
    expect tab.texts(css(".trials.is-failed .pair-link")) == ["6 + 12"]
    expect tab.texts(css(".tone-outlier .sherd-number")) == ["3"]
  })
}

test "each bridge lies across its own two sherds, and the drawing fits a phone" {
  play(() => {
    tab = busy_lab().sam.open_tab("/clusters/14")
    tab.resize(390, 800)
    for (low, high) in [(14, 16), (15, 16), (17, 18), (17, 19)] {
      bridge = tab.bounding_box(css(".drawing .bridge[aria-label='{low} + {high}: joined']"))
      touched = [14, 15, 16, 17, 18, 19].filter(number => {
        bridge.overlaps(tab.bounding_box(css(".drawing a[aria-label='Sherd {number}'] polygon")))
      })

      expect touched.has(low) and touched.has(high) and touched.size <= 4
    }

    expect not tab.overflows_horizontally(css("html"))
  })
}

// Rim sherds are drawn in a row, so one of a closed ring's joins has to arch back over the rest.
test "the join that closes a ring is an arch between its own two sherds, and isn't cut off" {
  play(() => {
    sam = lab_with(List.filled(20, 5)).sam
    reports(sam, :joins, List.filled_by(20, i => (i + 1, (i + 1) % 20 + 1)))
    tab = sam.open_tab("/clusters/1")
    expect tab.count(css(".drawing .bridge.is-joined")) == 20
    expect tab.attribute(css(".drawing .arch"), "aria-label") == "1 + 20: joined"

    sherds = List.filled_by(20, i => tab.bounding_box(css("a[aria-label='Sherd {i + 1}'] polygon")))
    ends = tab.bounding_boxes(css(".drawing .arch-end"))
    expect ends.map(end => sherds.find_where(it => is_within(end, it))) == [some(0), some(19)]
    arch = tab.bounding_box(css(".drawing .arch"))
    expect ends.all(end => end.overlaps(arch))
    expect is_within(arch, tab.bounding_box(css(".drawing")))
  })
}

fn is_within(inner: BoundingBox, outer: BoundingBox) -> Bool {
  outer.x <= inner.x <= outer.x + outer.width - inner.width
    and outer.y <= inner.y <= outer.y + outer.height - inner.height
}

test "a flagged cluster names its suspect join, and neither side of a doubt is offered the other" {
  play(() => {
    tab = busy_lab().sam.open_tab("/clusters/14")
    expect tab.has_text(css(".flag"), "Its rim adds up to 115%")
    expect tab.texts(css(".flag li")) == ["16 + 18, which would leave 70% and 45%"]
    expect tab.texts(css(".rim-total h2")) == ["15% too much rim"]
    expect tab.texts(css(".rim-total p")) == ["40% from 14, 30% from 15, 45% from 17"]
    expect tab.count(css(".additions")) == 0 and tab.count(css(".tone-outlier")) == 0
    tab.visit("/clusters/25")
    expect tab.is_visible("No doubtful join could add to this cluster.")
  })
}

test "the drawing marks just the suspect join, and explains the mark, until the rim is put right" {
  play(() => {
    tab = busy_lab().lead.open_tab("/clusters/14")
    expect tab.count(css(".drawing .suspect-mark")) == 1
    expect tab.attribute(css(".drawing .suspect"), "aria-label") == "16 + 18: joined"
    mark = tab.bounding_box(css("[aria-label='16 + 18: suspect']"))
    line = tab.bounding_box(css(".drawing .suspect"))
    expect is_within(
      BoundingBox {
        x: line.x + line.width / 2.0,
        y: line.y + line.height / 2.0,
        width: 0.0,
        height: 0.0,
      },
      mark,
    )
    expect tab.texts(css(".key:has(.suspect-mark)"))
      == ["Suspect: undoing this join would clear the flag"]

    tab.visit("/sherds/17")
    tab.click("Correct")
    tab.type("Rim (%)", "30")
    tab.click("Save")
    tab.visit("/clusters/14")
    expect tab.count(css(".suspect, .suspect-mark")) == 0 and tab.texts(css(".key")).has("Joined")
  })
}

test "the drawing marks a join in question and a sherd that awaits acceptance, and explains both" {
  play(() => {
    Lab { lead, sam, .. } = lab_with_jar()
    reports(sam, :no_join, [(12, 13)])
    reports(sam, :joins, [(5, 11)])
    tab = sam.open_tab("/trials?filter=only:failed")
    expect tab.texts(css("tbody .pair-link")) == ["12 + 13"]
    tab.visit("/clusters/5")
    expect tab.count(css(".drawing .question-mark, .drawing .awaiting-mark")) == 2
    expect tab.count(css("[aria-label='12 + 13: in question'] .question-mark")) == 1
    mark = tab.bounding_box(css("[aria-label='5: awaiting acceptance'] .awaiting-mark"))
    expect mark.overlaps(tab.bounding_box(css(".drawing a[aria-label='Sherd 5'] polygon")))
    expect tab.texts(css(".key:has(.question-mark), .key:has(.awaiting-mark)")) == [
      "In question: reported as not joining since the ruling",
      "Awaiting acceptance: joined, but in no vessel yet",
    ]

    rules(lead, 12, 13, :joins)
    accepts(lead, 5, "Jar A")
    tab.reload()
    expect tab.count(css(".question-mark, .awaiting-mark")) == 0
  })
}

test "a join that's both suspect and in question has both marks, side by side" {
  play(() => {
    Lab { lead, cora, sam } = lab_with([60, 60])
    reports(cora, :joins, [(1, 2)])
    rules(lead, 1, 2, :joins)
    reports(sam, :no_join, [(1, 2)])
    tab = sam.open_tab("/clusters/1")
    expect not tab.bounding_box(css(".drawing .suspect-mark"))
      .overlaps(tab.bounding_box(css(".drawing .question-mark")))
  })
}

test "exactly a whole rim is complete, and a sherd that isn't registered has no cluster" {
  play(() => {
    sam = lab_with([33.3, 66.7]).sam
    reports(sam, :joins, [(1, 2)])
    tab = sam.open_tab("/clusters/2")
    expect tab.is_visible("The rim is complete") and not tab.is_visible(css(".flag"))
    tab.visit("/clusters/3")
    expect tab.is_visible("Sherd 3 isn't registered.")
  })
}
