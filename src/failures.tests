// No record may hide a failed trial. This gives each of a sherd's pairs a generated record, and
// compares the screens with what NOTES.md says of it.
import random
import test_tabs { BrowserTab, css }
import server/scenarios
import ../share/fit { Finding, Pair, Verdict }
import ./lab { Lab, lab_with, rules, status_of }
import ./main { play }
import ./pairs

with scenarios, test_tabs

table Author | role: Str {
  cora       | "conservator"
  sam        | "student"
}

data Said { by: Author, finding: Finding, is_withdrawn: Bool }

fn Said.note(self) -> Text { "{@by.name} found {@finding.name}" }

// What the server accepted. `since_ruling` has the reports that came after the latest one.
data Record {
  pair: Pair,
  all: List<Said> = [],
  verdict: Verdict? = none,
  since_ruling: List<Said> = [],
}

// The server refuses a repeated finding, and a withdrawal from a dispute. model.tests checks that.
fn Record.add(edit self, lab: Lab, said: Said) {
  author = if said.by is :cora { lab.cora } else { lab.sam }
  _ = author.send(Server.pairs.report(@pair.low, @pair.high, said.finding, said.note())) catch _ {
    return
  }

  var saved = copy said
  if said.is_withdrawn {
    author.send(Server.pairs.withdraw(@pair, @all.size)) catch _ { saved.is_withdrawn = false }
  }

  @all.push(copy saved)
  @since_ruling.push(saved)
}

// Generated lists are mostly too short to contradict a ruling, so the steps are drawn from a seed.
// A record that `stays_doubtful` has a standing doubt, no ruling, and all else withdrawn.
fn drawn_record(lab: Lab, pair: Pair, stays_doubtful: Bool, edit rng: random.Rng) -> Record {
  var record = Record { pair }
  if stays_doubtful {
    record.add(lab, Said { by: :cora, finding: :might_join, is_withdrawn: false })
  }

  for _ in 0..2 + rng.below(7) {
    if rng.below(5) == 0 and not record.all.is_empty() and not stays_doubtful {
      verdict = Verdict.all[rng.below(2)]
      rules(lab.lead, pair.low, pair.high, verdict)
      (record.verdict, record.since_ruling) = (verdict, [])
    } else {
      (by, finding) = (Author.all[rng.below(2)], Finding.all[rng.below(3)])
      record.add(lab, Said { by, finding, is_withdrawn: stays_doubtful or rng.below(3) == 0 })
    }
  }

  record
}

// Sherd 1 is tried with each of the others. Up to 25 pairs fit on one page of a table.
fn drawn_lab(seed: Int, sherd_count: Int, stays_doubtful: Bool = false) -> (Lab, List<Record>) {
  lab = lab_with(List.filled(sherd_count, 0))
  var rng = random.new(u64(seed)), records = List<Record>()
  for high in 2..=sherd_count {
    records.push(drawn_record(lab, Pair { low: 1, high }, stays_doubtful, edit rng))
  }

  (lab, records)
}

fn Record.has_failed(self) -> Bool {
  @verdict is some(:no_join) or @all.any(it => it.finding is :no_join and not it.is_withdrawn)
}

fn Record.question(self) -> Text? {
  contrary: Finding = if (try @verdict) is :joins { :no_join } else { :joins }
  said = try @since_ruling.last_where(it => it.finding == contrary and not it.is_withdrawn)
  "In question {said.by.name}, {said.by.role}, has since reported “{contrary.label}”: {said.note()}"
}

fn Record.withdrawal(self) -> Text? {
  said = try @all.last_where(it => it.finding is :no_join and it.is_withdrawn)
  "{said.by.name}'s failed trial of {@pair.title()} was withdrawn."
}

// What the table rows and list items of this pair have that fits the selector.
fn beside(tab: BrowserTab, pair: Pair, selector: Str) -> List<Text> {
  tab.texts(css(":is(tr, li):has(a[href='/pairs/{pair.low}/{pair.high}']) {selector}"))
}

test "whatever has been ruled, a failed trial is listed and a contradiction is marked" {
  seed = each(0..6)
  set_time_limit(5m)
  play(() => {
    (lab, records) = drawn_lab(seed, 25)
    tab = lab.sam.open_tab("/")
    for address in ["/sherds/1", "/clusters/1", "/trials"] {
      tab.visit(address)
      for it in records {
        expect (address, it.pair, beside(tab, it.pair, ".question").first())
          == (address, it.pair, it.question())
      }
    }

    tab.click("Only failed trials")
    for it in records {
      status = status_of(lab.sam, it.pair.low, it.pair.high)
      expect beside(tab, it.pair, ".fit-status").join(", ")
        == if it.has_failed() { status.label } else { "" }
    }
  })
}

test "wherever a pair is suggested, the last failed trial to be reported and withdrawn is named" {
  seed = each(0..6)
  set_time_limit(5m)
  play(() => {
    (lab, records) = drawn_lab(seed, 9, stays_doubtful: true)
    tab = lab.sam.open_tab("/")
    for address in ["/", "/next"] {
      tab.visit(address)
      expect tab.texts(css(".best .withdrawn-failure")).first() == records[0].withdrawal()
    }

    for address in ["/next", "/clusters/1"] {
      tab.visit(address)
      expect tab.texts(css("main :is(tr, li) .pair-link")) == records.map(it => it.pair.title())
      expect tab.texts(css(":is(tr, li) .withdrawn-failure"))
        == records.filter_map(it => it.withdrawal())
    }
  })
}
