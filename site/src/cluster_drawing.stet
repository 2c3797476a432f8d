// A cluster's large drawing, with the sherds that might be added to it lying around it.
import extra/zoomable { Zoomable }
import ../../share/fit { Fit, Status }
import ../../src/clusters { ClusterRecord }
import ./drawing { AwaitingMark, Drawing, Figure, QuestionMark, SuspectMark, Tile, figure_of }
import ./outline { Point }

// A doubtful pair that's held back isn't drawn, since it would look like a suggestion.
fn surroundings(record: ClusterRecord, shows_failed: Bool) -> List<Fit> {
  suggested = record.suggested.map(it => Fit { pair: it.pair, status: :doubtful })
  others = record.trials
    .filter(trial => trial.status is :disputed or (shows_failed and trial.status is :failed))
    .map(trial => Fit { pair: trial.pair, status: trial.status })
  suggested + others
}

fn with_surroundings(record: ClusterRecord, shows_failed: Bool) -> Figure {
  var figure = figure_of(record.sketch)
  links = surroundings(record, shows_failed)
  for piece in record.outsiders {
    if links.any(link => link.pair.has(piece.number)) {
      figure.tiles.push(Tile { piece, tone: :outlier })
    }
  }

  figure.links.extend(links)
  figure.suspects = Set.of(record.suspects.map(suspect => suspect.pair))
  questioned = record.trials.filter(trial => trial.status is :joined and trial.question is not none)
  figure.questioned = Set.of(questioned.map(trial => trial.pair))
  figure.awaiting = Set.of(record.awaiting)
  figure
}

const keyed_statuses = [Status.joined, Status.doubtful, Status.disputed, Status.failed]
const key_middle = Point { x: 11, y: 0 }

pub view ClusterDrawing(record: ClusterRecord) {
  var shows_failed = false
  live figure = with_surroundings(record, @shows_failed)

  <LargeDrawing figure={@figure} label="Cluster {record.sketch.number}">
    for status in keyed_statuses if @figure.links.any(link => link.status == status) {
      <KeyEntry meaning={status.label} frame="-4 -8 30 16">
        <path class="bridge is-{status.name}" d="M0,0 h21"/>
      </KeyEntry>
    }
    if not @figure.suspects.is_empty() {
      <KeyEntry meaning="Suspect: undoing this join would clear the flag" frame="-4 -10 30 20">
        <path class="bridge suspect" d="M0,0 h22"/>
        <SuspectMark at={key_middle}/>
      </KeyEntry>
    }
    if not @figure.questioned.is_empty() {
      <KeyEntry
        meaning="In question: reported as not joining since the ruling"
        frame="-4 -10 30 20"
      >
        <path class="bridge is-joined" d="M0,0 h22"/>
        <QuestionMark at={key_middle}/>
      </KeyEntry>
    }
    if not @figure.awaiting.is_empty() {
      <KeyEntry meaning="Awaiting acceptance: joined, but in no vessel yet" frame="-1 -8 24 16">
        <AwaitingMark at={key_middle}/>
      </KeyEntry>
    }
    <label class="end">
      <input type="checkbox" role="switch" checked={edit @shows_failed}/> "Draw failed trials"
    </label>
  </LargeDrawing>
}

// `children` are a sample of a line or a mark, and `frame` is the part of it that's shown.
view KeyEntry(meaning: Str, frame: Str, children: view()) {
  <span class="key"><svg viewBox={frame} aria-hidden="true">children()</svg>{meaning}</span>
}

// A drawing that can be zoomed, with a caption.
pub view LargeDrawing(figure: Figure, label: Str, children: view()) {
  // This is enough to read them on a phone, even if they're all in one row.
  live most_zoom = F64(max(8, figure.tiles.size / 4))

  <figure>
    <div class="tray">
      <Zoomable label={label} fills={true} most={@most_zoom}>
        <Drawing
          figure={figure}
          label="The sherds and their joins"
          has_links={true}
          scale={1.6}
          is_zoomable={true}
        />
      </Zoomable>
    </div>
    <figcaption class="row">children()</figcaption>
    <small class="muted">
      "This is a diagram of the joins. It doesn't show the sherds' real shapes or places."
    </small>
  </figure>
}
