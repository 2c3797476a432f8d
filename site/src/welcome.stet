// What someone sees in place of a screen that they can't open.
import calls { CallError }
import icons { Icon }
import router
import ../../share/fit { Fit, Pair }
import ../../share/sherd { Piece, Rim }
import ./drawing { Drawing, Figure, Tile }
import ./sign_in { SignInForm }

// A made-up vessel, with one more sherd that might join it.
fn emblem() -> Figure {
  rims: [Rim] = [20, 17.5, 25, 0, 0, 0, 0]
  pieces = List.filled_by(rims.size, i => Piece { number: i + 1, rim: rims[i] })
  joins = [(1, 2), (2, 3), (1, 4), (2, 4), (2, 5), (3, 5), (4, 6), (5, 6)]
  Figure {
    tiles: pieces.map(piece => Tile {
      piece,
      tone: if piece.number == 7 { :outlier } else { :member },
    }),
    links: joins.map(((low, high)) => Fit { pair: Pair { low, high }, status: :joined })
      + [Fit { pair: Pair { low: 5, high: 7 }, status: :doubtful }],
  }
}

pub view Welcome() {
  <main class="welcome">
    <div class="stack">
      <div class="emblem">
        <Drawing figure={emblem()} label="Sherds joined into part of a bowl"/>
      </div>
      <h1>"Which sherds belong together?"</h1>
      <p class="muted">
        "Report your trial fits, and watch the vessels take shape. See which join to try next, and which fragile edges to leave alone."
      </p>
    </div>
    <SignInForm/>
  </main>
}

pub view Refusal(error: CallError) {
  <div class="refusal stack">
    <Icon name={icons.amphora}/>
    <h1>{error.message}</h1>
    if not router.segments().is_empty() { <a class="button" href="/">"Back to the bench"</a> }
  </div>
}
