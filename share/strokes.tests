// Follows an SVG path as a browser would, for the tests of drawings.

pub data Dot { x: F64, y: F64 }

fn Dot.toward(self, other: Dot, share: F64) -> Dot {
  Dot { x: @x + (other.x - @x) * share, y: @y + (other.y - @y) * share }
}

pub fn Dot.distance_to(self, other: Dot) -> F64 {
  ((other.x - @x) * (other.x - @x) + (other.y - @y) * (other.y - @y)).sqrt()
}

// How far it is from a box that has these corners, or 0 if it's inside.
pub fn Dot.distance_to_box(self, low: Dot, high: Dot) -> F64 {
  @distance_to(Dot { x: @x.clamp(low.x, high.x), y: @y.clamp(low.y, high.y) })
}

// Reads "Q80,46" or "80,46".
fn dot_in(word: Str) -> Dot {
  (x, y) = word.trim_start_chars(ascii_set("MLlQ")).cut(',')
  (some(across), some(down)) = (x.to_float(), y?.to_float()) else panic("it isn't a point")
  Dot { x: across, y: down }
}

// Points about two units apart, along a path such as "M0,26 l5,0 L9,26 Q80,46 160,26".
pub fn dots_along(path: Str) -> List<Dot> {
  words = path.words().list()
  var dots: List<Dot> = [dot_in(words[0])]
  for i in 1..words.size {
    (from, named) = (copy dots[dots.size - 1], dot_in(words[i]))
    (bend, to) = match words[i][0] {
      'L' => (from, named)
      'l' => (from, Dot { x: from.x + named.x, y: from.y + named.y })
      'Q' => (named, dot_in(words[i + 1]))
      else => if words[i - 1].starts_with("Q") { continue } else { panic("it's another command") }
    }

    count = (from.distance_to(bend) + bend.distance_to(to)).to_int_clamped(1, 100_000)
    for step in 1..=count {
      share = F64(step) / F64(count)
      dots.push(from.toward(bend, share).toward(bend.toward(to, share), share))
    }
  }

  dots
}
