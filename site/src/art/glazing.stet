// Designs the stained glass. Every pane is a flower on a field, inside a border.
import math { pi, tau }
import random { Rng }
import ../rules/opening { Opening }
import ../rules/vector { Vector }
import ../rules/wall { Wall }
import ./color { Color, hsl }

pub data Piece { outline: List<Vector>, color: Color }

// `color` is that of the field, and later pieces lie over earlier ones.
pub data Pane { color: Color, pieces: List<Piece> }

const cobalt = hsl(222.0, 88.0, 50.0)
const ruby = hsl(352.0, 84.0, 48.0)
const emerald = hsl(152.0, 76.0, 37.0)
const violet = hsl(274.0, 66.0, 52.0)
const teal = hsl(186.0, 84.0, 40.0)
const amber = hsl(27.0, 96.0, 52.0)
const magenta = hsl(326.0, 76.0, 52.0)
const gold = hsl(45.0, 98.0, 60.0)
const pearl = hsl(48.0, 80.0, 88.0)

const palettes = [
  [cobalt, ruby, emerald],
  [cobalt, ruby, violet],
  [violet, teal, magenta],
  [ruby, cobalt, amber],
  [teal, amber, cobalt],
  [emerald, ruby, cobalt],
]

data Scheme { field: Color, border: Color, flower: Color, leaves: Int }

// The result has a pane for each of the window's openings, in the same order.
pub fn design(wall: Wall) -> List<Pane> {
  var rng = random.stream(wall.seed, 1)
  palette = palettes[rng.below(palettes.size)]
  leaves_by_ring = List.filled_by(4, _ => [4, 6, 8][rng.below(3)])
  var panes = List<Pane>()
  for opening in wall.rose.openings {
    // Neighbors in a ring take turns between two colors.
    turn = opening.ring + spoke_of(opening, wall.rose.spokes) % 2 * (opening.ring % 2)
    scheme = Scheme {
      field: palette[(turn + 2) % 3],
      border: palette[turn % 3],
      flower: if opening.ring % 2 == 0 { gold } else { pearl },
      leaves: if opening.ring == 0 { 12 } else { leaves_by_ring[opening.ring] },
    }

    panes.push(Pane { color: scheme.field, pieces: cut_pieces(opening, scheme, edit rng) })
  }

  panes
}

fn spoke_of(opening: Opening, spokes: Int) -> Int {
  ((opening.center.angle() + 2.5 * pi) / tau * F64(spokes) + 0.25).floor().to_int_clamped()
}

fn cut_pieces(opening: Opening, scheme: Scheme, edit rng: Rng) -> List<Piece> {
  var pieces = List<Piece>()
  corners = opening.outline.size
  for first in 0..corners by 4 {
    color = if first % 12 == 0 { scheme.flower } else { scheme.border }
    pieces.push(Piece { outline: band(opening, first - 2, first + 2, 0.8, 1.0), color })
  }

  for first in 0..corners by 6 {
    pieces.push(Piece { outline: band(opening, first, first + 6, 0.5, 0.8), color: scheme.field })
    inner = scheme.field.lighter(9.0)
    pieces.push(Piece { outline: band(opening, first - 3, first + 3, 0.0, 0.5), color: inner })
  }

  for tip in 0..corners by corners / scheme.leaves {
    pieces.push(Piece { outline: leaf(opening, tip, scheme.leaves), color: scheme.flower })
  }

  pieces.push(Piece { outline: boss(opening), color: scheme.border })

  // No two pieces of handmade glass are quite the same.
  for edit piece in pieces {
    piece.color = piece.color.lighter(rng.normal() * 4.0).turned(rng.normal() * 4.0)
  }

  pieces
}

// The point that's this share of the way from the center to one of the outline's corners.
fn inward(opening: Opening, corner: Int, share: F64) -> Vector {
  opening.center.mixed(opening.outline[corner.floor_mod(opening.outline.size)], share)
}

fn band(opening: Opening, first: Int, last: Int, inner: F64, outer: F64) -> List<Vector> {
  count = last - first + 1
  List.filled_by(count, i => inward(opening, first + i, outer))
    + List.filled_by(count, i => inward(opening, last - i, inner))
}

fn leaf(opening: Opening, tip: Int, leaves: Int) -> List<Vector> {
  spread = min(opening.outline.size / leaves * 4 / 10, 5)
  side = [(1.0, 0.2), (1.0, 0.38), (0.6, 0.56)]
  edge = side.map(((width, share)) => ((F64(spread) * width).round().to_int_clamped(), share))
  [opening.center]
    + edge.map(((by, share)) => inward(opening, tip - by, share))
    + [inward(opening, tip, 0.76)]
    + edge.reversed().map(((by, share)) => inward(opening, tip + by, share))
}

fn boss(opening: Opening) -> List<Vector> {
  radius = Vector { x: -0.24 * opening.distance_to(opening.center) }
  List.filled_by(12, i => opening.center + radius.rotated(tau * F64(i) / 12.0))
}
