// The seals, as they're shown. Each has its own outline and its own mark, as well as its color.
import math { pi, tau }
import ./rules/seal { Seal }
import ./rules/vector { toward }

// Gold is a sunburst with a star, silver a six-lobed foil with a diamond, and bronze a plain round.
// The words beside it always name it. `has_ribbons` is for presenting it.
pub view Emblem(seal: Seal, has_ribbons: Bool = false) {
  <svg
    class="emblem {seal.name}"
    class.presented={has_ribbons}
    viewBox={if has_ribbons { "-52 -52 104 128" } else { "-52 -52 104 104" }}
    aria-hidden="true"
  >
    if has_ribbons {
      <polygon class="ribbon" points="-22,10 2,18 -14,75 -23,61 -38,67"/>
      <polygon class="ribbon" points="22,10 -2,18 14,75 23,61 38,67"/>
    }
    match seal {
      :gold => <polygon class="wax" points={star(14, 50.0, 38.0)}/>
      :silver => <polygon class="wax" points={foil(6)}/>
      :bronze => <circle class="wax" r="43"/>
    }
    <circle class="face" r="30"/>
    if has_ribbons { <circle class="beads" r="34"/> }
    match seal {
      :gold => <polygon class="mark" points={star(5, 25.0, 10.5)}/>
      :silver => <polygon class="mark" points={star(2, 23.0, 15.0)}/>
      :bronze => <circle class="mark" r="11"/>
    }
  </svg>
}

fn star(tips: Int, outer: F64, inner: F64) -> Text {
  points(2 * tips, corner => if corner % 2 == 0 { outer } else { inner })
}

fn foil(lobes: Int) -> Text {
  points(12 * lobes, corner => 37.0 + 13.0 * (pi * F64(corner) / 12.0).cos().abs())
}

// Corners that are evenly spaced round the middle, from the top.
fn points(count: Int, radius: fn(Int) -> F64) -> Text {
  List
    .filled_by(count, corner => {
      at = toward(tau * (F64(corner) / F64(count) - 0.25)) * radius(corner)
      "{at.x.to_fixed(1)},{at.y.to_fixed(1)}"
    })
    .join(" ")
}
