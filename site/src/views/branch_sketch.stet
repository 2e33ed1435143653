// A drawing of a branch that has the same share of its buds open as the real one.

const drawn_buds = 36

// A bough or a twig, as a quadratic curve.
data Limb { from: (F64, F64), bend: (F64, F64), to: (F64, F64), width: F64 }

const limbs = [
  Limb { from: (4.0, 84.0), bend: (120.0, 40.0), to: (262.0, 52.0), width: 5.0 },
  Limb { from: (63.0, 66.0), bend: (86.0, 26.0), to: (146.0, 18.0), width: 2.5 },
  Limb { from: (112.0, 56.0), bend: (150.0, 88.0), to: (212.0, 90.0), width: 2.5 },
  Limb { from: (166.0, 51.0), bend: (192.0, 24.0), to: (236.0, 17.0), width: 2.0 },
]

// Steps of the golden ratio scatter the buds evenly, so the first few to open are far apart.
fn bud_position(index: Int) -> (F64, F64) {
  limb = limbs[index % limbs.size]
  turns = F64(index / limbs.size) * 0.618 + F64(index % limbs.size) * 0.3
  along = 0.2 + 0.8 * (turns - turns.floor())
  angle = F64(index) * 2.1
  (
    curve(limb.from.0, limb.bend.0, limb.to.0, along) + 4.0 * angle.cos(),
    curve(limb.from.1, limb.bend.1, limb.to.1, along) + 6.0 * angle.sin(),
  )
}

fn curve(from: F64, bend: F64, to: F64, along: F64) -> F64 {
  left = 1.0 - along
  left * left * from + 2.0 * left * along * bend + along * along * to
}

pub view BranchSketch(open: Int, buds: Int) {
  // Rounding up lets the season's very first flower show.
  flowers = (open * drawn_buds).ceil_div(buds)

  <svg viewBox="0 0 280 108" aria-hidden="true">
    for i, limb in limbs key i {
      <path
        d="M{limb.from.0} {limb.from.1}Q{limb.bend.0} {limb.bend.1} {limb.to.0} {limb.to.1}"
        stroke-width={limb.width}
      />
    }
    for index in reverse 0..drawn_buds {
      (x, y) = bud_position(index)
      <g transform="translate({x} {y}) rotate({index * 47})" class.open={index < flowers}>
        <ellipse rx="2.4" ry="3.6"/>
        <image href="/blossom.svg" x="-10" y="-10" width="20" height="20"/>
      </g>
    }
  </svg>
}
