// A section through the bog from shore to shore, with the depth of all the wood that's been struck.
import ./rules/hex { Cell }
import ./rules/wood { Wood }
import ./session

const left = 34.0
const right = 288.0
const top = 28.0
const bottom = 112.0

live finds = session.play.notes.finds()

// The road is kept out of the section, and out of its scale, until the dig is over.
live raised: List<Wood> = session.play.raised()?.road.timbers else []

live depths = (@finds + @raised).map(found => found.depth)
live shallowest = ((@depths.min() else panic("the first timber is known")) - 6).floor_div(10) * 10
live deepest = ((@depths.max() else panic("the first timber is known")) + 6).ceil_div(10) * 10

fn across(cell: Cell) -> F64 {
  left + (right - left) * F64(cell.row()) / F64(session.play.notes.terms.last_row)
}

fn down(depth: Int) -> F64 {
  top + (bottom - top) * F64(depth - @shallowest) / F64(@deepest - @shallowest)
}

pub view Profile() {
  <section class="profile">
    <h2>"Depth of wood, in cm"</h2>
    <svg
      viewBox="0 0 296 136"
      role="img"
      aria-label="Wood at {@finds.map(found => "{found.depth}").join(", ")} cm"
    >
      <rect class="peat" x="27" y="16" width="268" height="104"/>
      <rect class="moss" x="27" y="13" width="268" height="5"/>
      <path class="walker" d="M{across(session.play.notes.here())} 13l-5 -10h10z"/>
      for depth in [@shallowest, (@shallowest + @deepest) / 2, @deepest] {
        <line x1="27" x2="295" y1={down(depth)} y2={down(depth)}/>
        <text class="depth" x="22" y={down(depth) + 4.0} text-anchor="end">"{depth}"</text>
      }
      <polyline
        points={@raised.map(timber => "{across(timber.cell)},{down(timber.depth)}").join(" ")}
      />
      for i, found in @finds key i {
        <circle
          class={session.verdicts[found.cell].name}
          cx={across(found.cell)}
          cy={down(found.depth)}
          r="4"
        />
      }
      <text x="27" y="133">"near shore"</text>
      <text x="295" y="133" text-anchor="end">"far shore"</text>
    </svg>
  </section>
}
