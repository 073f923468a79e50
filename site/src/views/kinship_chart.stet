// A grid with a square for each pair of kept plants, which is darker the closer they're related.
import extra/zoomable { Zoomable }
import ../rules/crosses { CrossRules }
import ../rules/plan { Plan }
import ../season

// With more plants than this, there would be too many squares to draw quickly.
const most_plants = 100

// Beyond this many, the names are too small to read without zooming in.
const most_at_a_glance = 30

const side = 20
const margin = 64

// There are no rules while the limit needs correcting.
pub view KinshipChart(rules: CrossRules?, plan: Plan) {
  // Siblings sit together, so that each family shows as a block.
  live plants = season.kept.sorted_by(
    plant => season.pedigree.cross_name(season.trial.seedlings[plant].parents)
  )

  <section class="panel stack">
    <h2>"Kinship among the kept plants"</h2>
    if @plants.size > most_plants {
      <p class="empty">"The chart has room for {most_plants} plants."</p>
    } else if rules is some(valid) {
      if @plants.size > most_at_a_glance {
        <Zoomable class="zoomed" label="Kinship chart">
          <Grid plants={@plants} rules={valid} plan={plan}/>
        </Zoomable>
      } else {
        <Grid plants={@plants} rules={valid} plan={plan}/>
      }
      <p class="legend">
        <span><i class="key pinned"></i>"Pinned"</span>
        <span><i class="key suggested"></i>"Suggested"</span>
        <span><i class="key under"></i>"Under the limit"</span>
        <span><i class="key over"></i>"At or over it, and stronger for closer kin"</span>
        <span><i class="key doubtful"></i>"Left out for an unknown parent"</span>
      </p>
    } else {
      <p class="empty">"Correct the limit to see which pairs are under it."</p>
    }
  </section>
}

view Grid(plants: [Size], rules: CrossRules, plan: Plan) {
  size = margin + side * plants.size

  <svg
    viewBox="0 0 {size} {size}"
    style.max-width="{size * 3 / 2}px"
    role="img"
    aria-label="The kinship of each pair of kept plants"
  >
    for row, plant in plants key plant {
      <text x={margin - 4} y={center(row)} text-anchor="end">{season.name(plant)}</text>
      <text transform="translate({center(row)} {margin - 4}) rotate(-90)">
        {season.name(plant)}
      </text>
      for column, other in plants if other != plant key other {
        <Square first={plant} second={other} rules={rules} x={center(column)} y={center(row)}/>
      }
    }
    for i, cross in plan.crosses() key i {
      (some(a), some(b)) = (plants.find(cross.mother), plants.find(cross.father)) else continue
      (x, y) = (center(min(a, b)), center(max(a, b)))
      if plan.status(i) == :pinned {
        <rect class="pinned" x={x - 9} y={y - 9} width="18" height="18" rx="3"/>
      } else {
        <circle class="suggested" cx={x} cy={y} r="9"/>
      }
      <text class="number" x={x} y={y}>"{i + 1}"</text>
    }
  </svg>
}

fn center(position: Int) -> Int { margin + side * position + side / 2 }

view Square(first: Size, second: Size, rules: CrossRules, x: Int, y: Int) {
  kinship = season.kinship(first, second)
  is_over = kinship >= rules.limit
  is_allowed = season.may_cross(first, second, rules)

  <rect
    class={if is_over { "over" } else if is_allowed { "under" } else { "doubtful" }}
    x={x - 9}
    y={y - 9}
    width="18"
    height="18"
    rx="3"
    fill-opacity={if is_over { min(1.0, 0.1 + F64(kinship.units) / 5000.0) } else { 1.0 }}
  >
    <title>"{season.name(first)} × {season.name(second)}: {kinship}"</title>
  </rect>
}
