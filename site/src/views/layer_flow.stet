// A diagram of which layers are built from which, with a column for each wave.
import ../pipeline/layers { Layer }
import ../project

const box_width = 150
const box_height = 48
const column_width = 230
const row_height = 62

data Node { key name: Text, layer: Layer, x: Int, y: Int }

// A layer keeps its row until its last wire has arrived, so that no wire runs behind another box
// and seems to feed it.
fn lay_out(layers: [Layer]) -> List<Node> {
  var nodes = List<Node>(), free_from = List<Int>()
  for layer in layers {
    row = free_from.find_where(wave => wave <= layer.wave) else free_from.size
    if row == free_from.size { free_from.push(0) }
    users = layers.filter(other => other.inputs.has(layer.name))
    free_from[row] = users.map(user => user.wave).max() else (layer.wave + 1)
    nodes.push(Node { name: layer.name, layer, x: layer.wave * column_width, y: row * row_height })
  }

  nodes
}

fn wire(from: Node, to: Node) -> Text {
  (start_x, start_y, end_y) = (from.x + box_width, from.y + box_height / 2, to.y + box_height / 2)
  gap = column_width - box_width

  "M{start_x} {start_y}H{to.x - gap}C{to.x - gap / 2} {start_y} {to.x - gap / 2} {end_y} {to.x} {end_y}"
}

pub view LayerFlow() {
  live nodes = lay_out(project.recipe.layers)

  width = box_width + (@nodes.map(node => node.x).max() else 0)
  height = box_height + (@nodes.map(node => node.y).max() else 0)

  <figure tabindex="0" aria-label="How the layers are built">
    <svg
      viewBox="-2 -2 {width + 4} {height + 4}"
      width={width + 4}
      height={height + 4}
      aria-hidden="true"
    >
      for node in @nodes {
        for input in @nodes if node.layer.inputs.has(input.name) {
          <path class="wave-{input.layer.wave % 5}" d={wire(input, node)}/>
        }
      }
      for node in @nodes { <Box node={node}/> }
    </svg>
  </figure>
}

view Box(node: Node) {
  <g
    class="wave-{node.layer.wave % 5}"
    class.ignored={node.layer.need == :ignored}
    transform="translate({node.x} {node.y})"
  >
    <rect width={box_width} height={box_height} rx="8"/>
    <text x="12" y="20" class="name">
      {if node.name.size > 16 { "{node.name.first_bytes(15)}…" } else { node.name }}
    </text>
    <text x="12" y="37">{status(node.layer)}</text>
  </g>
}

fn status(layer: Layer) -> Text {
  if layer.need == :ignored { return "ignored" }
  due = project.plan.job_of.count(
    (frame, _) => project.show.tracks[frame.track].layer == layer.name
  )
  if due == 0 { "complete" } else { "{due.with_commas()} to rerender" }
}
