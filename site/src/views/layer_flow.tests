test "a box isn't put in the way of a wire that passes its column" {
  layer = Layer { name: "", seconds: 1, need: :every_shot }
  nodes = lay_out([
    Layer { ..layer, name: "char" },
    Layer { ..layer, name: "sim" },
    Layer { ..layer, name: "fx", wave: 1, inputs: ["sim"] },
    Layer { ..layer, name: "comp", wave: 2, inputs: ["char", "fx"] },
  ])
  expect nodes.map(node => (node.x / column_width, node.y / row_height))
    == [(0, 0), (0, 1), (1, 1), (2, 0)]
  expect wire(nodes[0], nodes[3]) == "M150 24H380C420 24 420 24 460 24"
}
