// Prints a bubble chart of a year's household spending, as SVG. Give it a group's name, such as
// "Food", to zoom in on that group.

import circles { Canvas, Chart, Id, Label, LabelSize, Tree, View, root }
import markup

const canvas = Canvas { width: 800.0, height: 800.0 }
const font_size = 12.0
const title_inset = 4.0

fn add_group(edit tree: Tree, parent: Id, name: Str, leaves: [(Str, Int)]) -> ignorable Id {
  group = tree.add_group(parent, name)
  for (leaf, dollars) in leaves { tree.add_leaf(group, leaf, F64(dollars)) }
  group
}

fn spending() -> Tree {
  var tree = Tree.new("Spending")
  home = add_group(edit tree, root, "Home", [
    ("Rent", 9600),
    ("Furniture", 1100),
    ("Repairs", 700),
    ("Garden", 260),
  ])
  add_group(edit tree, home, "Bills", [
    ("Heating", 1150),
    ("Power", 820),
    ("Internet", 480),
    ("Water", 360),
    ("Phone", 300),
  ])

  food = add_group(edit tree, root, "Food", [
    ("Bread", 520),
    ("Cheese", 430),
    ("Fish", 610),
    ("Rice", 140),
    ("Eggs", 190),
  ])
  add_group(edit tree, food, "Fruit", [
    ("Apples", 210),
    ("Berries", 330),
    ("Bananas", 120),
    ("Pears", 90),
    ("Limes", 40),
    ("Figs", 55),
  ])
  add_group(edit tree, food, "Eating out", [("Dinners", 1500), ("Lunches", 980), ("Coffee", 540)])

  travel = add_group(edit tree, root, "Travel", [
    ("Trains", 1400),
    ("Buses", 520),
    ("Bicycle", 380),
    ("Taxis", 170),
  ])
  add_group(edit tree, travel, "Holidays", [
    ("Hotels", 1700),
    ("Flights", 1250),
    ("Ferries", 210),
    ("Museums", 130),
  ])

  add_group(edit tree, root, "Health", [
    ("Insurance", 2400),
    ("Dentist", 560),
    ("Gym", 420),
    ("Glasses", 240),
    ("Medicine", 150),
  ])
  add_group(edit tree, root, "Fun", [
    ("Concerts", 640),
    ("Books", 410),
    ("Films", 260),
    ("Games", 220),
    ("Paints", 130),
    ("Music", 120),
    ("Chess", 45),
  ])
  add_group(edit tree, root, "Giving", [("Presents", 800), ("Charity", 750), ("Flowers", 110)])
  tree.add_leaf(root, "Savings", 3600.0)
  tree
}

// The font is monospaced, so a name's length gives its width, even in bold.
fn measure(name: Str) -> LabelSize {
  LabelSize { width: 0.62 * font_size * F64(name.char_count()), height: font_size }
}

const colors: List<Text> = [
  "#e8a33d", "#e2705f", "#5aa9c9", "#6dbb8a", "#a58bd3", "#e08bb4", "#b5b85a",
]

// Each of the root's children has a color, which everything inside it shares.
fn colors_by_id(tree: Tree) -> List<Text> {
  var by_id = List<Text>(), branches = 0
  for node in tree.nodes {
    match node.parent {
      none => by_id.push("#c9c4b8")
      some(parent) if parent == root => {
        by_id.push(colors[branches % colors.size])
        branches += 1
      }
      some(parent) => by_id.push(by_id[parent])
    }
  }

  by_id
}

fn draw_name(tree: Tree, label: Label, weight: Str) -> Html {
  (x, baseline) = (label.x.round_to(2), (label.y + 0.35 * font_size).round_to(2))
  "<text x='{x}' y='{baseline}' font-weight='{weight}'>{tree.nodes[label.id].name}</text>\n"
}

fn draw(tree: Tree, chart: Chart, view: View) -> Html {
  fills = colors_by_id(tree)
  var shapes = List<Html>()

  // A group comes before its members, so drawing in order puts them on top.
  for id, slot in chart.circles {
    circle = view.apply(slot else continue)
    (x, y, radius) = (circle.x.round_to(2), circle.y.round_to(2), circle.radius.round_to(2))
    opacity = if tree.nodes[id].kind is :group { 0.22 } else { 1.0 }
    shapes.push(
      "<circle cx='{x}' cy='{y}' r='{radius}' fill='{fills[id]}' fill-opacity='{opacity}'/>\n"
    )
  }

  labels = chart.labels(view, id => {
    if tree.nodes[id].kind is :leaf(_) { measure(tree.nodes[id].name) } else { none }
  })

  titles = chart.titles(view, title_inset, id => {
    if tree.nodes[id].kind is :group { measure(tree.nodes[id].name) } else { none }
  })

  for label in labels { shapes.push(draw_name(tree, label, "normal")) }
  for title in titles { shapes.push(draw_name(tree, title, "bold")) }

  """
    <svg xmlns="http://www.w3.org/2000/svg" width="{canvas.width}" height="{canvas.height}"
      font-family="monospace" font-size="{font_size}" text-anchor="middle">
    {shapes}</svg>
    """
}

fn main() -> u8 {
  tree = spending()
  chart = circles.pack(tree, canvas, padding: 5.0)
  name = Env.args().first() else "Spending"
  if tree.nodes.find_where(node => node.name == name) is some(id)
      and chart.zoom_to(id) is some(view) {
    Console.print(draw(tree, chart, view).text())
    return 0
  }

  Log.line("nothing in the chart is called {name}")
  1
}
