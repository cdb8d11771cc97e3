import system { FakeEnv, FakeLog, FakeStdout }

fn run(take arguments: List<Text>) -> (u8, Text) {
  var stdout = FakeStdout.new()
  env = FakeEnv { arguments }
  code = with Console = edit stdout, Log = FakeLog.new(), Env = env { main() }
  (code, stdout.out.utf8_lossy())
}

test "it draws every node, and a small leaf's name appears on zooming in" {
  (code, whole) = run([])
  expect code == 0 and whole.count("<circle ") == spending().nodes.size
  expect whole.contains(">Rent<") and not whole.contains(">Apples<")

  (_, food) = run(["Food"])
  expect food.contains(">Apples<") and not food.contains(">Rent<")
}

test "a name that isn't in the tree draws nothing" { expect run(["Yachts"]) == (1, "") }

test "every group has a title in bold, and no leaf does" {
  (_, whole) = run([])
  for node in spending().nodes {
    expect whole.contains("'bold'>{node.name}<") == (node.kind is :group)
    if node.kind is :group { expect whole.count(">{node.name}<") == 1 }
  }
}

data Written { x: F64, y: F64, size: LabelSize }

// Reads back a line such as `<text x='1' y='2' font-weight='bold'>Food</text>`.
fn written(line: Str) -> Written? {
  parts = (try line.strip_prefix("<text ")).split('\'').list()
  name = parts[6].trim_prefix(">").trim_suffix("</text>")
  Written { x: try parts[1].to_float(), y: try parts[3].to_float(), size: measure(name) }
}

test "no name runs into another, whatever it zooms to" {
  nodes = spending().nodes
  (_, svg) = run([nodes[each(0..nodes.size)].name])
  names = svg.lines().filter_map(written)
  expect names.size == svg.count("<text ") and names.size > 0
  for i, a in names {
    for b in names[..i] {
      expect (a.x - b.x).abs() > (a.size.width + b.size.width) / 2.0
        or (a.y - b.y).abs() > font_size
    }
  }
}
