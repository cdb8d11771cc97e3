import system { FakeEnv, FakeLog, FakeStdout }

fn run(take arguments: List<Text>) -> (u8, Text) {
  var stdout = FakeStdout.new()
  env = FakeEnv { arguments }
  code = with Console = edit stdout, Log = FakeLog.new(), Env = env { main() }
  (code, stdout.out.utf8_lossy())
}

test "it draws every node, and a small leaf's name appears on zooming in" {
  (code, whole) = run([])
  expect code == 0 and whole.count("<circle ") == spending().nodes.size
  expect whole.contains(">Rent<") and not whole.contains(">Apples<")

  (_, food) = run(["Food"])
  expect food.contains(">Apples<") and not food.contains(">Rent<")
}

test "a name that isn't in the tree draws nothing" { expect run(["Yachts"]) == (1, "") }
