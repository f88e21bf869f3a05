import system { FakeEnv, FakeLog, FakeStdout }

fn run_demo(arguments: Str) -> (u8, Text) {
  var stdout = FakeStdout.new()
  env = FakeEnv { arguments: arguments.words().map(word => Text(word)) }
  status = with Console = edit stdout, Env = env, Log = FakeLog.new() { main() }
  (status, stdout.out.utf8_lossy())
}

test "it shows the trees, and the code that they turn back into" {
  expected = """
    inputs: 1
    t0 = read()
    print(sub(read(), t0))
    return mul(in0, in0)
    as code: read read swap sub print dup mul

    """
  expect run_demo("dup mul read read swap sub print") == (0, expected)
}

test "it refuses a word that it doesn't know" { expect run_demo("1 sqrt") == (2, "") }
