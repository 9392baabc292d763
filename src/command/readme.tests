// The benches in README.md run as it shows them.
import server/scenarios { run_command }
import ../main { expect_tables, with_bench }

const readme: Str = embed "../../README.md"
const relay: Str = embed "../../examples/relay.bench"

// The indented block that follows these words, without its indent.
fn block_after(words: Str) -> Text {
  (_, some(rest)) = readme.cut_text("{words}\n\n") else panic("README.md doesn't have those words")
  lines = rest.lines()
  end = lines.find_where(line => not line.is_empty() and not line.starts_with("    "))
    else lines.size
  copy lines[..end].map(line => line.trim_prefix("    ")).join("\n").trim_end()
}

test "the example is the file that's named, and prints the tables that are shown" with scenarios {
  expect block_after("three marked planes.") == relay.trim_end()
  expect_tables(relay, block_after("has no warning."))
}

test "the bench with every kind of line runs without a warning" with scenarios {
  with_bench(block_after("begins a comment."), () => {
    outcome = run_command("bench out")
    expect outcome.exit_code == 0 and outcome.stderr == ""
  })
}
