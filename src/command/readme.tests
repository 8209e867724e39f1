// Runs the examples in README.md.
import server/scenarios { run_command, write_file }
import /src/main { with_tool }

const readme: [u8] = embed "../../README.md"
const example_files = embed "../../examples/"

// Whether README.md has this text as a whole indented block.
fn readme_shows(text: [u8]) -> Bool {
  lines = text.utf8_lossy().lines().map(line => if line.is_empty() { "" } else { "    {line}" })
  block = "\n\n{lines.join("\n")}\n\n"
  readme.contains(block) and not readme.contains("{block}    ")
}

test "each example in README.md has the files and prints the report that it shows" with scenarios {
  (arguments, opening) = each(
    ("--rate 29.97df examples/night_cmx.edl examples/night.log", "Edit 001"),
    ("examples/night.edl examples/night.log", "Edit 001"),
    ("--by-reel examples/night.edl examples/night.log", "Reel A001"),
  )
  expect readme.contains("    tmp/main {arguments}\n")
  with_tool(() => {
    for (name, contents) in example_files {
      expect readme_shows(contents)
      write_file("examples/{name}", contents)
    }

    outcome = run_command(arguments)
    expect outcome.exit_code == 1 and outcome.stderr == ""
    expect outcome.stdout.starts_with(opening) and readme_shows(outcome.stdout)
  })
}
