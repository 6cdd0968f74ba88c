// That the plan in README.md runs as it's shown there.
import server/scenarios { CommandResult }
import ../main { run_plan, with_tool }

const readme: [u8] = embed "../../README.md"

// The indented block between these two lines of README.md.
fn block_between(before: Str, after: Str) -> Text {
  text = readme.utf8() else panic("README.md is UTF-8")
  (_, some(rest)) = text.cut_text("{before}\n\n") else panic("README.md has the line before")
  (block, some(_)) = rest.cut_text("\n\n{after}") else panic("README.md has the line after")
  block.lines().map(line => "{line.trim_prefix("    ")}\n").join("")
}

test "README.md's plan prints what README.md shows" with scenarios {
  plan = block_between("Save this plan as village.txt:", "Build the program")
  commands = block_between("for six rounds:", "The run prints this:")
  output = block_between("The run prints this:", "Rosa got night 14")
  expect commands == "stet build\ntmp/main --plan village.txt --rounds 6\n"
  with_tool(() => {
    expect run_plan(plan, "--rounds 6") == CommandResult { stdout: output }
  })
}
