// These tests run the real main on a simulated machine. This file has the options and what's
// refused, and the helpers for the tests in runs/, which check what a run prints.
import server/scenarios { CommandResult, run_command, write_file }

// The second and third lines of every report.
pub const legend = """
  # voted   o on, but didn't vote   . asleep   ? liar   x liar caught voting twice
  Then come the honest votes, and the length of the log that listeners hold at each grade.
  """

pub fn with_tool(scene: fn()) { scenarios.run(main, autostart: false, scene) }

pub fn run_plan(plan: [u8], options: Str = "") -> CommandResult {
  write_file("village.txt", plan)
  run_command("--plan village.txt {options}")
}

// The report from the longest decided log on, without the headings.
pub fn lists_for(plan: Str, options: Str) -> List<Text> {
  (_, some(lists)) = run_plan(plan, options).stdout.cut_text("Longest decided log:\n")
    else panic("a plan's report has the lists")
  lists.lines().filter(line => line != "Requests:").map(line => copy line.trim())
}

test "the defaults that --help gives are those that a run takes" with scenarios {
  with_tool(() => {
    var given = List<Text>()
    for line in run_command("--help").stdout.lines() {
      (before, some(_)) = line.cut_text(" by default)") else continue
      (_, some(value)) = before.cut_last('(') else panic("a default is in brackets")
      given.push("{line.words().list()[0]} {value}")
    }

    expect given.size == 8 and run_command(given.join(" ")) == run_command("")
  })
}

test "a wrong option is refused with exit code 2" with scenarios {
  (options, message) = each(
    ("--members 2 --liars 2", "at least one member must be honest"),
    ("--awake 101", "--awake must be 0 to 100"),
    ("--rounds 0", "--rounds must be at least 1, and not too large"),
    ("--watch Zoe", "--watch must name an honest member"),
    ("--watch Nobody", "--watch must name an honest member"),
    ("--delay 0", "--delay must be at least 1, and not too large"),
  )
  with_tool(() => {
    expect run_command(options)
      == CommandResult { exit_code: 2, stderr: "village: {message} (see --help)\n" }
  })
}

test "an option that a plan replaces is refused, whatever its value" with scenarios {
  (option, value) = each(
    ("--members", 26),
    ("--members", 1),
    ("--liars", 2),
    ("--liars", 30),
    ("--awake", 40),
    ("--stay", 3),
  )
  with_tool(() => {
    expect run_plan("member Rosa 0-\n", "{option} {value}") == CommandResult {
      exit_code: 2,
      stderr: "village: {option} can't be given with --plan (see --help)\n",
    }
  })
}

test "with a plan, --watch takes only its honest members" with scenarios {
  plan = each("member Rosa\nliar Zed", "member Rosa 0-\nliar Zed\n")
  with_tool(() => {
    expect run_plan(plan, "--watch {each("Zed", "Ada")}") == CommandResult {
      exit_code: 2,
      stderr: "village: --watch must name an honest member (see --help)\n",
    }
  })
}

test "a plan that can't be read is refused with exit code 2" with scenarios {
  with_tool(() => {
    expect run_command("--plan gone.txt")
      == CommandResult { exit_code: 2, stderr: "village: \"gone.txt\": no such file or folder\n" }
  })
}

test "a bad plan is refused with exit code 2, and no report" with scenarios {
  (plan, message) = each(
    ("member Rosa 0-\n\nask Zed 14 1\nliar Zed\n", "line 3: a liar can't ask for a night"),
    (
      "# Tom's span runs backwards.\nmember Rosa 0-\nmember Ula 4:60-4\nmember Tom 3:20-3:19\n",
      "line 4: a span can't end before it starts",
    ),
    (
      "member Rosa 0-\nask Rosa 14 1\nwithdraw Rosa 14 2\nwithdraw Zed 14 2\nliar Zed\n",
      "line 4: a liar can't withdraw an ask",
    ),
    (
      "member Rosa 0-\nwithdraw Rosa 9 1\nwithdraw Rosa 14\n",
      "line 3: expected withdraw NAME NIGHT ROUND",
    ),
    ("ask Tom 14 1\nmember Rosa 0-\nmember Tom 3-2\n", "line 3: a span can't end before it starts"),
    ("liar Zed\n", "the plan has no honest member"),
  )
  with_tool(() => {
    expect run_plan(plan) == CommandResult { exit_code: 2, stderr: "village: {message}\n" }
  })
}

test "bytes that aren't UTF-8 are skipped in a comment, and bad in a name" with scenarios {
  with_tool(() => {
    expect run_plan(concat(["# Zo", [0xeb], "\nmember Zo", [0xeb]])) == CommandResult {
      exit_code: 2,
      stderr: "village: line 2: a name is 1 to 20 ASCII letters\n",
    }
  })
}
