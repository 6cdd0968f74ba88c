// These tests run the real main on a simulated machine.
import server/scenarios { CommandResult, run_command, write_file }

// The second and third lines of every report.
const legend = """
  # voted   o on, but didn't vote   . asleep   ? liar   x liar caught voting twice
  Then come the honest votes, and the length of the log that listeners hold at each grade.
  """

fn with_tool(scene: fn()) { scenarios.run(main, autostart: false, scene) }

fn run_plan(plan: [u8], options: Str = "") -> CommandResult {
  write_file("village.txt", plan)
  run_command("--plan village.txt {options}")
}

// The report from the longest decided log on, without the headings.
fn lists_for(plan: Str, options: Str) -> List<Text> {
  (_, some(lists)) = run_plan(plan, options).stdout.cut_text("Longest decided log:\n")
    else panic("a plan's report has the lists")
  lists.lines().filter(line => line != "Requests:").map(line => copy line.trim())
}

test "a run shows attendance, grades, decisions and the rounds that broke an assumption"
    with scenarios {
  expected = """
    6 members, 1 lying, seed 3
    {legend}

    round  ABCDEF  honest  candidate    locked   decided  newly decided
        1  oooo#x       1          0         0         0
           ^ BROKEN: 1 honest voter didn't outnumber 1 liar
        2  ###o#?       4          1         1         1  night 85 for Eli
        3  .####x       4          2         2         2  night 65 for Dot
        4  ..###?       3          3         3         3  night 19 for Cy

    The longest decided log has 3 bookings after 4 rounds.
    Rounds without a majority of all members: 1.
    Rounds that broke an assumption: 1, starting with round 1.
    All decided logs agree.

    """
  with_tool(() => {
    expect run_command("--members 6 --liars 1 --awake 70 --rounds 4 --seed 3")
      == CommandResult { stdout: expected }
  })
}

test "a conflict is shown once, and the exit code is 1" with scenarios {
  ending = """
        2  ####       4          1         1         1  night 90 for Ada
           ^ BROKEN: a message took 65 ticks, and the bound is 10
           ^ CONFLICT: as booking 1, Ada decided night 90 for Ada, and Ben decided night 79 for Ben
        3  ####       4          2         2       1-2  night 79 for Ben, night 14 for Ben
           ^ BROKEN: a message took 53 ticks, and the bound is 10

    The longest decided log has 2 bookings after 3 rounds.
    Rounds without a majority of all members: 0.
    Rounds that broke an assumption: 3, starting with round 1.
    Decided logs have been in CONFLICT since round 2.

    """
  with_tool(() => {
    run = run_command("--members 4 --liars 0 --awake 100 --storms 100 --rounds 3 --seed 7")
    expect run.exit_code == 1 and run.stdout.ends_with(ending)
  })
}

test "a round that broke both assumptions is marked for both" with scenarios {
  marks = """
           ^ BROKEN: 2 honest voters didn't outnumber 2 liars
           ^ BROKEN: a message took 11 ticks, and the bound is 10

    """
  with_tool(() => {
    expect run_command("--members 4 --awake 100 --delay 11 --rounds 1").stdout.contains(marks)
  })
}

test "every line of a crowded round is printed" with scenarios {
  rounds = """
        1  ###???       3          1         1         1  night 47 for Ada
           Ada: candidate 1 (2 of 2 voters), locked 1 (2 of 2 voters), decided 1 (2 of 2 voters).
           ^ BROKEN: 3 honest voters didn't outnumber 3 liars
           ^ BROKEN: a message took 68 ticks, and the bound is 10
           ^ CONFLICT: as booking 1, Ada decided night 47 for Ada, and Ben decided night 71 for Ben
        2  ###??x       3        2-3       1-3       1-3  night 46 for Cy, night 57 for Dot
           Ada: candidate 3 (4 of 5 voters), locked 3 (4 of 6 voters), decided 1 (3 of 6 voters).
           ^ BROKEN: 3 honest voters didn't outnumber 3 liars
           ^ BROKEN: a message took 38 ticks, and the bound is 10

    """
  with_tool(() => {
    options = "--members 6 --liars 3 --awake 100 --storms 100 --rounds 2 --seed 5 --watch Ada"
    run = run_command(options)
    expect run.exit_code == 1 and run.stdout.contains(rounds)
  })
}

test "a round that nobody heard has no grades" with scenarios {
  with_tool(() => {
    run = run_command("--members 3 --liars 1 --awake 0 --rounds 1")
    expect run.stdout.contains("    1  ..?       0          -         -         -\n")
  })
}

test "a wrong option is refused with exit code 2" with scenarios {
  (options, message) = each(
    ("--members 2 --liars 2", "at least one member must be honest"),
    ("--awake 101", "--awake must be 0 to 100"),
    ("--rounds 0", "--rounds must be at least 1, and not too large"),
    ("--watch Zoe", "--watch must name an honest member"),
    ("--watch Nobody", "--watch must name an honest member"),
    ("--delay 0", "--delay must be at least 1, and not too large"),
  )
  with_tool(() => {
    expect run_command(options)
      == CommandResult { exit_code: 2, stderr: "village: {message} (see --help)\n" }
  })
}

test "--watch shows a member's own count, or why it has none" with scenarios {
  with_tool(() => {
    run = run_command("--members 6 --liars 1 --awake 70 --rounds 3 --seed 3 --watch ada")
    expect run.stdout.lines().map(line => line.trim()).filter(line => line.starts_with("Ada")) == [
      "Ada: candidate 0 (1 of 2 voters), locked 0 (1 of 2 voters), decided 0 (1 of 2 voters). Caught: Fay.",
      "Ada was on for 28 of 61 ticks, too few to grade.",
      "Ada slept.",
    ]
  })
}

test "--storms 100 leaves no round calm, even in a village of two" with scenarios {
  with_tool(() => {
    run = run_command("--members 2 --liars 0 --awake 100 --storms 100 --rounds 20")
    expect run.stdout.contains("Rounds that broke an assumption: 20, starting with round 1.")
  })
}

test "the defaults that --help gives are those that a run takes" with scenarios {
  with_tool(() => {
    var given = List<Text>()
    for line in run_command("--help").stdout.lines() {
      (before, some(_)) = line.cut_text(" by default)") else continue
      (_, some(value)) = before.cut_last('(') else panic("a default is in brackets")
      given.push("{line.words().list()[0]} {value}")
    }

    expect given.size == 8 and run_command(given.join(" ")) == run_command("")
  })
}

test "a plan's names are used all through the report" with scenarios {
  plan = "liar zed\nmember rosa 0-\nmember Tom 0-\nask Rosa 14 1"
  with_tool(() => {
    lines = run_plan(plan, "--rounds 1 --seed 3 --watch TOM").stdout.lines().map(line => copy line)
    expect lines[0] == "3 members, 1 lying, seed 3"
    expect lines[4..7] == [
      "round  rTz  honest  candidate    locked   decided  newly decided",
      "    1  ##?       2          1         1         1  night 14 for rosa",
      "       Tom: candidate 1 (2 of 3 voters), locked 1 (2 of 3 voters), decided 1 (2 of 3 voters).",
    ]
    expect run_plan(plan, "--watch tom").stdout.contains(" Caught: zed.\n")
  })
}

test "an option that a plan replaces is refused, whatever its value" with scenarios {
  (option, value) = each(
    ("--members", 26),
    ("--members", 1),
    ("--liars", 2),
    ("--liars", 30),
    ("--awake", 40),
    ("--stay", 3),
  )
  with_tool(() => {
    expect run_plan("member Rosa 0-\n", "{option} {value}") == CommandResult {
      exit_code: 2,
      stderr: "village: {option} can't be given with --plan (see --help)\n",
    }
  })
}

test "a bad plan is refused with exit code 2, and no report" with scenarios {
  (plan, message) = each(
    ("member Rosa 0-\n\nask Zed 14 1\nliar Zed\n", "line 3: a liar can't ask for a night"),
    (
      "# Tom's span runs backwards.\nmember Rosa 0-\nmember Ula 4:60-4\nmember Tom 3:20-3:19\n",
      "line 4: a span can't end before it starts",
    ),
    (
      "member Rosa 0-\nask Rosa 14 1\nwithdraw Rosa 14 2\nwithdraw Zed 14 2\nliar Zed\n",
      "line 4: a liar can't withdraw an ask",
    ),
    (
      "member Rosa 0-\nwithdraw Rosa 9 1\nwithdraw Rosa 14\n",
      "line 3: expected withdraw NAME NIGHT ROUND",
    ),
    ("liar Zed\n", "the plan has no honest member"),
  )
  with_tool(() => {
    expect run_plan(plan) == CommandResult { exit_code: 2, stderr: "village: {message}\n" }
  })
}

test "bytes that aren't UTF-8 are skipped in a comment, and bad in a name" with scenarios {
  with_tool(() => {
    expect run_plan(concat(["# Zo", [0xeb], "\nmember Zo", [0xeb]])) == CommandResult {
      exit_code: 2,
      stderr: "village: line 2: a name is 1 to 20 ASCII letters\n",
    }
  })
}

test "a plan that can't be read is refused with exit code 2" with scenarios {
  with_tool(() => {
    expect run_command("--plan gone.txt")
      == CommandResult { exit_code: 2, stderr: "village: \"gone.txt\": no such file or folder\n" }
  })
}

test "with a plan, --watch takes only its honest members" with scenarios {
  with_tool(() => {
    expect run_plan("member Rosa\nliar Zed", "--watch {each("Zed", "Ada")}") == CommandResult {
      exit_code: 2,
      stderr: "village: --watch must name an honest member (see --help)\n",
    }
  })
}

test "shifts that overlap hand the log on, and each asker hears from their own computer"
    with scenarios {
  plan = """
    # Three shifts that overlap, in a day of six rounds.
    member Rosa 0-3 every 6
    member Tom 2-5 every 6
    member Ula 4-7 every 6
    member Wim

    ask Rosa 14 0
    ask tom 14 1
    ask Ula 9 1
    ask Ula 3 1
    ask Wim 5 1
    ask Rosa 20 5
    """
  expected = """
    4 members, 0 lying, seed 1
    {legend}

    round  RTUW  honest  candidate    locked   decided  newly decided
        1  #...       1          1         1         1  night 14 for Rosa
        2  #o..       1          1         1         1
        3  ##..       2          1         1         1
        4  .#o.       1          1         1         1
        5  .##.       2          3         3         3  night 9 for Ula, night 3 for Ula
        6  o.#.       1          3         3         3
        7  #.#.       2          4         4         4  night 20 for Rosa
        8  #o..       1          4         4         4

    The longest decided log has 4 bookings after 8 rounds.
    Rounds without a majority of all members: 8.
    Rounds that broke an assumption: none.
    All decided logs agree.

    Longest decided log:
      night 14 for Rosa
      night 9 for Ula
      night 3 for Ula
      night 20 for Rosa
    Requests:
      Rosa, night 14: booked in round 1
      Tom, night 14: lost to Rosa in round 2
      Ula, night 9: booked in round 5
      Ula, night 3: booked in round 5
      Wim, night 5: waiting
      Rosa, night 20: booked in round 7

    """
  with_tool(() => {
    expect run_plan(plan, "--rounds 8") == CommandResult { stdout: expected }
  })
}

test "asks are answered in the file's order, with repeats, and never before their round"
    with scenarios {
  plan = """
    ask Rosa 14 1
    ask Tom 14 1
    ask Rosa 15 1
    member Rosa 0-
    member Tom 0-
    ask Tom 15 3
    ask Rosa 16 3
    ask Tom 14 4
    ask Tom 30 9
    """
  expected = """
    2 members, 0 lying, seed 1
    {legend}

    round  RT  honest  candidate    locked   decided  newly decided
        1  ##       2          1         1         1  night 14 for Tom
        2  ##       2          2         2         2  night 15 for Rosa
        3  ##       2          3         3         3  night 16 for Rosa
        4  ##       2          3         3         3

    The longest decided log has 3 bookings after 4 rounds.
    Rounds without a majority of all members: 0.
    Rounds that broke an assumption: none.
    All decided logs agree.

    Longest decided log:
      night 14 for Tom
      night 15 for Rosa
      night 16 for Rosa
    Requests:
      Rosa, night 14: lost to Tom in round 1
      Tom, night 14: booked in round 1
      Rosa, night 15: booked in round 2
      Tom, night 15: lost to Rosa in round 3
      Rosa, night 16: booked in round 3
      Tom, night 14: booked in round 4
      Tom, night 30: waiting

    """
  with_tool(() => {
    expect run_plan(plan, "--rounds 4") == CommandResult { stdout: expected }
  })
}

test "touching spans leave no gap, and an asker who sleeps waits though others have decided"
    with scenarios {
  plan = """
    member Rosa 1:31-4 0-1:30
    member Tom 0-1:30 1:32-
    member Ula 1-2:5
    ask Ula 7 0
    ask Tom 8 1
    """
  expected = """
    3 members, 0 lying, seed 1
    {legend}

    round  RTU  honest  candidate    locked   decided  newly decided
        1  ##o       2          1         1         1  night 8 for Tom
        2  #oo       1          2         2         2  night 7 for Ula
        3  ##.       2          2         2         2
        4  ##.       2          2         2         2

    The longest decided log has 2 bookings after 4 rounds.
    Rounds without a majority of all members: 1.
    Rounds that broke an assumption: none.
    All decided logs agree.

    Longest decided log:
      night 8 for Tom
      night 7 for Ula
    Requests:
      Ula, night 7: waiting
      Tom, night 8: booked in round 2

    """
  with_tool(() => {
    expect run_plan(plan, "--rounds 4") == CommandResult { stdout: expected }
  })
}

test "after a split, the answers from the fork on are DISPUTED" with scenarios {
  plan = """
    member Rosa 0-2
    member Tom 0-1 4-
    ask Rosa 1 1
    ask Rosa 14 2
    ask Tom 14 2
    ask Tom 15 2
    """
  expected = """
    2 members, 0 lying, seed 1
    {legend}

    round  RT  honest  candidate    locked   decided  newly decided
        1  ##       2          1         1         1  night 1 for Rosa
        2  #.       1          2         2         2  night 14 for Rosa
        3  ..       0          -         -         -
           ^ BROKEN: 0 honest voters didn't outnumber 0 liars
        4  .o       0          1         1         1
           ^ BROKEN: 0 honest voters didn't outnumber 0 liars
        5  .#       1          3         3         3  night 14 for Tom, night 15 for Tom
           ^ CONFLICT: as booking 2, Tom decided night 14 for Tom, and Rosa decided night 14 for Rosa

    The longest decided log has 3 bookings after 5 rounds.
    Rounds without a majority of all members: 4.
    Rounds that broke an assumption: 2, starting with round 3.
    Decided logs have been in CONFLICT since round 5.

    Longest decided log:
      night 1 for Rosa
      night 14 for Tom
      night 15 for Tom
    Requests:
      Rosa, night 1: booked in round 1
      Rosa, night 14: booked in round 2, DISPUTED
      Tom, night 14: booked in round 5, DISPUTED
      Tom, night 15: booked in round 5, DISPUTED

    """
  with_tool(() => {
    expect run_plan(plan, "--rounds 5") == CommandResult { exit_code: 1, stdout: expected }
  })
}

test "the lists have their headings even when nothing was decided" with scenarios {
  plan = """
    liar Zed
    member Rosa 2:5-2:9
    ask Rosa 14 1
    """
  expected = """
    2 members, 1 lying, seed 1
    {legend}

    round  RZ  honest  candidate    locked   decided  newly decided
        1  .?       0          -         -         -
           Rosa slept.
           ^ BROKEN: 0 honest voters didn't outnumber 1 liar
        2  o?       0          -         -         -
           Rosa was on for 5 of 61 ticks, too few to grade.
           ^ BROKEN: 0 honest voters didn't outnumber 1 liar

    The longest decided log has 0 bookings after 2 rounds.
    Rounds without a majority of all members: 2.
    Rounds that broke an assumption: 2, starting with round 1.
    All decided logs agree.

    Longest decided log:
    Requests:
      Rosa, night 14: waiting

    """
  with_tool(() => {
    expect run_plan(plan, "--rounds 2 --watch rosa") == CommandResult { stdout: expected }
  })
}

test "a plan with no asks has both lists too" with scenarios {
  with_tool(() => {
    expect run_plan("member Rosa 0-").stdout
      .ends_with("agree.\n\nLongest decided log:\nRequests:\n")
  })
}

test "a sleeper is answered from its log, but not for an ask after the last round" with scenarios {
  ending = """
    Requests:
      Rosa, night 14: booked in round 1
      Tom, night 14: lost to Rosa in round 3
      Tom, night 14: waiting

    """
  with_tool(() => {
    plan = "member Rosa 0-\nmember Tom 0-1\nask Rosa 14 0\nask Tom 14 3\nask Tom 14 5"
    expect run_plan(plan, "--rounds 4").stdout.ends_with(ending)
  })
}

test "a withdrawal during sleep frees the night for a neighbor" with scenarios {
  plan = """
    member Rosa 2-
    member Tom 0-
    ask Rosa 14 1
    withdraw Rosa 14 2
    ask Tom 14 4
    """
  expected = """
    2 members, 0 lying, seed 1
    {legend}

    round  RT  honest  candidate    locked   decided  newly decided
        1  .#       1          0         0         0
        2  o#       1          0         0         0
        3  ##       2          0         0         0
        4  ##       2          1         1         1  night 14 for Tom
        5  ##       2          1         1         1

    The longest decided log has 1 booking after 5 rounds.
    Rounds without a majority of all members: 2.
    Rounds that broke an assumption: none.
    All decided logs agree.

    Longest decided log:
      night 14 for Tom
    Requests:
      Rosa, night 14: withdrawn in round 2
      Tom, night 14: booked in round 4

    """
  with_tool(() => {
    expect run_plan(plan, "--rounds 5") == CommandResult { stdout: expected }
  })
}

test "a withdrawal leaves the member's other nights wanted, wherever its line is" with scenarios {
  plan = """
    withdraw ROSA 15 2
    member Rosa 0-
    member Tom 0-
    ask Tom 14 1
    ask Rosa 15 1
    ask Rosa 16 1
    ask Tom 15 3
    """
  expected = """
    2 members, 0 lying, seed 1
    {legend}

    round  RT  honest  candidate    locked   decided  newly decided
        1  ##       2          1         1         1  night 14 for Tom
        2  ##       2          2         2         2  night 16 for Rosa
        3  ##       2          3         3         3  night 15 for Tom
        4  ##       2          3         3         3

    The longest decided log has 3 bookings after 4 rounds.
    Rounds without a majority of all members: 0.
    Rounds that broke an assumption: none.
    All decided logs agree.

    Longest decided log:
      night 14 for Tom
      night 16 for Rosa
      night 15 for Tom
    Requests:
      Tom, night 14: booked in round 1
      Rosa, night 15: withdrawn in round 2
      Rosa, night 16: booked in round 2
      Tom, night 15: booked in round 3

    """
  with_tool(() => {
    expect run_plan(plan, "--rounds 4") == CommandResult { stdout: expected }
  })
}

test "a withdrawal covers every earlier ask, and one in its own round is new" with scenarios {
  plan = """
    member Rosa 3-
    member Tom 0-
    ask Rosa 7 0
    ask Rosa 8 1
    ask Rosa 7 1
    ask Rosa 7 2
    withdraw Rosa 7 2
    """
  expected = """
    2 members, 0 lying, seed 1
    {legend}

    round  RT  honest  candidate    locked   decided  newly decided
        1  .#       1          0         0         0
        2  .#       1          0         0         0
        3  o#       1          0         0         0
        4  ##       2          2         2         2  night 8 for Rosa, night 7 for Rosa
        5  ##       2          2         2         2

    The longest decided log has 2 bookings after 5 rounds.
    Rounds without a majority of all members: 3.
    Rounds that broke an assumption: none.
    All decided logs agree.

    Longest decided log:
      night 8 for Rosa
      night 7 for Rosa
    Requests:
      Rosa, night 7: withdrawn in round 2
      Rosa, night 8: booked in round 4
      Rosa, night 7: withdrawn in round 2
      Rosa, night 7: booked in round 4

    """
  with_tool(() => {
    expect run_plan(plan, "--rounds 5") == CommandResult { stdout: expected }
  })
}

test "the earliest withdrawal counts, unless the ask was lost or the run is over" with scenarios {
  plan = """
    member Rosa 0-
    member Tom 4-
    member Ula 0-
    member Wim
    ask Rosa 14 1
    ask Tom 14 1
    ask Ula 14 2
    ask Wim 5 1
    ask Wim 6 1
    withdraw Tom 14 4
    withdraw Tom 14 3
    withdraw Ula 14 3
    withdraw Wim 5 5
    withdraw Wim 6 6
    withdraw Tom 5 2
    """
  expected = """
    4 members, 0 lying, seed 1
    {legend}

    round  RTUW  honest  candidate    locked   decided  newly decided
        1  #.#.       2          1         1         1  night 14 for Rosa
        2  #.#.       2          1         1         1
        3  #.#.       2          1         1         1
        4  #o#.       2          1         1         1
        5  ###.       3          1         1         1

    The longest decided log has 1 booking after 5 rounds.
    Rounds without a majority of all members: 4.
    Rounds that broke an assumption: none.
    All decided logs agree.

    Longest decided log:
      night 14 for Rosa
    Requests:
      Rosa, night 14: booked in round 1
      Tom, night 14: withdrawn in round 3
      Ula, night 14: lost to Rosa in round 2
      Wim, night 5: withdrawn in round 5
      Wim, night 6: waiting

    """
  with_tool(() => {
    expect run_plan(plan, "--rounds 5") == CommandResult { stdout: expected }
  })
}

test "a night that was decided while its asker slept is booked once their computer knows"
    with scenarios {
  plan = "member Rosa 0-1:5 4-\nmember Tom 0-\nask Rosa 14 1\nwithdraw Rosa 14 2\n"
  with_tool(() => {
    expect lists_for(plan, "--rounds 3")
      == ["night 14 for Rosa", "Rosa, night 14: withdrawn in round 2, STILL HELD"]
    expect lists_for(plan + each("", "ask Rosa 14 5"), "--rounds 5")[..2]
      == ["night 14 for Rosa", "Rosa, night 14: booked in round 4, too late to withdraw"]
    expect lists_for(plan + "ask Rosa 14 3\nwithdraw Rosa 14 4", "--rounds 5")[1..] == [
      "Rosa, night 14: withdrawn in round 2",
      "Rosa, night 14: booked in round 4, too late to withdraw",
    ]
  })
}

test "after a split, a withdrawn ask isn't DISPUTED, but a booking that stands is" with scenarios {
  plan = """
    member Rosa 0-2
    member Tom 0-1 4-
    ask Rosa 14 2
    withdraw Rosa 14 3
    ask Tom 14 2
    withdraw Tom 14 3
    ask Tom 14 4
    """
  with_tool(() => {
    expect lists_for(plan, "--rounds 5")[1..] == [
      "Rosa, night 14: booked in round 2, too late to withdraw, DISPUTED",
      "Tom, night 14: withdrawn in round 3",
      "Tom, night 14: booked in round 5, DISPUTED",
    ]
  })
}

test "a village whose logs agree decides again after rounds in which nobody voted" with scenarios {
  (night, answer) = each((15, "booked in round"), (14, "lost to Rosa in round"))
  plan = "member Rosa 0-1 3-\nmember Tom 3-\nask Rosa 14 1\nask Tom {night} 5\n"
  with_tool(() => {
    lines = lists_for(plan + each("", "member Ula 0-1 3-\nmember Wim 3-"), "--rounds 40")
    expect lines[lines.size - 1].starts_with("Tom, night {night}: {answer}")
  })
}

test "a village that splits and goes on prints all its grades and news" with scenarios {
  expected = """
    6 members, 1 lying, seed 1
    {legend}

    round  ABCDEF  honest  candidate    locked   decided  newly decided
        1  #####?       5          0         0         0
           ^ BROKEN: a message took 24 ticks, and the bound is 10
        2  #####?       5          1         1         1  night 35 for Dot
           ^ BROKEN: a message took 71 ticks, and the bound is 10
           ^ CONFLICT: as booking 1, Ada decided night 35 for Dot, and Cy decided night 79 for Eli
        3  #####?       5        1-2       1-2       1-2  night 13 for Ben
        4  #####x       5        1-3       1-2       1-2
        5  #####?       5        1-4       1-4       1-2
           ^ BROKEN: a message took 57 ticks, and the bound is 10
        6  #####?       5        1-2       1-2       1-2
        7  #####x       5        1-3       1-3       1-3  night 79 for Eli, night 7 for Cy, night 86 for Eli
           ^ BROKEN: a message took 60 ticks, and the bound is 10
        8  #####x       5        1-3       1-3       1-3

    The longest decided log has 3 bookings after 8 rounds.
    Rounds without a majority of all members: 0.
    Rounds that broke an assumption: 4, starting with round 1.
    Decided logs have been in CONFLICT since round 2.

    """
  with_tool(() => {
    expect run_command("--members 6 --liars 1 --awake 100 --storms 60 --rounds 8 --seed 1")
      == CommandResult { exit_code: 1, stdout: expected }
  })
}

test "a withdrawn night that others decided is STILL HELD" with scenarios {
  plan = """
    member Rosa 0-1:20
    member Tom 0-
    ask Rosa 14 1
    withdraw Rosa 14 2
    ask Tom 14 3
    """
  with_tool(() => {
    expect lists_for(plan, "--rounds 4") == [
      "night 14 for Rosa",
      "Rosa, night 14: withdrawn in round 2, STILL HELD",
      "Tom, night 14: lost to Rosa in round 3",
    ]
  })
}

test "STILL HELD is only for a member's own night, with no other line in the run" with scenarios {
  plan = """
    member Rosa 0-2:20
    member Tom 0-
    ask Tom 3 1
    ask Rosa 7 2
    ask Rosa 7 2
    ask Rosa 8 2
    ask Rosa 9 2
    ask Rosa 10 3
    ask Rosa 11 3
    withdraw Rosa 7 3
    withdraw Rosa 8 3
    withdraw Rosa 9 3
    withdraw Rosa 10 4
    withdraw Rosa 11 4
    ask Rosa 8 5
    ask Rosa 9 6
    ask Tom 10 4
    """
  with_tool(() => {
    expect lists_for(plan, "--rounds 5") == [
      "night 3 for Tom",
      "night 7 for Rosa",
      "night 8 for Rosa",
      "night 9 for Rosa",
      "night 10 for Tom",
      "Tom, night 3: booked in round 1",
      "Rosa, night 7: withdrawn in round 3, STILL HELD",
      "Rosa, night 7: withdrawn in round 3, STILL HELD",
      "Rosa, night 8: withdrawn in round 3",
      "Rosa, night 9: withdrawn in round 3, STILL HELD",
      "Rosa, night 10: withdrawn in round 4",
      "Rosa, night 11: withdrawn in round 4",
      "Rosa, night 8: waiting",
      "Rosa, night 9: waiting",
      "Tom, night 10: booked in round 4",
    ]
  })
}

test "a booking says if its withdrawal came too late, and only if that covers the ask"
    with scenarios {
  plan = """
    member Rosa 0-
    member Tom 0-
    ask Rosa 14 1
    withdraw Rosa 14 5
    ask Tom 14 6
    ask Rosa 15 2
    withdraw Rosa 15 8
    ask Rosa 16 3
    withdraw Rosa 16 3
    withdraw Tom 14 7
    ask Rosa 14 6
    """
  with_tool(() => {
    expect lists_for(plan, "--rounds 7") == [
      "night 14 for Rosa",
      "night 15 for Rosa",
      "night 16 for Rosa",
      "Rosa, night 14: booked in round 1, too late to withdraw",
      "Tom, night 14: lost to Rosa in round 6",
      "Rosa, night 15: booked in round 2",
      "Rosa, night 16: booked in round 3",
      "Rosa, night 14: booked in round 6",
    ]
  })
}

test "a booking that's learned after its withdrawal says so too, unless it was asked for again"
    with scenarios {
  plan = """
    member Rosa 0-1:20 4-
    member Tom 0-
    ask Rosa 14 1
    ask Rosa 15 1
    withdraw Rosa 14 2
    withdraw Rosa 15 2
    ask Rosa 15 3
    """
  with_tool(() => {
    expect lists_for(plan, "--rounds 5") == [
      "night 14 for Rosa",
      "night 15 for Rosa",
      "Rosa, night 14: booked in round 4, too late to withdraw",
      "Rosa, night 15: withdrawn in round 2",
      "Rosa, night 15: booked in round 4",
    ]
  })
}

test "after a split, DISPUTED comes last, and a shorter log can still hold a night" with scenarios {
  plan = """
    member Rosa 0-2:20
    member Ula 0-2
    member Tom 3-
    ask Ula 9 1
    ask Rosa 14 2
    withdraw Ula 9 3
    withdraw Rosa 14 3
    ask Tom 14 4
    ask Tom 15 4
    ask Tom 16 4
    """
  with_tool(() => {
    expect lists_for(plan, "--rounds 4") == [
      "night 14 for Tom",
      "night 15 for Tom",
      "night 16 for Tom",
      "Ula, night 9: booked in round 1, too late to withdraw, DISPUTED",
      "Rosa, night 14: withdrawn in round 3, STILL HELD",
      "Tom, night 14: booked in round 4, DISPUTED",
      "Tom, night 15: booked in round 4, DISPUTED",
      "Tom, night 16: booked in round 4, DISPUTED",
    ]
  })
}

test "a withdrawal is too late if the liars get its night decided afterwards" with scenarios {
  plan = """
    member Rosa 0-
    member Tom 0-
    member Ula 0-
    liar Zed
    ask Rosa 114 1
    withdraw Rosa 114 2
    ask Tom 114 6
    """
  with_tool(() => {
    expect lists_for(plan, "--rounds 6 --seed 187") == [
      "night 114 for Rosa",
      "night 57 for Zed",
      "Rosa, night 114: booked in round 5, too late to withdraw",
      "Tom, night 114: lost to Rosa in round 6",
    ]
  })
}
