// What the command prints for a village that's drawn at random, with no plan.
import server/scenarios { CommandResult, run_command }
import ../main { legend, with_tool }

test "a run shows attendance, grades, decisions and the rounds that broke an assumption"
    with scenarios {
  expected = """
    6 members, 1 lying, seed 3
    {legend}

    round  ABCDEF  honest  candidate    locked   decided  newly decided
        1  oooo#x       1          0         0         0
           ^ BROKEN: 1 honest voter didn't outnumber 1 liar
        2  ###o#?       4          1         1         1  night 85 for Eli
        3  .####x       4          2         2         2  night 65 for Dot
        4  ..###?       3          3         3         3  night 19 for Cy

    The longest decided log has 3 bookings after 4 rounds.
    Rounds without a majority of all members: 1.
    Rounds that broke an assumption: 1, starting with round 1.
    All decided logs agree.

    """
  with_tool(() => {
    expect run_command("--members 6 --liars 1 --awake 70 --rounds 4 --seed 3")
      == CommandResult { stdout: expected }
  })
}

test "a round that nobody heard has no grades" with scenarios {
  with_tool(() => {
    run = run_command("--members 3 --liars 1 --awake 0 --rounds 1")
    expect run.stdout.contains("    1  ..?       0          -         -         -\n")
  })
}

test "--watch shows a member's own count, or why it has none" with scenarios {
  with_tool(() => {
    run = run_command("--members 6 --liars 1 --awake 70 --rounds 3 --seed 3 --watch ada")
    expect run.stdout.lines().map(line => line.trim()).filter(line => line.starts_with("Ada")) == [
      "Ada: candidate 0 (1 of 2 voters), locked 0 (1 of 2 voters), decided 0 (1 of 2 voters). Caught: Fay.",
      "Ada was on for 28 of 61 ticks, too few to grade.",
      "Ada slept.",
    ]
  })
}

test "after Zoe the names start again with a number, and --watch takes those too" with scenarios {
  expected = """
    29 members, 1 lying, seed 2
    {legend}

    round  ABCDEFGHIJKLMNOPQRSTUVWXYZABC  honest  candidate    locked   decided  newly decided
        1  #o##.o#..##o##.o#..##o.#####x      16          1         1         1  night 56 for Una
           Ben2: candidate 1 (16 of 17 voters), locked 1 (16 of 17 voters), decided 1 (16 of 17 voters). Caught: Cy2.
        2  #o##.##.o##o##.o#o.###.#####?      18          2         2         2  night 39 for Ada2
           Ben2: candidate 2 (19 of 19 voters), locked 2 (19 of 19 voters), decided 2 (19 of 19 voters).
        3  #.#...#.o#.#o#.##oo###.#####?      16          3         3         3  night 10 for Lou
           Ben2: candidate 3 (16 of 17 voters), locked 3 (16 of 17 voters), decided 3 (16 of 17 voters).

    The longest decided log has 3 bookings after 3 rounds.
    Rounds without a majority of all members: 0.
    Rounds that broke an assumption: none.
    All decided logs agree.

    """
  with_tool(() => {
    expect run_command("--members 29 --liars 1 --awake 60 --rounds 3 --seed 2 --watch ben2")
      == CommandResult { stdout: expected }
  })
}

test "a round that broke both assumptions is marked for both" with scenarios {
  marks = """
           ^ BROKEN: 2 honest voters didn't outnumber 2 liars
           ^ BROKEN: a message took 11 ticks, and the bound is 10

    """
  with_tool(() => {
    expect run_command("--members 4 --awake 100 --delay 11 --rounds 1").stdout.contains(marks)
  })
}

test "--storms 100 leaves no round calm, even in a village of two" with scenarios {
  with_tool(() => {
    run = run_command("--members 2 --liars 0 --awake 100 --storms 100 --rounds 20")
    expect run.stdout.contains("Rounds that broke an assumption: 20, starting with round 1.")
  })
}

test "a conflict is shown once, and the exit code is 1" with scenarios {
  ending = """
        2  ####       4          1         1         1  night 90 for Ada
           ^ BROKEN: a message took 65 ticks, and the bound is 10
           ^ CONFLICT: as booking 1, Ada decided night 90 for Ada, and Ben decided night 79 for Ben
        3  ####       4          2         2       1-2  night 79 for Ben, night 14 for Ben
           ^ BROKEN: a message took 53 ticks, and the bound is 10

    The longest decided log has 2 bookings after 3 rounds.
    Rounds without a majority of all members: 0.
    Rounds that broke an assumption: 3, starting with round 1.
    Decided logs have been in CONFLICT since round 2.

    """
  with_tool(() => {
    run = run_command("--members 4 --liars 0 --awake 100 --storms 100 --rounds 3 --seed 7")
    expect run.exit_code == 1 and run.stdout.ends_with(ending)
  })
}

test "every line of a crowded round is printed" with scenarios {
  rounds = """
        1  ###???       3          1         1         1  night 47 for Ada
           Ada: candidate 1 (2 of 2 voters), locked 1 (2 of 2 voters), decided 1 (2 of 2 voters).
           ^ BROKEN: 3 honest voters didn't outnumber 3 liars
           ^ BROKEN: a message took 68 ticks, and the bound is 10
           ^ CONFLICT: as booking 1, Ada decided night 47 for Ada, and Ben decided night 71 for Ben
        2  ###??x       3        2-3       1-3       1-3  night 46 for Cy, night 57 for Dot
           Ada: candidate 3 (4 of 5 voters), locked 3 (4 of 6 voters), decided 1 (3 of 6 voters).
           ^ BROKEN: 3 honest voters didn't outnumber 3 liars
           ^ BROKEN: a message took 38 ticks, and the bound is 10

    """
  with_tool(() => {
    options = "--members 6 --liars 3 --awake 100 --storms 100 --rounds 2 --seed 5 --watch Ada"
    run = run_command(options)
    expect run.exit_code == 1 and run.stdout.contains(rounds)
  })
}

test "a village that splits and goes on prints all its grades and news" with scenarios {
  expected = """
    6 members, 1 lying, seed 1
    {legend}

    round  ABCDEF  honest  candidate    locked   decided  newly decided
        1  #####?       5          0         0         0
           ^ BROKEN: a message took 24 ticks, and the bound is 10
        2  #####?       5          1         1         1  night 35 for Dot
           ^ BROKEN: a message took 71 ticks, and the bound is 10
           ^ CONFLICT: as booking 1, Ada decided night 35 for Dot, and Cy decided night 79 for Eli
        3  #####?       5        1-2       1-2       1-2  night 13 for Ben
        4  #####x       5        1-3       1-2       1-2
        5  #####?       5        1-4       1-4       1-2
           ^ BROKEN: a message took 57 ticks, and the bound is 10
        6  #####?       5        1-2       1-2       1-2
        7  #####x       5        1-3       1-3       1-3  night 79 for Eli, night 7 for Cy, night 86 for Eli
           ^ BROKEN: a message took 60 ticks, and the bound is 10
        8  #####x       5        1-3       1-3       1-3

    The longest decided log has 3 bookings after 8 rounds.
    Rounds without a majority of all members: 0.
    Rounds that broke an assumption: 4, starting with round 1.
    Decided logs have been in CONFLICT since round 2.

    """
  with_tool(() => {
    expect run_command("--members 6 --liars 1 --awake 100 --storms 60 --rounds 8 --seed 1")
      == CommandResult { exit_code: 1, stdout: expected }
  })
}
