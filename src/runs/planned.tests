// What the command prints for a plan that withdraws nothing.
import server/scenarios { CommandResult }
import ../main { legend, lists_for, run_plan, with_tool }

test "shifts that overlap hand the log on, and each asker hears from their own computer"
    with scenarios {
  plan = """
    # Three shifts that overlap, in a day of six rounds.
    member Rosa 0-3 every 6
    member Tom 2-5 every 6
    member Ula 4-7 every 6
    member Wim

    ask Rosa 14 0
    ask tom 14 1
    ask Ula 9 1
    ask Ula 3 1
    ask Wim 5 1
    ask Rosa 20 5
    """
  expected = """
    4 members, 0 lying, seed 1
    {legend}

    round  RTUW  honest  candidate    locked   decided  newly decided
        1  #...       1          1         1         1  night 14 for Rosa
        2  #o..       1          1         1         1
        3  ##..       2          1         1         1
        4  .#o.       1          1         1         1
        5  .##.       2          3         3         3  night 9 for Ula, night 3 for Ula
        6  o.#.       1          3         3         3
        7  #.#.       2          4         4         4  night 20 for Rosa
        8  #o..       1          4         4         4

    The longest decided log has 4 bookings after 8 rounds.
    Rounds without a majority of all members: 8.
    Rounds that broke an assumption: none.
    All decided logs agree.

    Longest decided log:
      night 14 for Rosa
      night 9 for Ula
      night 3 for Ula
      night 20 for Rosa
    Requests:
      Rosa, night 14: booked in round 1
      Tom, night 14: lost to Rosa in round 2
      Ula, night 9: booked in round 5
      Ula, night 3: booked in round 5
      Wim, night 5: waiting
      Rosa, night 20: booked in round 7

    """
  with_tool(() => {
    expect run_plan(plan, "--rounds 8") == CommandResult { stdout: expected }
  })
}

test "a plan's names are used all through the report" with scenarios {
  plan = "liar zed\nmember rosa 0-\nmember Tom 0-\nask Rosa 14 1"
  with_tool(() => {
    lines = run_plan(plan, "--rounds 1 --seed 3 --watch TOM").stdout.lines().map(line => copy line)
    expect lines[0] == "3 members, 1 lying, seed 3"
    expect lines[4..7] == [
      "round  rTz  honest  candidate    locked   decided  newly decided",
      "    1  ##?       2          1         1         1  night 14 for rosa",
      "       Tom: candidate 1 (2 of 3 voters), locked 1 (2 of 3 voters), decided 1 (2 of 3 voters).",
    ]
    expect run_plan(plan, "--watch tom").stdout.contains(" Caught: zed.\n")
  })
}

test "keywords can be names, in a plan with a byte-order mark, tabs and CR LF" with scenarios {
  plan = "\u{feff}# Keywords can be names.\r\nmember ask 0-\r\n\tmember  every\t1-2 every 3\r\n\r\n"
    + "ask ASK 1000000000 0\r\nask Every 7 0\r\nwithdraw ask 7 1\r\n"
  expected = """
    2 members, 0 lying, seed 1
    {legend}

    round  ae  honest  candidate    locked   decided  newly decided
        1  #o       1          1         1         1  night 1000000000 for ask
        2  ##       2          2         2         2  night 7 for every
        3  #.       1          2         2         2

    The longest decided log has 2 bookings after 3 rounds.
    Rounds without a majority of all members: 2.
    Rounds that broke an assumption: none.
    All decided logs agree.

    Longest decided log:
      night 1000000000 for ask
      night 7 for every
    Requests:
      ask, night 1000000000: booked in round 1
      every, night 7: booked in round 2

    """
  with_tool(() => {
    expect run_plan(plan, "--rounds 3") == CommandResult { stdout: expected }
  })
}

test "the lists have their headings even when nothing was decided" with scenarios {
  plan = """
    liar Zed
    member Rosa 2:5-2:9
    ask Rosa 14 1
    """
  expected = """
    2 members, 1 lying, seed 1
    {legend}

    round  RZ  honest  candidate    locked   decided  newly decided
        1  .?       0          -         -         -
           Rosa slept.
           ^ BROKEN: 0 honest voters didn't outnumber 1 liar
        2  o?       0          -         -         -
           Rosa was on for 5 of 61 ticks, too few to grade.
           ^ BROKEN: 0 honest voters didn't outnumber 1 liar

    The longest decided log has 0 bookings after 2 rounds.
    Rounds without a majority of all members: 2.
    Rounds that broke an assumption: 2, starting with round 1.
    All decided logs agree.

    Longest decided log:
    Requests:
      Rosa, night 14: waiting

    """
  with_tool(() => {
    expect run_plan(plan, "--rounds 2 --watch rosa") == CommandResult { stdout: expected }
  })
}

test "a plan with no asks has both lists too" with scenarios {
  with_tool(() => {
    expect run_plan("member Rosa 0-").stdout
      .ends_with("agree.\n\nLongest decided log:\nRequests:\n")
  })
}

test "asks are answered in the file's order, with repeats, and never before their round"
    with scenarios {
  plan = """
    ask Rosa 14 1
    ask Tom 14 1
    ask Rosa 15 1
    member Rosa 0-
    member Tom 0-
    ask Tom 15 3
    ask Rosa 16 3
    ask Tom 14 4
    ask Tom 30 9
    """
  expected = """
    2 members, 0 lying, seed 1
    {legend}

    round  RT  honest  candidate    locked   decided  newly decided
        1  ##       2          1         1         1  night 14 for Tom
        2  ##       2          2         2         2  night 15 for Rosa
        3  ##       2          3         3         3  night 16 for Rosa
        4  ##       2          3         3         3

    The longest decided log has 3 bookings after 4 rounds.
    Rounds without a majority of all members: 0.
    Rounds that broke an assumption: none.
    All decided logs agree.

    Longest decided log:
      night 14 for Tom
      night 15 for Rosa
      night 16 for Rosa
    Requests:
      Rosa, night 14: lost to Tom in round 1
      Tom, night 14: booked in round 1
      Rosa, night 15: booked in round 2
      Tom, night 15: lost to Rosa in round 3
      Rosa, night 16: booked in round 3
      Tom, night 14: booked in round 4
      Tom, night 30: waiting

    """
  with_tool(() => {
    expect run_plan(plan, "--rounds 4") == CommandResult { stdout: expected }
  })
}

test "touching spans leave no gap, and an asker who sleeps waits though others have decided"
    with scenarios {
  plan = """
    member Rosa 1:31-4 0-1:30
    member Tom 0-1:30 1:32-
    member Ula 1-2:5
    ask Ula 7 0
    ask Tom 8 1
    """
  expected = """
    3 members, 0 lying, seed 1
    {legend}

    round  RTU  honest  candidate    locked   decided  newly decided
        1  ##o       2          1         1         1  night 8 for Tom
        2  #oo       1          2         2         2  night 7 for Ula
        3  ##.       2          2         2         2
        4  ##.       2          2         2         2

    The longest decided log has 2 bookings after 4 rounds.
    Rounds without a majority of all members: 1.
    Rounds that broke an assumption: none.
    All decided logs agree.

    Longest decided log:
      night 8 for Tom
      night 7 for Ula
    Requests:
      Ula, night 7: waiting
      Tom, night 8: booked in round 2

    """
  with_tool(() => {
    expect run_plan(plan, "--rounds 4") == CommandResult { stdout: expected }
  })
}

test "a sleeper is answered from its log, but not for an ask after the last round" with scenarios {
  ending = """
    Requests:
      Rosa, night 14: booked in round 1
      Tom, night 14: lost to Rosa in round 3
      Tom, night 14: waiting

    """
  with_tool(() => {
    plan = "member Rosa 0-\nmember Tom 0-1\nask Rosa 14 0\nask Tom 14 3\nask Tom 14 5"
    expect run_plan(plan, "--rounds 4").stdout.ends_with(ending)
  })
}

test "a computer that's never on as a round begins can lose a night, but not book one"
    with scenarios {
  plan = """
    member Rosa 0:30-1:60 every 3
    member Tom 0-
    ask Rosa 14 1
    ask Rosa 15 1
    ask Tom 15 2
    """
  expected = """
    2 members, 0 lying, seed 1
    {legend}

    round  RT  honest  candidate    locked   decided  newly decided
        1  o#       1          0         0         0
        2  .#       1          1         1         1  night 15 for Tom
        3  o#       1          1         1         1
        4  o#       1          1         1         1
        5  .#       1          1         1         1
        6  o#       1          1         1         1
        7  o#       1          1         1         1

    The longest decided log has 1 booking after 7 rounds.
    Rounds without a majority of all members: 7.
    Rounds that broke an assumption: none.
    All decided logs agree.

    Longest decided log:
      night 15 for Tom
    Requests:
      Rosa, night 14: waiting
      Rosa, night 15: lost to Tom in round 4
      Tom, night 15: booked in round 2

    """
  with_tool(() => {
    expect run_plan(plan, "--rounds 7") == CommandResult { stdout: expected }
  })
}

test "a village whose logs agree decides again after rounds in which nobody voted" with scenarios {
  (night, answer) = each((15, "booked in round"), (14, "lost to Rosa in round"))
  plan = "member Rosa 0-1 3-\nmember Tom 3-\nask Rosa 14 1\nask Tom {night} 5\n"
  with_tool(() => {
    lines = lists_for(plan + each("", "member Ula 0-1 3-\nmember Wim 3-"), "--rounds 40")
    expect lines[lines.size - 1].starts_with("Tom, night {night}: {answer}")
  })
}

test "a member who missed a booking catches up from the one who decided it" with scenarios {
  plan = """
    member Rosa 0-1 3-
    member Tom 3-
    ask Rosa 14 1
    ask Tom 15 5
    ask Tom 14 5
    """
  expected = """
    2 members, 0 lying, seed 1
    {legend}

    round  RT  honest  candidate    locked   decided  newly decided
        1  #.       1          1         1         1  night 14 for Rosa
        2  ..       0          -         -         -
           ^ BROKEN: 0 honest voters didn't outnumber 0 liars
        3  oo       0        0-1       0-1       0-1
           ^ BROKEN: 0 honest voters didn't outnumber 0 liars
        4  ##       2          1         1         1
        5  ##       2          2         2         2  night 15 for Tom
        6  ##       2          2         2         2

    The longest decided log has 2 bookings after 6 rounds.
    Rounds without a majority of all members: 3.
    Rounds that broke an assumption: 2, starting with round 2.
    All decided logs agree.

    Longest decided log:
      night 14 for Rosa
      night 15 for Tom
    Requests:
      Rosa, night 14: booked in round 1
      Tom, night 15: booked in round 5
      Tom, night 14: lost to Rosa in round 5

    """
  with_tool(() => {
    expect run_plan(plan, "--rounds 6") == CommandResult { stdout: expected }
  })
}

test "a village in which everyone slept at once carries on from its log" with scenarios {
  plan = """
    member Rosa 0-1 3-
    member Tom 0-1 3-
    ask Rosa 14 1
    ask Tom 15 4
    """
  expected = """
    2 members, 0 lying, seed 4
    {legend}

    round  RT  honest  candidate    locked   decided  newly decided
        1  ##       2          1         1         1  night 14 for Rosa
        2  ..       0          -         -         -
           ^ BROKEN: 0 honest voters didn't outnumber 0 liars
        3  oo       0          1         1         1
           ^ BROKEN: 0 honest voters didn't outnumber 0 liars
        4  ##       2          1         1         1
        5  ##       2          2         2         2  night 15 for Tom
        6  ##       2          2         2         2

    The longest decided log has 2 bookings after 6 rounds.
    Rounds without a majority of all members: 2.
    Rounds that broke an assumption: 2, starting with round 2.
    All decided logs agree.

    Longest decided log:
      night 14 for Rosa
      night 15 for Tom
    Requests:
      Rosa, night 14: booked in round 1
      Tom, night 15: booked in round 5

    """
  with_tool(() => {
    expect run_plan(plan, "--rounds 6 --seed 4") == CommandResult { stdout: expected }
  })
}

test "after a split, the answers from the fork on are DISPUTED" with scenarios {
  plan = """
    member Rosa 0-2
    member Tom 0-1 4-
    ask Rosa 1 1
    ask Rosa 14 2
    ask Tom 14 2
    ask Tom 15 2
    """
  expected = """
    2 members, 0 lying, seed 1
    {legend}

    round  RT  honest  candidate    locked   decided  newly decided
        1  ##       2          1         1         1  night 1 for Rosa
        2  #.       1          2         2         2  night 14 for Rosa
        3  ..       0          -         -         -
           ^ BROKEN: 0 honest voters didn't outnumber 0 liars
        4  .o       0          1         1         1
           ^ BROKEN: 0 honest voters didn't outnumber 0 liars
        5  .#       1          3         3         3  night 14 for Tom, night 15 for Tom
           ^ CONFLICT: as booking 2, Tom decided night 14 for Tom, and Rosa decided night 14 for Rosa

    The longest decided log has 3 bookings after 5 rounds.
    Rounds without a majority of all members: 4.
    Rounds that broke an assumption: 2, starting with round 3.
    Decided logs have been in CONFLICT since round 5.

    Longest decided log:
      night 1 for Rosa
      night 14 for Tom
      night 15 for Tom
    Requests:
      Rosa, night 1: booked in round 1
      Rosa, night 14: booked in round 2, DISPUTED
      Tom, night 14: booked in round 5, DISPUTED
      Tom, night 15: booked in round 5, DISPUTED

    """
  with_tool(() => {
    expect run_plan(plan, "--rounds 5") == CommandResult { exit_code: 1, stdout: expected }
  })
}
