// What the command prints for a plan with withdrawals.
import server/scenarios { CommandResult }
import ../main { legend, lists_for, run_plan, with_tool }

// Withdrawals that come in time.

test "a withdrawal during sleep frees the night for a neighbor" with scenarios {
  plan = """
    member Rosa 2-
    member Tom 0-
    ask Rosa 14 1
    withdraw Rosa 14 2
    ask Tom 14 4
    """
  expected = """
    2 members, 0 lying, seed 1
    {legend}

    round  RT  honest  candidate    locked   decided  newly decided
        1  .#       1          0         0         0
        2  o#       1          0         0         0
        3  ##       2          0         0         0
        4  ##       2          1         1         1  night 14 for Tom
        5  ##       2          1         1         1

    The longest decided log has 1 booking after 5 rounds.
    Rounds without a majority of all members: 2.
    Rounds that broke an assumption: none.
    All decided logs agree.

    Longest decided log:
      night 14 for Tom
    Requests:
      Rosa, night 14: withdrawn in round 2
      Tom, night 14: booked in round 4

    """
  with_tool(() => {
    expect run_plan(plan, "--rounds 5") == CommandResult { stdout: expected }
  })
}

test "a withdrawal leaves the member's other nights wanted, wherever its line is" with scenarios {
  plan = """
    withdraw ROSA 15 2
    member Rosa 0-
    member Tom 0-
    ask Tom 14 1
    ask Rosa 15 1
    ask Rosa 16 1
    ask Tom 15 3
    """
  expected = """
    2 members, 0 lying, seed 1
    {legend}

    round  RT  honest  candidate    locked   decided  newly decided
        1  ##       2          1         1         1  night 14 for Tom
        2  ##       2          2         2         2  night 16 for Rosa
        3  ##       2          3         3         3  night 15 for Tom
        4  ##       2          3         3         3

    The longest decided log has 3 bookings after 4 rounds.
    Rounds without a majority of all members: 0.
    Rounds that broke an assumption: none.
    All decided logs agree.

    Longest decided log:
      night 14 for Tom
      night 16 for Rosa
      night 15 for Tom
    Requests:
      Tom, night 14: booked in round 1
      Rosa, night 15: withdrawn in round 2
      Rosa, night 16: booked in round 2
      Tom, night 15: booked in round 3

    """
  with_tool(() => {
    expect run_plan(plan, "--rounds 4") == CommandResult { stdout: expected }
  })
}

test "a withdrawal covers every earlier ask, and one in its own round is new" with scenarios {
  plan = """
    member Rosa 3-
    member Tom 0-
    ask Rosa 7 0
    ask Rosa 8 1
    ask Rosa 7 1
    ask Rosa 7 2
    withdraw Rosa 7 2
    """
  expected = """
    2 members, 0 lying, seed 1
    {legend}

    round  RT  honest  candidate    locked   decided  newly decided
        1  .#       1          0         0         0
        2  .#       1          0         0         0
        3  o#       1          0         0         0
        4  ##       2          2         2         2  night 8 for Rosa, night 7 for Rosa
        5  ##       2          2         2         2

    The longest decided log has 2 bookings after 5 rounds.
    Rounds without a majority of all members: 3.
    Rounds that broke an assumption: none.
    All decided logs agree.

    Longest decided log:
      night 8 for Rosa
      night 7 for Rosa
    Requests:
      Rosa, night 7: withdrawn in round 2
      Rosa, night 8: booked in round 4
      Rosa, night 7: withdrawn in round 2
      Rosa, night 7: booked in round 4

    """
  with_tool(() => {
    expect run_plan(plan, "--rounds 5") == CommandResult { stdout: expected }
  })
}

test "the earliest withdrawal counts, unless the ask was lost or the run is over" with scenarios {
  plan = """
    member Rosa 0-
    member Tom 4-
    member Ula 0-
    member Wim
    ask Rosa 14 1
    ask Tom 14 1
    ask Ula 14 2
    ask Wim 5 1
    ask Wim 6 1
    withdraw Tom 14 4
    withdraw Tom 14 3
    withdraw Ula 14 3
    withdraw Wim 5 5
    withdraw Wim 6 6
    withdraw Tom 5 2
    """
  expected = """
    4 members, 0 lying, seed 1
    {legend}

    round  RTUW  honest  candidate    locked   decided  newly decided
        1  #.#.       2          1         1         1  night 14 for Rosa
        2  #.#.       2          1         1         1
        3  #.#.       2          1         1         1
        4  #o#.       2          1         1         1
        5  ###.       3          1         1         1

    The longest decided log has 1 booking after 5 rounds.
    Rounds without a majority of all members: 4.
    Rounds that broke an assumption: none.
    All decided logs agree.

    Longest decided log:
      night 14 for Rosa
    Requests:
      Rosa, night 14: booked in round 1
      Tom, night 14: withdrawn in round 3
      Ula, night 14: lost to Rosa in round 2
      Wim, night 5: withdrawn in round 5
      Wim, night 6: waiting

    """
  with_tool(() => {
    expect run_plan(plan, "--rounds 5") == CommandResult { stdout: expected }
  })
}

// Withdrawals that come too late.

test "a booking says if its withdrawal came too late, and only if that covers the ask"
    with scenarios {
  plan = """
    member Rosa 0-
    member Tom 0-
    ask Rosa 14 1
    withdraw Rosa 14 5
    ask Tom 14 6
    ask Rosa 15 2
    withdraw Rosa 15 8
    ask Rosa 16 3
    withdraw Rosa 16 3
    withdraw Tom 14 7
    ask Rosa 14 6
    """
  with_tool(() => {
    expect lists_for(plan, "--rounds 7") == [
      "night 14 for Rosa",
      "night 15 for Rosa",
      "night 16 for Rosa",
      "Rosa, night 14: booked in round 1, too late to withdraw",
      "Tom, night 14: lost to Rosa in round 6",
      "Rosa, night 15: booked in round 2",
      "Rosa, night 16: booked in round 3",
      "Rosa, night 14: booked in round 6",
    ]
  })
}

test "a booking that's learned after its withdrawal says so too, unless it was asked for again"
    with scenarios {
  plan = """
    member Rosa 0-1:20 4-
    member Tom 0-
    ask Rosa 14 1
    ask Rosa 15 1
    withdraw Rosa 14 2
    withdraw Rosa 15 2
    ask Rosa 15 3
    """
  with_tool(() => {
    expect lists_for(plan, "--rounds 5") == [
      "night 14 for Rosa",
      "night 15 for Rosa",
      "Rosa, night 14: booked in round 4, too late to withdraw",
      "Rosa, night 15: withdrawn in round 2",
      "Rosa, night 15: booked in round 4",
    ]
  })
}

test "a withdrawal is too late if the liars get its night decided afterwards" with scenarios {
  plan = """
    member Rosa 0-
    member Tom 0-
    member Ula 0-
    liar Zed
    ask Rosa 114 1
    withdraw Rosa 114 2
    ask Tom 114 6
    """
  with_tool(() => {
    expect lists_for(plan, "--rounds 6 --seed 187") == [
      "night 114 for Rosa",
      "night 57 for Zed",
      "Rosa, night 114: booked in round 5, too late to withdraw",
      "Tom, night 114: lost to Rosa in round 6",
    ]
  })
}

test "a night that was decided while its asker slept is booked once their computer knows"
    with scenarios {
  plan = "member Rosa 0-1:5 4-\nmember Tom 0-\nask Rosa 14 1\nwithdraw Rosa 14 2\n"
  with_tool(() => {
    expect lists_for(plan, "--rounds 3")
      == ["night 14 for Rosa", "Rosa, night 14: withdrawn in round 2, STILL HELD"]
    expect lists_for(plan + each("", "ask Rosa 14 5"), "--rounds 5")[..2]
      == ["night 14 for Rosa", "Rosa, night 14: booked in round 4, too late to withdraw"]
    expect lists_for(plan + "ask Rosa 14 3\nwithdraw Rosa 14 4", "--rounds 5")[1..] == [
      "Rosa, night 14: withdrawn in round 2",
      "Rosa, night 14: booked in round 4, too late to withdraw",
    ]
  })
}

test "a withdrawn night that others decided is STILL HELD" with scenarios {
  plan = """
    member Rosa 0-1:20
    member Tom 0-
    ask Rosa 14 1
    withdraw Rosa 14 2
    ask Tom 14 3
    """
  with_tool(() => {
    expect lists_for(plan, "--rounds 4") == [
      "night 14 for Rosa",
      "Rosa, night 14: withdrawn in round 2, STILL HELD",
      "Tom, night 14: lost to Rosa in round 3",
    ]
  })
}

test "STILL HELD is only for a member's own night, with no other line in the run" with scenarios {
  plan = """
    member Rosa 0-2:20
    member Tom 0-
    ask Tom 3 1
    ask Rosa 7 2
    ask Rosa 7 2
    ask Rosa 8 2
    ask Rosa 9 2
    ask Rosa 10 3
    ask Rosa 11 3
    withdraw Rosa 7 3
    withdraw Rosa 8 3
    withdraw Rosa 9 3
    withdraw Rosa 10 4
    withdraw Rosa 11 4
    ask Rosa 8 5
    ask Rosa 9 6
    ask Tom 10 4
    """
  with_tool(() => {
    expect lists_for(plan, "--rounds 5") == [
      "night 3 for Tom",
      "night 7 for Rosa",
      "night 8 for Rosa",
      "night 9 for Rosa",
      "night 10 for Tom",
      "Tom, night 3: booked in round 1",
      "Rosa, night 7: withdrawn in round 3, STILL HELD",
      "Rosa, night 7: withdrawn in round 3, STILL HELD",
      "Rosa, night 8: withdrawn in round 3",
      "Rosa, night 9: withdrawn in round 3, STILL HELD",
      "Rosa, night 10: withdrawn in round 4",
      "Rosa, night 11: withdrawn in round 4",
      "Rosa, night 8: waiting",
      "Rosa, night 9: waiting",
      "Tom, night 10: booked in round 4",
    ]
  })
}

// Withdrawals in a village that splits.

test "after a split, a withdrawn ask isn't DISPUTED, but a booking that stands is" with scenarios {
  plan = """
    member Rosa 0-2
    member Tom 0-1 4-
    ask Rosa 14 2
    withdraw Rosa 14 3
    ask Tom 14 2
    withdraw Tom 14 3
    ask Tom 14 4
    """
  with_tool(() => {
    expect lists_for(plan, "--rounds 5")[1..] == [
      "Rosa, night 14: booked in round 2, too late to withdraw, DISPUTED",
      "Tom, night 14: withdrawn in round 3",
      "Tom, night 14: booked in round 5, DISPUTED",
    ]
  })
}

test "after a split, DISPUTED comes last, and a shorter log can still hold a night" with scenarios {
  plan = """
    member Rosa 0-2:20
    member Ula 0-2
    member Tom 3-
    ask Ula 9 1
    ask Rosa 14 2
    withdraw Ula 9 3
    withdraw Rosa 14 3
    ask Tom 14 4
    ask Tom 15 4
    ask Tom 16 4
    """
  with_tool(() => {
    expect lists_for(plan, "--rounds 4") == [
      "night 14 for Tom",
      "night 15 for Tom",
      "night 16 for Tom",
      "Ula, night 9: booked in round 1, too late to withdraw, DISPUTED",
      "Rosa, night 14: withdrawn in round 3, STILL HELD",
      "Tom, night 14: booked in round 4, DISPUTED",
      "Tom, night 15: booked in round 4, DISPUTED",
      "Tom, night 16: booked in round 4, DISPUTED",
    ]
  })
}

test "a lost line warns only by DISPUTED, even if another fork gives its member the night"
    with scenarios {
  plan = """
    member Rosa 0-1:20 3-
    member Tom 0-1
    member Ula 3-
    ask Rosa 14 1
    ask Ula 14 3
    withdraw Rosa 14 5
    """
  expected = """
    3 members, 0 lying, seed 1
    {legend}

    round  RTU  honest  candidate    locked   decided  newly decided
        1  ##.       2          1         1         1  night 14 for Rosa
        2  ...       0          -         -         -
           ^ BROKEN: 0 honest voters didn't outnumber 0 liars
        3  o.o       0          0         0         0
           ^ BROKEN: 0 honest voters didn't outnumber 0 liars
        4  #.#       2          1         1         1
           ^ CONFLICT: as booking 1, Rosa decided night 14 for Ula, and Tom decided night 14 for Rosa
        5  #.#       2          1         1         1

    The longest decided log has 1 booking after 5 rounds.
    Rounds without a majority of all members: 2.
    Rounds that broke an assumption: 2, starting with round 2.
    Decided logs have been in CONFLICT since round 4.

    Longest decided log:
      night 14 for Rosa
    Requests:
      Rosa, night 14: lost to Ula in round 4, DISPUTED
      Ula, night 14: booked in round 4, DISPUTED

    """
  with_tool(() => {
    expect run_plan(plan, "--rounds 5") == CommandResult { exit_code: 1, stdout: expected }
  })
}
