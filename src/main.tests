// These tests run the real main, with the real Python book, on a simulated machine.
import server/scenarios { CommandResult, run_command }

// Runs a test's commands on a machine where the file `in` holds these events.
fn with_events(events: Str, scene: fn()) {
  scenarios.run(main, autostart: false, files: [("in", events)], scene)
}

const inflated_order = """
  pharmacy Big 9
  pharmacy Small 3
  pharmacy Idle 0
  order Big 9
  order Small 3
  deliver A 12
  order Big 27
  order Small 3
  deliver B 8
  """

test "a replay shows each pharmacy's share, and where the divisions diverged" with scenarios {
  rounds = """
    Cartons so far, old/new:
    Round  Lot    Big  Small  Idle
    1        A    9/9    3/3   0/0
    2        B  17/15    3/5   0/0
    """
  summary = """
    Pharmacy   Usual  Share  Old  Share  New  Share  Diverged
    Big            9  75.0%   17  85.0%   15  75.0%   round 2
    Small          3  25.0%    3  15.0%    5  25.0%   round 2
    Idle           0   0.0%    0   0.0%    0   0.0%     never

    Allocated                 20          20
    Held back                  0           0
    Recalled                   0           0
    Received                  20          20

    The old and new divisions diverged in round 2, with lot B.
    """
  with_events(inflated_order, () => {
    expect run_command("replay in") == CommandResult { stdout: "{summary}\n" }
    expect run_command("replay in --rounds") == CommandResult { stdout: "{rounds}\n\n{summary}\n" }
  })
}

test "with no file, it replays the made-up shortage" with scenarios {
  output = """
    Pharmacy   Usual  Share  Old  Share  New  Share  Diverged
    Central       40  48.8%  187  46.3%  196  48.5%   round 3
    Harbor        24  29.3%  155  38.4%  118  29.2%   round 3
    Station       12  14.6%   45  11.1%   59  14.6%   round 3
    Village        3   3.7%   10   2.5%   16   4.0%   round 3
    Hillside       2   2.4%    5   1.2%   10   2.5%   round 3
    Island         1   1.2%    2   0.5%    5   1.2%   round 4

    Allocated                404         404
    Held back                  6           6
    Recalled                  21          21
    Received                 431         431

    The old and new divisions diverged in round 3, with lot W03.
    """
  with_events("", () => {
    expect run_command("replay") == CommandResult { stdout: "{output}\n" }
  })
}

test "--rounds shows the round in which a small pharmacy's turn comes" with scenarios {
  events = """
    pharmacy Big 9
    pharmacy Small 1
    order Big 9
    order Small 1
    deliver A 4
    order Big 9
    order Small 1
    deliver B 4
    order Big 9
    order Small 1
    deliver C 2
    """
  output = """
    Cartons so far, old/new:
    Round  Lot   Big  Small
    1        A   4/4    0/0
    2        B   8/7    0/1
    3        C  10/9    0/1

    Pharmacy   Usual  Share  Old   Share  New  Share  Diverged
    Big            9  90.0%   10  100.0%    9  90.0%   round 2
    Small          1  10.0%    0    0.0%    1  10.0%   round 2

    Allocated                 10           10
    Held back                  0            0
    Recalled                   0            0
    Received                  10           10

    The old and new divisions diverged in round 2, with lot B.
    """
  with_events(events, () => {
    expect run_command("replay in --rounds") == CommandResult { stdout: "{output}\n" }
  })
}

test "if every order is filled, the divisions never diverge" with scenarios {
  events = """
    pharmacy Ash 6
    pharmacy Birch 2
    order Ash 6
    order Birch 2
    deliver A 10
    """
  output = """
    Pharmacy   Usual  Share  Old  Share  New  Share  Diverged
    Ash            6  75.0%    6  75.0%    6  75.0%     never
    Birch          2  25.0%    2  25.0%    2  25.0%     never

    Allocated                  8           8
    Held back                  2           2
    Recalled                   0           0
    Received                  10          10

    The old and new divisions never diverged.
    """
  with_events(events, () => {
    expect run_command("replay in") == CommandResult { stdout: "{output}\n" }
  })
}

test "events after the last delivery are one more round, which --rounds doesn't list"
    with scenarios {
  events = """
    pharmacy Ash 2
    pharmacy Birch 2
    reserve 4
    order Ash 2
    deliver A 4
    order Ash 2
    advance Ash 4
    """
  output = """
    Cartons so far, old/new:
    Round  Lot  Ash  Birch
    1        A  0/0    0/0

    Pharmacy   Usual  Share  Old   Share  New   Share  Diverged
    Ash            2  50.0%    4  100.0%    2  100.0%   round 2
    Birch          2  50.0%    0    0.0%    0    0.0%     never

    Allocated                  4            2
    Held back                  0            2
    Recalled                   0            0
    Received                   4            4

    The old and new divisions diverged in round 2, after the last delivery.
    """
  with_events(events, () => {
    expect run_command("replay in --rounds") == CommandResult { stdout: "{output}\n" }
  })
}

test "with nothing to divide, the divisions agree" with scenarios {
  with_events(each("", "deliver A 5", "pharmacy Elm 0\norder Elm 1"), () => {
    expect run_command("replay in --rounds").stdout.ends_with("never diverged.\n")
  })
}

test "a recall after the last delivery can be where the divisions diverge" with scenarios {
  // Each pharmacy gets one carton either way, but from different lots.
  events = """
    pharmacy Elm 1
    pharmacy Oak 1
    deliver A 1
    order Elm 1
    order Oak 2
    deliver B 1
    recall A
    """
  with_events(events, () => {
    expect run_command("replay in").stdout.ends_with("in round 3, after the last delivery.\n")
  })
}

test "in a replay, only the new division has advances repaid" with scenarios {
  events = """
    pharmacy Ash 10
    pharmacy Birch 10
    reserve 4
    order Ash 10
    order Birch 10
    deliver L1 8
    advance Ash 4
    order Ash 10
    order Birch 10
    deliver L2 16
    order Ash 10
    order Birch 10
    advance Ash 3
    deliver L3 5
    """
  summary = """
    Pharmacy   Usual  Share  Old  Share  New  Share  Diverged
    Ash           10  50.0%   14  56.0%   14  56.0%   round 2
    Birch         10  50.0%   11  44.0%   11  44.0%   round 2

    Allocated                 25          25
    Held back                  4           4
    Recalled                   0           0
    Received                  29          29

    The old and new divisions diverged in round 2, with lot L2.
    """
  with_events(events, () => {
    expect run_command("replay in") == CommandResult { stdout: "{summary}\n" }
  })
}

test "in a replay, both sides have the ceiling" with scenarios {
  events = """
    pharmacy Ash 10
    pharmacy Birch 10
    ceiling 2
    order Ash 100
    order Birch 10
    deliver L1 12
    order Birch 20
    deliver L2 16
    """
  summary = """
    Pharmacy   Usual  Share  Old  Share  New  Share  Diverged
    Ash           10  50.0%   14  50.0%   10  35.7%   round 1
    Birch         10  50.0%   14  50.0%   18  64.3%   round 1

    Allocated                 28          28
    Held back                  0           0
    Recalled                   0           0
    Received                  28          28

    The old and new divisions diverged in round 1, with lot L1.
    """
  with_events(events, () => {
    expect run_command("replay in") == CommandResult { stdout: "{summary}\n" }
  })
}

const two_rounds: Str = embed "../examples/two_rounds.txt"

test "the first example in README.md runs as shown" with scenarios {
  rows = """
    round,action,lot,pharmacy,cartons
    1,send,A,Central,4
    1,held,,,0
    2,send,B,Central,3
    2,send,B,Village,1
    2,held,,,0
    """
  with_events(two_rounds, () => {
    expect run_command("allocate in") == CommandResult { stdout: "{rows}\n" }
  })
}

test "allocate lists what to send" with scenarios {
  with_events(inflated_order, () => {
    expect run_command("allocate in").stdout
      .ends_with("2,send,B,Big,6\n2,send,B,Small,2\n2,held,,,0\n")
  })
}

test "statement lists where each pharmacy stands" with scenarios {
  rows = """
    pharmacy,usual,sent,on_order,short,advance,fraction
    Big,9,15,21,3,0,0.00
    Small,3,5,1,1,0,0.00
    Idle,0,0,0,0,0,0.00
    """
  with_events(inflated_order, () => {
    expect run_command("statement in") == CommandResult { stdout: "{rows}\n" }
  })
}

test "a file may have CR LF and comments, even inside a word" with scenarios {
  pharmacies = "# Week 1\r\npharmacy Ash 4\r\npharmacy Elm 4  # by the station\r\n\r\n"
  with_events("{pharmacies}order Ash 4\r\norder Elm 4\r\ncancel Elm#2\r\ndeliver A 6", () => {
    expect run_command("allocate in")
      == CommandResult { stdout: "round,action,lot,pharmacy,cartons\n1,send,A,Ash,4\n1,held,,,2\n" }
  })
}

test "a CR by itself is a mistake, even in a comment" with scenarios {
  with_events("pharmacy Ash 4\norder Ash 4 # note\rdeliver A 4\n", () => {
    expect run_command("allocate in") == CommandResult {
      exit_code: 1,
      stderr: "fair-shares: line 2: a line has to end with LF or CR LF\n",
    }
  })
}

test "an advance with no cartons is a mistake" with scenarios {
  with_events("pharmacy Ash 10\norder Ash 10\nadvance Ash\n", () => {
    expect run_command("statement in") == CommandResult {
      exit_code: 1,
      stderr: "fair-shares: line 3: expected: advance PHARMACY CARTONS\n",
    }
  })
}

test "a ceiling of 0 is a mistake" with scenarios {
  with_events("pharmacy Ash 10\norder Ash 10\nceiling 0\ndeliver L1 5\n", () => {
    expect run_command("allocate in") == CommandResult {
      exit_code: 1,
      stderr: "fair-shares: line 3: a ceiling has to be none, or a whole number from 1 to 2^63 - 1\n",
    }
  })
}

test "a bad line or a missing file is reported, and nothing is printed" with scenarios {
  with_events("deliver A 5\norder Elm 1", () => {
    expect run_command("{each("replay", "allocate", "statement")} in") == CommandResult {
      exit_code: 1,
      stderr: "fair-shares: line 2: no earlier line adds that pharmacy\n",
    }

    expect run_command("{each("replay", "statement")} x")
      == CommandResult { exit_code: 2, stderr: "fair-shares: \"x\": no such file or folder\n" }
  })
}
