// What the command prints when a limit holds a map back, or just fails to.
import server/scenarios { CommandResult, run_command }
import ./main { check_run, diamond_map, with_tool }

const small_diamond = "1.1>2.1,2.2 2.1,2.2>3.1 3.1>192.0.2.1"

test "forks that are wider than the table or at the hop limit are unfinished" with scenarios {
  sketch = "1.1>2.1,2.2,2.3 2.1,2.2,2.3>3.1 3.1:192.0.2.1"
  expected = """
    192.0.2.1: not reached, 50 probes
       1  10.0.1.1  FORK  unfinished after 6 probes: more branches than the table covers
          ├─> 10.0.2.1  flows 2, 4
          ├─> 10.0.2.2  flow 1
          └─> 10.0.2.3  flows 0, 3, 5
       2  10.0.2.1  fully explored with 6 probes
          └─> 10.0.3.1  flows 2, 4, 10 and 3 more
       2  10.0.2.2  fully explored with 6 probes
          └─> 10.0.3.1  flows 1, 7, 9 and 3 more
       2  10.0.2.3  fully explored with 6 probes
          └─> 10.0.3.1  flows 0, 3, 5 and 3 more
       3  10.0.3.1  REJOIN  unfinished after 0 probes: at the hop limit

    """
  check_run(sketch, "192.0.2.1", expected, options: "--max-hops 3", stopping: "1 6\n2 11", seed: 1)
}

test "the largest limit on flows changes nothing" with scenarios {
  with_tool(() => {
    expect run_command("-n net -t table list --max-flows {Int.max_value()}")
      == CommandResult { stdout: diamond_map }
  })
}

test "the largest limit on probes changes nothing" with scenarios {
  with_tool(() => {
    expect run_command("-n net -t table list --max-probes {Int.max_value()}")
      == CommandResult { stdout: diamond_map }
  })
}

test "one probe finds the gateway" with scenarios {
  expected = """
    192.0.2.1: not reached, 1 probe (stopped early)
       1  10.0.1.1  unfinished after 0 probes: out of probes

    """
  check_run(small_diamond, "192.0.2.1", expected, options: "--max-probes 1")
}

test "the lowest flows get the last probes" with scenarios {
  expected = """
    192.0.2.1: reached at hop 4, 28 probes (stopped early)
       1  10.0.1.1  FORK  fully explored with 11 probes
          ├─> 10.0.2.1  flows 1, 4, 5 and 4 more
          └─> 10.0.2.2  flows 0, 2, 3 and 1 more
       2  10.0.2.1  unfinished after 2 probes: out of probes
          └─> 10.0.3.1  flows 1, 4
       2  10.0.2.2  unfinished after 3 probes: out of probes
          └─> 10.0.3.1  flows 0, 2, 3
       3  10.0.3.1  REJOIN  unfinished after 1 probe: out of probes
          └─> 192.0.2.1  flow 0
       4  192.0.2.1  destination

    """
  check_run(small_diamond, "192.0.2.1", expected, options: "--max-probes 28", seed: 1)
}

test "a map that's one probe short is marked" with scenarios {
  expected = """
    192.0.2.1: reached at hop 4, 41 probes (stopped early)
       1  10.0.1.1  FORK  fully explored with 11 probes
          ├─> 10.0.2.1  flows 1, 4, 5 and 4 more
          └─> 10.0.2.2  flows 0, 2, 3 and 1 more
       2  10.0.2.1  fully explored with 6 probes
          └─> 10.0.3.1  flows 1, 4, 5 and 3 more
       2  10.0.2.2  fully explored with 6 probes
          └─> 10.0.3.1  flows 0, 2, 3 and 3 more
       3  10.0.3.1  REJOIN  unfinished after 5 probes: out of probes
          └─> 192.0.2.1  flows 0, 1, 2 and 2 more
       4  192.0.2.1  destination

    """
  check_run(small_diamond, "192.0.2.1", expected, options: "--max-probes 41", seed: 1)
}

test "a map that's finished by its last probe isn't marked" with scenarios {
  expected = """
    192.0.2.1: reached at hop 4, 42 probes
       1  10.0.1.1  FORK  fully explored with 11 probes
          ├─> 10.0.2.1  flows 1, 4, 5 and 4 more
          └─> 10.0.2.2  flows 0, 2, 3 and 1 more
       2  10.0.2.1  fully explored with 6 probes
          └─> 10.0.3.1  flows 1, 4, 5 and 3 more
       2  10.0.2.2  fully explored with 6 probes
          └─> 10.0.3.1  flows 0, 2, 3 and 3 more
       3  10.0.3.1  REJOIN  fully explored with 6 probes
          └─> 192.0.2.1  flows 0, 1, 2 and 3 more
       4  192.0.2.1  destination

    """
  check_run(small_diamond, "192.0.2.1", expected, options: "--max-probes 42", seed: 1)
}

test "silence that wasn't followed back before the probes ran out is listed last" with scenarios {
  sketch = "1.1>2.1,2.2 2.1,2.2>3.1,3.2 2.1:192.0.2.1> 3.1,3.2>4.1 4.1:192.0.2.1"
  expected = """
    192.0.2.1: reached at hop 5, 37 probes (stopped early)
       1  10.0.1.1  FORK  fully explored with 6 probes
          ├─> 10.0.2.1  flows 5, 6
          └─> 10.0.2.2  flows 0, 1, 2 and 1 more
       2  10.0.2.1  unsure after 3 probes: silence may hide more
          └─┄ * * (not followed)  3 separate silent stretches, flows 4, 5, 6
       2  10.0.2.2  FORK  fully explored with 6 probes
          ├─> 10.0.3.1  flows 2, 9
          └─> 10.0.3.2  flows 0, 1, 3 and 1 more
       3  10.0.3.1  unfinished after 2 probes: out of probes
          └─> 10.0.4.1  flows 2, 9
       3  10.0.3.2  fully explored with 3 probes
          └─> 10.0.4.1  flows 0, 1, 3
       4  10.0.4.1  REJOIN  unfinished after 1 probe: out of probes
          └─> 192.0.2.1  flow 0
       5  192.0.2.1  destination
       2  (not probed)
          └─┄ * (not followed)  1 silent stretch, flow 12

    """
  check_run(
    sketch,
    "192.0.2.1",
    expected,
    options: "--max-probes 37",
    stopping: "1 3\n2 6\n3 9\n4 12",
  )
}

test "each destination has its own probes" with scenarios {
  sketch = "1.1:192.0.2.1>2.1,2.2 2.1,2.2>192.0.2.1 1.1:192.0.2.2"
  expected = """
    192.0.2.1: reached at hop 3, 13 probes (stopped early)
       1  10.0.1.1  FORK  unfinished after 6 probes: out of probes
          ├─> 10.0.2.1  flows 1, 4, 5
          └─> 10.0.2.2  flows 0, 2, 3
       2  10.0.2.1  unfinished after 0 probes: out of probes
       2  10.0.2.2  unfinished after 1 probe: out of probes
          └─> 192.0.2.1  flow 0
       3  192.0.2.1  destination

    192.0.2.2: reached at hop 2, 12 probes
       1  10.0.1.1  fully explored with 6 probes
          └─> 192.0.2.2  flows 0, 1, 2 and 3 more
       2  192.0.2.2  destination

    """
  check_run(sketch, "192.0.2.1,192.0.2.2", expected, options: "--no-reuse --max-probes 13", seed: 1)
}

test "a huge row of the table takes no more than the limit on probes" with scenarios {
  huge = 72_057_594_037_927_936
  sketch = "1.1>2.1 2.1>192.0.2.1"
  expected = """
    192.0.2.1: reached at hop 3, 100 probes (stopped early)
       1  10.0.1.1  unfinished after 1 probe: out of probes
          └─> 10.0.2.1  flow 0
       2  10.0.2.1  unfinished after 1 probe: out of probes
          └─> 192.0.2.1  flow 0
       3  192.0.2.1  destination

    """
  check_run(
    sketch,
    "192.0.2.1",
    expected,
    options: "--max-flows {huge} --max-probes 100",
    stopping: "1 {huge}",
  )
}

test "JSON says that a map stopped early" with scenarios {
  sketch = "1.1>2.1 2.1>192.0.2.1"
  expected = [
    `{"destination":"192.0.2.1","reached_at_hop":3,"probes":6,"stopped_early":true,"reused":null,`,
    `"routers":[{"address":"10.0.1.1","hops":[1],"features":[],"status":"probe_limit","probes":2},`,
    `{"address":"10.0.2.1","hops":[2],"features":[],"status":"probe_limit","probes":1},`,
    `{"address":"192.0.2.1","hops":[3],"features":[],"status":"destination","probes":0}],`,
    `"links":[{"from":"10.0.1.1","to":"10.0.2.1","flow":0,"hop":1},`,
    `{"from":"10.0.2.1","to":"192.0.2.1","flow":0,"hop":2},`,
    `{"from":"10.0.1.1","to":"10.0.2.1","flow":1,"hop":1}],"silences":[],"loops":[]}`,
    "\n",
  ].join("")
  check_run(sketch, "192.0.2.1", expected, options: "--max-probes 6 --json", stopping: "1 3\n2 6")
}
