// What the command prints when a destination may reuse another's early hops.
import server/scenarios { run_command, write_file }
import ./main { check_run, diamond_map, example_table, with_tool }

const two_hosts = "203.0.113.1,203.0.113.2"
const fork_of_four = "1.1>2.1,2.2,2.3,2.4 2.1,2.2,2.3,2.4>3.1 3.1:{two_hosts}"

const fork_of_four_map = """
  203.0.113.1: reached at hop 4, 87 probes
     1  10.0.1.1  FORK  fully explored with 21 probes
        ├─> 10.0.2.1  flows 1, 5, 6 and 2 more
        ├─> 10.0.2.2  flows 4, 8, 9 and 4 more
        ├─> 10.0.2.3  flows 2, 3, 14 and 2 more
        └─> 10.0.2.4  flows 0, 7, 17 and 1 more
     2  10.0.2.1  fully explored with 6 probes
        └─> 10.0.3.1  flows 1, 5, 6 and 3 more
     2  10.0.2.2  fully explored with 6 probes
        └─> 10.0.3.1  flows 4, 8, 9 and 3 more
     2  10.0.2.3  fully explored with 6 probes
        └─> 10.0.3.1  flows 2, 3, 14 and 3 more
     2  10.0.2.4  fully explored with 6 probes
        └─> 10.0.3.1  flows 0, 7, 17 and 3 more
     3  10.0.3.1  REJOIN  fully explored with 6 probes
        └─> 203.0.113.1  flows 0, 1, 5 and 3 more
     4  203.0.113.1  destination

  """

test "reused hops are named as such, unless reuse is turned off" with scenarios {
  with_tool(() => {
    write_file("list", "10.0.0.122\n10.0.0.121\n")
    expect run_command("-n net -t table list --parallel 1").stdout == diamond_map + """

      10.0.0.121: reached at hop 4, 19 probes
            hops before 3 are reused from 10.0.0.122, and only spot-checked
         3  10.0.0.100  fully explored with 6 probes
            └─> 10.0.0.121  flows 0, 1, 2 and 3 more
         4  10.0.0.121  destination

      """
    expect run_command("-n net -t table list --no-reuse").stdout.count("FORK") == 2
  })
}

test "a fork of four is reused after the table's row for four" with scenarios {
  expected = fork_of_four_map + """

    203.0.113.2: reached at hop 4, 29 probes
          hops before 3 are reused from 203.0.113.1, and only spot-checked
       3  10.0.3.1  fully explored with 6 probes
          └─> 203.0.113.2  flows 0, 1, 2 and 3 more
       4  203.0.113.2  destination

    """
  check_run(fork_of_four, two_hosts, expected)
}

test "hops are reused at second hand, and a host listed twice is mapped once" with scenarios {
  list = "# three hosts\n192.0.2.1\n\n192.0.2.2  # one hop further\n192.0.2.1\n192.0.2.3\n"
  sketch = "1.1>2.1,2.2 2.1,2.2>3.1 3.1>4.1 3.1:192.0.2.1 4.1:192.0.2.2,192.0.2.3"
  expected = """
    192.0.2.1: reached at hop 4, 42 probes
       1  10.0.1.1  FORK  fully explored with 11 probes
          ├─> 10.0.2.1  flows 1, 4, 5 and 4 more
          └─> 10.0.2.2  flows 0, 2, 3 and 1 more
       2  10.0.2.1  fully explored with 6 probes
          └─> 10.0.3.1  flows 1, 4, 5 and 3 more
       2  10.0.2.2  fully explored with 6 probes
          └─> 10.0.3.1  flows 0, 2, 3 and 3 more
       3  10.0.3.1  REJOIN  fully explored with 6 probes
          └─> 192.0.2.1  flows 0, 1, 2 and 3 more
       4  192.0.2.1  destination

    192.0.2.2: reached at hop 5, 25 probes
          hops before 3 are reused from 192.0.2.1, and only spot-checked
       3  10.0.3.1  fully explored with 6 probes
          └─> 10.0.4.1  flows 0, 1, 2 and 3 more
       4  10.0.4.1  fully explored with 6 probes
          └─> 192.0.2.2  flows 0, 1, 2 and 3 more
       5  192.0.2.2  destination

    192.0.2.3: reached at hop 5, 20 probes
          hops before 4 are reused from 192.0.2.2, and only spot-checked
       4  10.0.4.1  fully explored with 6 probes
          └─> 192.0.2.3  flows 0, 1, 2 and 3 more
       5  192.0.2.3  destination

    """
  check_run(sketch, list, expected, stopping: "1 6\n2 11\n3 16\n4 21", seed: 1)
}

test "forks side by side are as wide as their hop, up to the table's last row" with scenarios {
  (stopping, probes) = each((example_table, 30), ("1 6\n2 11", 20))
  sketch = "1.1>2.1,2.2 2.1>3.1,3.2 2.2>3.3,3.4 3.1,3.2,3.3,3.4>4.1 4.1:{two_hosts}"
  expected = """
    203.0.113.1: reached at hop 5, 104 probes
       1  10.0.1.1  FORK  fully explored with 11 probes
          ├─> 10.0.2.1  flows 1, 2, 3 and 3 more
          └─> 10.0.2.2  flows 0, 4, 7 and 2 more
       2  10.0.2.1  FORK  fully explored with 11 probes
          ├─> 10.0.3.1  flows 1, 5, 12
          └─> 10.0.3.2  flows 2, 3, 6 and 5 more
       2  10.0.2.2  FORK  fully explored with 11 probes
          ├─> 10.0.3.3  flows 0, 7, 8 and 5 more
          └─> 10.0.3.4  flows 4, 9, 20
       3  10.0.3.1  fully explored with 6 probes
          └─> 10.0.4.1  flows 1, 5, 12 and 3 more
       3  10.0.3.2  fully explored with 6 probes
          └─> 10.0.4.1  flows 2, 3, 6 and 3 more
       3  10.0.3.3  fully explored with 6 probes
          └─> 10.0.4.1  flows 0, 7, 8 and 3 more
       3  10.0.3.4  fully explored with 6 probes
          └─> 10.0.4.1  flows 4, 9, 20 and 3 more
       4  10.0.4.1  REJOIN  fully explored with 6 probes
          └─> 203.0.113.1  flows 0, 7, 8 and 3 more
       5  203.0.113.1  destination

    203.0.113.2: reached at hop 5, {probes} probes
          hops before 4 are reused from 203.0.113.1, and only spot-checked
       4  10.0.4.1  fully explored with 6 probes
          └─> 203.0.113.2  flows 0, 1, 2 and 3 more
       5  203.0.113.2  destination

    """
  check_run(sketch, two_hosts, expected, stopping: stopping)
}

test "a silent branch adds one to the width of reused hops" with scenarios {
  sketch = "1.1>2.1,2.2 2.1,2.2>3.1 *2.2 3.1:{two_hosts}"
  expected = """
    203.0.113.1: reached at hop 4, 42 probes
       1  10.0.1.1  FORK  unsure after 12 probes: silence may hide more
          ├─> 10.0.2.1  flows 1, 2, 3 and 3 more
          └─┄ * 10.0.3.1  6 separate silent stretches, flows 0, 4, 7 and 3 more
       2  10.0.2.1  fully explored with 6 probes
          └─> 10.0.3.1  flows 1, 2, 3 and 3 more
       3  10.0.3.1  REJOIN  fully explored with 6 probes
          └─> 203.0.113.1  flows 0, 1, 4 and 3 more
       4  203.0.113.1  destination

    203.0.113.2: reached at hop 4, 19 probes
          hops before 3 are reused from 203.0.113.1, and only spot-checked
       3  10.0.3.1  fully explored with 6 probes
          └─> 203.0.113.2  flows 0, 1, 2 and 3 more
       4  203.0.113.2  destination

    """
  check_run(sketch, two_hosts, expected)
}

test "a fork isn't reused if its row is above the limit on flows" with scenarios {
  expected = """
    203.0.113.1: reached at hop 4, 66 probes
       1  10.0.1.1  FORK  unfinished after 20 probes: too few flows reached it
          ├─> 10.0.2.1  flows 1, 5, 6 and 2 more
          ├─> 10.0.2.2  flows 4, 8, 9 and 3 more
          ├─> 10.0.2.3  flows 2, 3, 14 and 2 more
          └─> 10.0.2.4  flows 0, 7, 17 and 1 more
       2  10.0.2.1  unfinished after 5 probes: too few flows reached it
          └─> 10.0.3.1  flows 1, 5, 6 and 2 more
       2  10.0.2.2  fully explored with 6 probes
          └─> 10.0.3.1  flows 4, 8, 9 and 3 more
       2  10.0.2.3  unfinished after 5 probes: too few flows reached it
          └─> 10.0.3.1  flows 2, 3, 14 and 2 more
       2  10.0.2.4  unfinished after 4 probes: too few flows reached it
          └─> 10.0.3.1  flows 0, 7, 17 and 1 more
       3  10.0.3.1  REJOIN  fully explored with 6 probes
          └─> 203.0.113.1  flows 0, 1, 5 and 3 more
       4  203.0.113.1  destination

    203.0.113.2: reached at hop 4, 62 probes
       1  10.0.1.1  FORK  unfinished after 20 probes: too few flows reached it
          ├─> 10.0.2.1  flows 1, 9
          ├─> 10.0.2.2  flows 6, 17, 19
          ├─> 10.0.2.3  flows 0, 2, 3 and 7 more
          └─> 10.0.2.4  flows 4, 8, 10 and 2 more
       2  10.0.2.1  unfinished after 2 probes: too few flows reached it
          └─> 10.0.3.1  flows 1, 9
       2  10.0.2.2  unfinished after 3 probes: too few flows reached it
          └─> 10.0.3.1  flows 6, 17, 19
       2  10.0.2.3  fully explored with 6 probes
          └─> 10.0.3.1  flows 0, 2, 3 and 3 more
       2  10.0.2.4  unfinished after 5 probes: too few flows reached it
          └─> 10.0.3.1  flows 4, 8, 10 and 2 more
       3  10.0.3.1  REJOIN  fully explored with 6 probes
          └─> 203.0.113.2  flows 0, 2, 3 and 3 more
       4  203.0.113.2  destination

    """
  check_run(fork_of_four, two_hosts, expected, options: "--max-flows 20")
}

test "an early branch that drops only the second destination's flows is shown" with scenarios {
  expected = fork_of_four_map + """

    203.0.113.2: reached at hop 4, 132 probes
       1  10.0.1.1  FORK  fully explored with 21 probes
          ├─> 10.0.2.1  flows 21, 26, 36
          ├─> 10.0.2.2  flows 19, 22, 25 and 4 more
          ├─> 10.0.2.3  flows 0, 23, 24 and 6 more
          └─> 10.0.2.4  flows 28, 37
       2  10.0.2.1  fully explored with 6 probes
          └─> 10.0.3.1  flows 21, 26, 36 and 3 more
       2  10.0.2.2  unsure after 6 probes: silence may hide more
          └─┄ * * * * (given up)  6 separate silent stretches, flows 6, 17, 19 and 3 more
       2  10.0.2.3  fully explored with 6 probes
          └─> 10.0.3.1  flows 0, 23, 24 and 3 more
       2  10.0.2.4  fully explored with 6 probes
          └─> 10.0.3.1  flows 28, 37, 43 and 3 more
       3  10.0.3.1  REJOIN  fully explored with 6 probes
          └─> 203.0.113.2  flows 0, 1, 2 and 3 more
       4  203.0.113.2  destination

    """
  check_run("{fork_of_four} 2.2:203.0.113.2>", two_hosts, expected)
}

test "a dead branch that one host's flows missed is found for its neighbor" with scenarios {
  hosts = "192.0.2.2,192.0.2.3"
  sketch = "1.1>2.1,2.2 2.1,2.2>3.1 2.1:192.0.2.3> 3.1:{hosts}"
  expected = """
    192.0.2.2: reached at hop 4, 24 probes
       1  10.0.1.1  fully explored with 6 probes
          └─> 10.0.2.2  flows 0, 1, 2 and 3 more
       2  10.0.2.2  fully explored with 6 probes
          └─> 10.0.3.1  flows 0, 1, 2 and 3 more
       3  10.0.3.1  fully explored with 6 probes
          └─> 192.0.2.2  flows 0, 1, 2 and 3 more
       4  192.0.2.2  destination

    192.0.2.3: reached at hop 4, 67 probes
       1  10.0.1.1  FORK  fully explored with 11 probes
          ├─> 10.0.2.1  flows 5, 11, 14 and 2 more
          └─> 10.0.2.2  flows 0, 12, 13 and 3 more
       2  10.0.2.1  unsure after 6 probes: silence may hide more
          └─┄ * * * * (given up)  6 separate silent stretches, flows 2, 3, 4 and 3 more
       2  10.0.2.2  fully explored with 6 probes
          └─> 10.0.3.1  flows 0, 6, 9 and 3 more
       3  10.0.3.1  fully explored with 6 probes
          └─> 192.0.2.3  flows 0, 1, 6 and 3 more
       4  192.0.2.3  destination

    """
  check_run(sketch, hosts, expected, seed: 2)
}

test "only the hops before a fork in a loop are reused" with scenarios {
  hosts = "192.0.2.1,192.0.2.2"
  sketch = "1.1>2.1 2.1>3.1 2.1:192.0.2.2>3.1,2.1,192.0.2.2 3.1>4.1 4.1:{hosts}"
  expected = """
    192.0.2.1: reached at hop 5, 30 probes
       1  10.0.1.1  fully explored with 6 probes
          └─> 10.0.2.1  flows 0, 1, 2 and 3 more
       2  10.0.2.1  fully explored with 6 probes
          └─> 10.0.3.1  flows 0, 1, 2 and 3 more
       3  10.0.3.1  fully explored with 6 probes
          └─> 10.0.4.1  flows 0, 1, 2 and 3 more
       4  10.0.4.1  fully explored with 6 probes
          └─> 192.0.2.1  flows 0, 1, 2 and 3 more
       5  192.0.2.1  destination

    192.0.2.2: reached at hop 3, 50 probes
          hops before 2 are reused from 192.0.2.1, and only spot-checked
       2  10.0.2.1  FORK, LOOP  fully explored with 16 probes  (at hops 2, 3, 4)
          ├─> 10.0.2.1  flows 6, 9, 10 and 3 more
          ├─> 10.0.3.1  flows 0, 8, 11 and 3 more
          └─> 192.0.2.2  flows 7, 13, 14 and 1 more
       3  10.0.3.1  fully explored with 6 probes
          └─> 10.0.4.1  flows 0, 8, 11 and 3 more
       3  192.0.2.2  REJOIN  destination  (at hops 3, 5)
       4  10.0.4.1  fully explored with 6 probes
          └─> 192.0.2.2  flows 0, 1, 4 and 3 more
      loop through 10.0.2.1

    """
  check_run(sketch, hosts, expected, stopping: "1 6\n2 11\n3 16\n4 21", seed: 3)
}

test "hops aren't reused, or checked, if their owner has found a way around" with scenarios {
  sketch = "1.1>2.1,2.1,2.1,2.2 2.1>3.1 2.2>3.2 3.1:192.0.2.2 3.2:192.0.2.1 "
    + "3.1>4.1,4.2,4.3,4.4 4.1,4.2,4.3,4.4>192.0.2.1"
  expected = """
    192.0.2.1: reached at hop 4, 156 probes
       1  10.0.1.1  FORK  fully explored with 11 probes
          ├─> 10.0.2.1  flows 0, 1, 2 and 7 more
          └─> 10.0.2.2  flow 14
       2  10.0.2.1  fully explored with 6 probes
          └─> 10.0.3.1  flows 0, 1, 2 and 3 more
       2  10.0.2.2  fully explored with 6 probes
          └─> 10.0.3.2  flows 14, 24, 25 and 3 more
       3  10.0.3.1  FORK  fully explored with 21 probes
          ├─> 10.0.4.1  flows 0, 1, 7 and 2 more
          ├─> 10.0.4.2  flows 3, 4, 6 and 3 more
          ├─> 10.0.4.3  flows 11, 47
          └─> 10.0.4.4  flows 2, 5, 10 and 5 more
       3  10.0.3.2  fully explored with 6 probes
          └─> 192.0.2.1  flows 8, 14, 24 and 3 more
       4  10.0.4.1  fully explored with 6 probes
          └─> 192.0.2.1  flows 0, 1, 7 and 3 more
       4  10.0.4.2  fully explored with 6 probes
          └─> 192.0.2.1  flows 3, 4, 6 and 3 more
       4  10.0.4.3  fully explored with 6 probes
          └─> 192.0.2.1  flows 11, 47, 58 and 3 more
       4  10.0.4.4  fully explored with 6 probes
          └─> 192.0.2.1  flows 2, 5, 10 and 3 more
       4  192.0.2.1  REJOIN  destination  (at hops 4, 5)

    192.0.2.2: reached at hop 4, 24 probes
       1  10.0.1.1  fully explored with 6 probes
          └─> 10.0.2.1  flows 0, 1, 2 and 3 more
       2  10.0.2.1  fully explored with 6 probes
          └─> 10.0.3.1  flows 0, 1, 2 and 3 more
       3  10.0.3.1  fully explored with 6 probes
          └─> 192.0.2.2  flows 0, 1, 2 and 3 more
       4  192.0.2.2  destination

    """
  check_run(sketch, "192.0.2.1,192.0.2.2", expected, seed: 25)
}

test "JSON names the gate where reused hops end, and its owner" with scenarios {
  hosts = "192.0.2.1,192.0.2.2"
  sketch = "1.1>2.1 2.1:{hosts}"
  expected = [
    `{"destination":"192.0.2.1","reached_at_hop":3,"probes":3,"reused":null,`,
    `"routers":[{"address":"10.0.1.1","hops":[1],"features":[],`,
    `"status":"fully_explored","probes":1},{"address":"10.0.2.1","hops":[2],"features":[],`,
    `"status":"fully_explored","probes":1},{"address":"192.0.2.1","hops":[3],"features":[],`,
    `"status":"destination","probes":0}],`,
    `"links":[{"from":"10.0.1.1","to":"10.0.2.1","flow":0,"hop":1},`,
    `{"from":"10.0.2.1","to":"192.0.2.1","flow":0,"hop":2}],"silences":[],"loops":[]}`,
    "\n",
    `{"destination":"192.0.2.2","reached_at_hop":3,"probes":3,`,
    `"reused":{"owner":"192.0.2.1","hop":2,"router":"10.0.2.1"},`,
    `"routers":[{"address":"10.0.2.1","hops":[2],"features":[],`,
    `"status":"fully_explored","probes":1},{"address":"192.0.2.2","hops":[3],"features":[],`,
    `"status":"destination","probes":0}],`,
    `"links":[{"from":"10.0.2.1","to":"192.0.2.2","flow":0,"hop":2}],"silences":[],"loops":[]}`,
    "\n",
  ].join("")
  check_run(sketch, hosts, expected, options: "--json", stopping: "1 1\n2 2")
}
