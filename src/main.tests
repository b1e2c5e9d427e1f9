// Runs the real main on a simulated machine. The tests here are of its options and inputs, and the
// printed_*.tests files use these helpers to check its output.
import server/scenarios { CommandResult, run_command, write_file }
import ./sketch { network_json }

// Runs the scene on a machine that has the three input files for a diamond.
pub fn with_tool(scene: fn()) {
  scenarios.run(main, autostart: false, () => {
    write_file("net", network_json("a>bc b>d c>d d:y>y d:z>z"))
    write_file("table", "1 6\n2 11\n")
    write_file("list", "10.0.0.122\n")
    scene()
  })
}

pub const diamond_map = """
  10.0.0.122: reached at hop 4, 45 probes
     1  10.0.0.97  FORK  fully explored with 11 probes
        ├─> 10.0.0.98  flows 0, 1, 2 and 5 more
        └─> 10.0.0.99  flows 4, 9, 10
     2  10.0.0.98  fully explored with 6 probes
        └─> 10.0.0.100  flows 0, 1, 2 and 3 more
     2  10.0.0.99  fully explored with 6 probes
        └─> 10.0.0.100  flows 4, 9, 10 and 3 more
     3  10.0.0.100  REJOIN  fully explored with 6 probes
        └─> 10.0.0.122  flows 0, 1, 2 and 3 more
     4  10.0.0.122  destination

  """

pub const example_table: Str = embed "../examples/table-95.txt"

// Maps the hosts one at a time, and checks all that's printed. That has to be the same whether or
// not a hop takes time. The nodes in `rationed` send four replies at once, and earn one every 3 ms.
// `hosts` is the list of destinations, where a comma stands for the end of a line.
pub fn check_run(
  sketch: Str,
  hosts: Str,
  expected: Str,
  options: Str = "",
  stopping: Str = example_table,
  seed: Int = 0,
  rationed: Str = "",
  exit_code: u8 = 0,
) {
  hop_delay_ms = each(0, 1)
  with_tool(() => {
    write_file("net", network_json(sketch, seed, rationed, 3, burst: 4, hop_delay_ms: hop_delay_ms))
    write_file("table", stopping)
    write_file("list", hosts.replace(",", "\n"))
    timing = "--parallel 1 --timeout 20ms --patience 20ms"
    expect run_command("-n net -t table list {timing} {options}".trim())
      == CommandResult { exit_code, stdout: expected }
  })
}

fn refusal(message: Str) -> CommandResult {
  CommandResult { exit_code: 2, stderr: "branchmap: {message}\n" }
}

test "a diamond is mapped" with scenarios {
  with_tool(() => {
    expect run_command("-n net -t table list") == CommandResult { stdout: diamond_map }
  })
}

test "a bad input is named, and nothing is mapped" with scenarios {
  with_tool(() => {
    write_file("lost", `{"gateway":"::1","nodes":[]}`)
    write_file("empty", "\{}")
    expect run_command("-n x -t table list") == refusal("x: no such file or folder")
    expect run_command("-n empty -t table list") == refusal(`empty: "gateway": is needed`)
    expect run_command("-n lost -t table list")
      == refusal("lost: ::1 is a gateway or a next hop, but isn't in the nodes")
    expect run_command("-n net -t table table")
      == refusal("table: line 1: expected one IPv4 or IPv6 address")
    expect run_command("-n net -t list list")
      == refusal("list: line 1: expected a number of branches and a number of probes, such as 2 11")
  })
}

test "a table whose rows don't rise is refused, and its comments count as lines" with scenarios {
  with_tool(() => {
    write_file("table", "# branches, probes\n1 6\n2 6\n")
    mistake = "each row needs more probes than the one before, and the first at least 1"
    expect run_command("-n net -t table list") == refusal("table: line 3: {mistake}")
  })
}

test "an option that's out of range is refused" with scenarios {
  option = each(
    "--parallel 0",
    "--max-hops 256",
    "--max-silent 0",
    "--max-flows 0",
    "--max-probes 0",
    "--timeout 0s",
    "--diagnose 0",
    "--diagnose 10001",
  )
  with_tool(() => {
    refused = run_command("-n net -t table list {option}")
    expect refused.exit_code == 2 and refused.stderr.contains(option.cut(' ').0)
  })
}

test "each limit on the command line reaches the survey" with scenarios {
  with_tool(() => {
    expect run_command("-n net -t table list --max-hops 2").stdout.count("at the hop limit") == 2
    expect run_command("-n net -t table list --max-flows 3").stdout
      .contains("unfinished after 3 probes: too few flows")

    write_file("net", network_json("a>B B>C C>z"))
    expect run_command("-n net -t table list --max-silent 2").stdout.contains("┄ * * (given up)")
    expect run_command("-n net -t table list --max-silent 3").stdout.contains("┄ * * 10.0.0.122")

    write_file("net", network_json("a>b b>z", rationed: "b", every_ms: 5000))
    expect run_command("-n net -t table list --max-flows 6").stdout.contains("┄")
    patient = run_command("-n net -t table list --max-flows 6 --patience 5s")
    expect patient.stdout.count("fully explored") == 2
  })
}
