#!/usr/bin/env python3
"""Runs the built program, $PROGRAM, in real time on the example and on large networks."""
import json
import os
import subprocess
from pathlib import Path

EXAMPLES = Path(__file__).resolve().parent.parent / "examples"


def run(network, destinations, *options, exit_code=0):
    command = [os.environ["PROGRAM"], "-n", network, "-t", EXAMPLES / "table-95.txt", "--json"]
    done = subprocess.run([*command, destinations, *options], stdout=subprocess.PIPE, timeout=120)
    assert done.returncode == exit_code, done.returncode
    return [json.loads(line) for line in done.stdout.splitlines()]


def run_generated(nodes, destinations, *options, exit_code=0, seed=0):
    network = {"gateway": nodes[0]["address"], "seed": seed, "hop_delay_ms": 0, "nodes": nodes}
    Path("network.json").write_text(json.dumps(network))
    Path("destinations.txt").write_text("\n".join(destinations))
    return run("network.json", "destinations.txt", *options, exit_code=exit_code)


def layered(widths):
    """Returns nodes in layers, where each spreads its flows over the whole of the next layer."""
    layers = [[f"10.0.{hop}.{n}" for n in range(width)] for hop, width in enumerate(widths)]
    return [
        {"address": address, "next": following}
        for layer, following in zip(layers, layers[1:] + [[]])
        for address in layer
    ]


def check_explored(route):
    statuses = [router["status"] for router in route["routers"]]
    assert statuses == ["fully_explored"] * (len(statuses) - 1) + ["destination"], route


def the_example():
    rationed, silent, looping = run(EXAMPLES / "network.json", EXAMPLES / "destinations.txt")
    check_explored(rationed)
    assert [silence["end"] for silence in silent["silences"]] == ["reply"] * 6
    assert looping["loops"] == [["10.0.6.2", "10.0.7.1"]]


def the_longest_path():
    nodes = layered([1, 2] * 127 + [1])
    [route] = run_generated(nodes, [nodes[-1]["address"]], "--max-hops", "255")
    assert route["reached_at_hop"] == 255
    check_explored(route)


def the_widest_mesh_that_the_table_covers():
    nodes = layered([1] + [16] * 25 + [1])
    [route] = run_generated(nodes, [nodes[-1]["address"]])
    assert len(route["routers"]) == len(nodes)
    check_explored(route)


def a_mesh_with_just_enough_probes_and_too_few():
    nodes = layered([1, 16, 16, 16, 1])
    hosts = [nodes[-1]["address"]]
    [whole] = run_generated(nodes, hosts)
    assert whole["probes"] > 5_000 and "stopped_early" not in whole
    assert run_generated(nodes, hosts, "--max-probes", str(whole["probes"])) == [whole]
    for limit in [1_000, whole["probes"] - 1]:
        [part] = run_generated(nodes, hosts, "--max-probes", str(limit))
        assert part["probes"] == limit and part["stopped_early"]
        assert all(link in whole["links"] for link in part["links"])


def many_destinations():
    hosts = [f"100.64.{n // 250}.{n % 250}" for n in range(10_000)]
    nodes = layered([1, 4, 4, 1, 1])
    nodes[-1]["routes"] = [{"to": f"{host}/32", "next": [host]} for host in hosts]
    nodes += [{"address": host} for host in hosts]
    routes = run_generated(nodes, hosts)
    assert [route["destination"] for route in routes] == hosts
    for route in routes:
        check_explored(route)

    # Mapping the early hops takes over 150 probes, and reusing them takes 31.
    assert sum(route["probes"] for route in routes) < 32 * len(hosts)

    # Nobody can finish the early hops now, and nobody may wait for that.
    routes = run_generated(nodes, hosts, "--max-probes", "20")
    assert len(routes) == len(hosts)
    assert all(route["probes"] == 20 and route["stopped_early"] for route in routes)


def the_most_flows_that_can_be_diagnosed():
    hosts = [f"100.64.0.{n}" for n in range(8)]
    nodes = layered([1, 4, 1])
    nodes[1]["routes"] = [{"to": f"{host}/32", "next": []} for host in hosts[4:]]
    nodes[-1]["routes"] = [{"to": f"{host}/32", "next": [host]} for host in hosts]
    nodes += [{"address": host} for host in hosts]
    options = ["--diagnose", "10000", "--timeout", "20ms", "--patience", "20ms"]
    *routes, last = run_generated(nodes, hosts, *options, exit_code=1)
    arrived = [route["diagnosis"]["arrived"] for route in routes]
    assert arrived[:4] == [10_000] * 4 and all(7_300 < count < 7_700 for count in arrived[4:])
    assert last["summary"]["causes"] == [{
        "verdict": "degraded",
        "fate": "lost",
        "routers": [nodes[1]["address"]],
        "flows": 80_000 - sum(arrived),
        "destinations": hosts[4:],
    }]


def a_fork_in_a_loop_keeps_the_odds_of_the_table():
    hosts = ["192.0.2.1", "198.51.100.7"]
    nodes = layered([1, 8, 1, 1, 1, 1])
    before, fork, onward, last = nodes[-4:]
    branches = [onward["address"], before["address"], hosts[1]]
    fork["routes"] = [{"to": f"{hosts[1]}/32", "next": branches}]
    last["routes"] = [{"to": f"{host}/32", "next": [host]} for host in hosts]
    nodes += [{"address": host} for host in hosts]
    misses = 0
    for seed in range(1000):
        _, route = run_generated(nodes, hosts, seed=seed)
        found = {link["to"] for link in route["links"] if link["from"] == fork["address"]}
        statuses = {router["status"] for router in route["routers"]}
        assert statuses <= {"fully_explored", "destination"}, route
        misses += found != set(branches)

    assert misses <= 1000 / 20, misses


the_example()
the_longest_path()
the_widest_mesh_that_the_table_covers()
a_mesh_with_just_enough_probes_and_too_few()
many_destinations()
the_most_flows_that_can_be_diagnosed()
a_fork_in_a_loop_keeps_the_odds_of_the_table()
