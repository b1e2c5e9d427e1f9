# Reviews

## 2027-01-09, at 11127d3
Three bugs, all seen in the built program with examples/table-95.txt, and the default options unless
others are given.

I tried 2,500 drawn networks with loops, silence, rationing, reuse and tight limits, each without
`--max-probes` and with up to three values of it. Their links, silences, counts, statuses and diagnoses
agreed with a separate model, and no run panicked or hung. I also tried odd input files, extreme
options, IPv4 beside IPv6, forks of up to 250, and about 60 runs with the default timing.

This writes the inputs for bugs 1 and 2:

```python
import json
def write(name, nodes, hosts):
    json.dump({"gateway": nodes[0]["address"], "nodes": nodes}, open(name + ".json", "w"))
    open(name + ".txt", "w").write("\n".join(hosts))
def layers(widths):
    rows = [[f"10.0.{h+1}.{n+1}" for n in range(w)] for h, w in enumerate(widths)]
    return [{"address": a, "next": b} for row, b in zip(rows, rows[1:] + [[]]) for a in row]

nodes, hosts = layers([1, 1, 4]), [f"100.64.0.{n+1}" for n in range(64)]
for node in nodes[2:]: node["routes"] = [{"to": h + "/32", "next": [h]} for h in hosts]
nodes[2]["ration"] = {"burst": 5, "every_ms": 10}
write("ration", nodes + [{"address": h} for h in hosts], hosts)

nodes = layers([1] + [4] * 13 + [1])
nodes[1]["next"] = []
write("dead", nodes, ["10.0.15.1"])
```

### Bug 1. One rationing router among four holds 64 destinations up for over 15 minutes
- **Input:** `-n ration.json ration.txt`. The hosts are behind a fork of four, and one of the four gives
  100 replies a second. Nothing is silent.
- **Right answer:** the maps, in about half a minute. They take some 5,200 probes in all, so even sending
  every one at that router's pace would take 52 s. The same input takes 19 s with `--parallel 1`, and 28 s
  if all four routers ration.
- **What it did:** it had printed nothing when I stopped it after 15 minutes, in both of two runs. The
  same went for 100, 200 and 300 hosts. With 30 hosts it took 118 s and 130 s.

### Bug 2. One dead branch near the source makes a single map take minutes
- **Input:** `-n dead.json dead.txt`. There's one destination at hop 15, behind layers of four routers,
  and one router at hop 2 drops its flows. Nothing rations. This is the kind of failure in SPEC.md.
- **Right answer:** the map, in seconds. It takes 1.4 s without the dead branch, and 6 s if the dead
  router is at hop 14. `--max-probes 1 --diagnose 1000` takes 6 s on this very network.
- **What it did:** it took 206 s for 1,792 probes, in both of two runs, with 0.2 s of processor time.
  With the destination at hop 11, it took 106 s.

### Bug 3. Hops are reused though their owner's map shows a way around the router where they end
- **Input:** `--parallel 1`, the destinations 192.0.2.1 and 192.0.2.2, and this network:

```json
{"gateway": "10.0.1.1", "seed": 7, "nodes": [
  {"address": "10.0.1.1", "next": ["10.0.2.1", "10.0.2.1", "10.0.2.1", "10.0.2.2"]},
  {"address": "10.0.2.1", "next": ["10.0.3.1"]},
  {"address": "10.0.2.2", "next": ["10.0.3.2"]},
  {"address": "10.0.3.1", "next": ["10.0.4.1", "10.0.4.2", "10.0.4.3", "10.0.4.4"],
   "routes": [{"to": "192.0.2.2/32", "next": ["192.0.2.2"]}]},
  {"address": "10.0.3.2", "routes": [{"to": "192.0.2.1/32", "next": ["192.0.2.1"]}]},
  {"address": "10.0.4.1", "next": ["192.0.2.1"]}, {"address": "10.0.4.2", "next": ["192.0.2.1"]},
  {"address": "10.0.4.3", "next": ["192.0.2.1"]}, {"address": "10.0.4.4", "next": ["192.0.2.1"]},
  {"address": "192.0.2.1"}, {"address": "192.0.2.2"}]}
```

- **Right answer:** the second map doesn't reuse the hops before 3. NOTES.md says that reuse ends at a hop
  where all flows meet one router, and that "if a later answer shows another router at that hop", they
  are mapped after all. The first map has both 10.0.3.1 and 10.0.3.2 at hop 3, and it's finished before
  the second begins.
- **What it did:** the second map says `hops before 3 are reused from 192.0.2.1`, and goes on from
  10.0.3.1 alone. So the reused hops lead to 10.0.3.2, which this map never takes up, and which drops a
  quarter of its flows. Such reuse happened for 11 seeds in 200, and for 39 if that branch takes a tenth
  of the flows. (Mapping in full can miss the branch too, by chance, and does with this seed.)

### For the owner to decide
README.md or NOTES.md allows each of these, but they could hurt a user. I saw each one.
- **A map can look whole while the hops that it reuses ran out of probes.** Add `--max-probes 60` to bug 3.
  In the first map, 10.0.2.2 at hop 2 is `out of probes`. The second reuses that hop and has no mark.
  NOTES.md allows this, but README.md says "Only hops that a map finished are reused".
- **A map can contradict itself and still say "fully explored".** Let the gateway send a fifth of the
  flows by one router straight to the host, and the rest by two routers and a fork of four. For 45 seeds
  in 200, the host is reached before hop 5, but only the way of 5 hops is drawn. So the run has seen that
  it missed a branch, and neither looks for it nor says so.
- **`--diagnose` can blame the gateway for flows that get through.** Let a host with one reply every
  100 ms have one way through four silent routers and another of 16 hops, with `hop_delay_ms` at 10. In one
  of two runs of `--max-probes 1 --diagnose 20`, four of the five flows on the short way were `lost after`
  the gateway. This is NOTES.md's last rule.
- **Reuse hides a detour that only the later destination has.** One that took half its flows, and led to
  the same router at the same hop, was missed for 47 seeds in 100.
