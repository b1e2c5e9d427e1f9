# Reviews
The five bugs of the two reviews below have been mended. Routers' choices changed with that, so the seeds
that they name now give other paths.

## 2027-01-09, at 11127d3
Three bugs, all seen in the built program with examples/table-95.txt, and the default options unless
others are given.

I tried 2,500 drawn networks with loops, silence, rationing, reuse and tight limits, each without
`--max-probes` and with up to three values of it. Their links, silences, counts, statuses and diagnoses
agreed with a separate model, and no run panicked or hung. I also tried odd input files, extreme
options, IPv4 beside IPv6, forks of up to 250, and about 60 runs with the default timing.

This writes the inputs for bugs 1 and 2:

```python
import json
def write(name, nodes, hosts):
    json.dump({"gateway": nodes[0]["address"], "nodes": nodes}, open(name + ".json", "w"))
    open(name + ".txt", "w").write("\n".join(hosts))
def layers(widths):
    rows = [[f"10.0.{h+1}.{n+1}" for n in range(w)] for h, w in enumerate(widths)]
    return [{"address": a, "next": b} for row, b in zip(rows, rows[1:] + [[]]) for a in row]

nodes, hosts = layers([1, 1, 4]), [f"100.64.0.{n+1}" for n in range(64)]
for node in nodes[2:]: node["routes"] = [{"to": h + "/32", "next": [h]} for h in hosts]
nodes[2]["ration"] = {"burst": 5, "every_ms": 10}
write("ration", nodes + [{"address": h} for h in hosts], hosts)

nodes = layers([1] + [4] * 13 + [1])
nodes[1]["next"] = []
write("dead", nodes, ["10.0.15.1"])
```

### Bug 1. One rationing router among four holds 64 destinations up for over 15 minutes
- **Input:** `-n ration.json ration.txt`. The hosts are behind a fork of four, and one of the four gives
  100 replies a second. Nothing is silent.
- **Right answer:** the maps, in about half a minute. They take some 5,200 probes in all, so even sending
  every one at that router's pace would take 52 s. The same input takes 19 s with `--parallel 1`, and 28 s
  if all four routers ration.
- **What it did:** it had printed nothing when I stopped it after 15 minutes, in both of two runs. The
  same went for 100, 200 and 300 hosts. With 30 hosts it took 118 s and 130 s.

### Bug 2. One dead branch near the source makes a single map take minutes
- **Input:** `-n dead.json dead.txt`. There's one destination at hop 15, behind layers of four routers,
  and one router at hop 2 drops its flows. Nothing rations. This is the kind of failure in SPEC.md.
- **Right answer:** the map, in seconds. It takes 1.4 s without the dead branch, and 6 s if the dead
  router is at hop 14. `--max-probes 1 --diagnose 1000` takes 6 s on this very network.
- **What it did:** it took 206 s for 1,792 probes, in both of two runs, with 0.2 s of processor time.
  With the destination at hop 11, it took 106 s.

### Bug 3. Hops are reused though their owner's map shows a way around the router where they end
- **Input:** `--parallel 1`, the destinations 192.0.2.1 and 192.0.2.2, and this network:

```json
{"gateway": "10.0.1.1", "seed": 7, "nodes": [
  {"address": "10.0.1.1", "next": ["10.0.2.1", "10.0.2.1", "10.0.2.1", "10.0.2.2"]},
  {"address": "10.0.2.1", "next": ["10.0.3.1"]},
  {"address": "10.0.2.2", "next": ["10.0.3.2"]},
  {"address": "10.0.3.1", "next": ["10.0.4.1", "10.0.4.2", "10.0.4.3", "10.0.4.4"],
   "routes": [{"to": "192.0.2.2/32", "next": ["192.0.2.2"]}]},
  {"address": "10.0.3.2", "routes": [{"to": "192.0.2.1/32", "next": ["192.0.2.1"]}]},
  {"address": "10.0.4.1", "next": ["192.0.2.1"]}, {"address": "10.0.4.2", "next": ["192.0.2.1"]},
  {"address": "10.0.4.3", "next": ["192.0.2.1"]}, {"address": "10.0.4.4", "next": ["192.0.2.1"]},
  {"address": "192.0.2.1"}, {"address": "192.0.2.2"}]}
```

- **Right answer:** the second map doesn't reuse the hops before 3. NOTES.md says that reuse ends at a hop
  where all flows meet one router, and that "if a later answer shows another router at that hop", they
  are mapped after all. The first map has both 10.0.3.1 and 10.0.3.2 at hop 3, and it's finished before
  the second begins.
- **What it did:** the second map says `hops before 3 are reused from 192.0.2.1`, and goes on from
  10.0.3.1 alone. So the reused hops lead to 10.0.3.2, which this map never takes up, and which drops a
  quarter of its flows. Such reuse happened for 11 seeds in 200, and for 39 if that branch takes a tenth
  of the flows. (Mapping in full can miss the branch too, by chance, and does with this seed.)

### For the owner to decide
README.md or NOTES.md allows each of these, but they could hurt a user. I saw each one.
- **A map can look whole while the hops that it reuses ran out of probes.** Add `--max-probes 60` to bug 3.
  In the first map, 10.0.2.2 at hop 2 is `out of probes`. The second reuses that hop and has no mark.
  NOTES.md allows this, but README.md says "Only hops that a map finished are reused".
- **A map can contradict itself and still say "fully explored".** Let the gateway send a fifth of the
  flows by one router straight to the host, and the rest by two routers and a fork of four. For 45 seeds
  in 200, the host is reached before hop 5, but only the way of 5 hops is drawn. So the run has seen that
  it missed a branch, and neither looks for it nor says so.
- **`--diagnose` can blame the gateway for flows that get through.** Let a host with one reply every
  100 ms have one way through four silent routers and another of 16 hops, with `hop_delay_ms` at 10. In one
  of two runs of `--max-probes 1 --diagnose 20`, four of the five flows on the short way were `lost after`
  the gateway. This is NOTES.md's last rule.
- **Reuse hides a detour that only the later destination has.** One that took half its flows, and led to
  the same router at the same hop, was missed for 47 seeds in 100.

## 2027-01-09, at 51b3000
Two more bugs, both seen in the built program with examples/table-95.txt, and the default options unless
others are given. The code hasn't changed since the review above, so its three bugs still stand.

That review checked single runs against a model. This one measured the odds that README.md gives, by
running each network with many seeds: 800 drawn networks with 100 seeds each, and then the cases below.
I also tried these, and found nothing new but what's listed below:
- 40,000 drawn networks with short or odd tables, and routers as destinations. None panicked or hung, and
  no fork was left unfinished with its row of probes or more.
- 600 drawn networks with and without rationing routers, with `--no-reuse`, `--diagnose`, and a short
  `--timeout` above and below `--patience`. Each pair printed the same.
- About 35 large or slow runs with the default timing, with up to 60,000 destinations.
- Pipes, files cut short, odd routes, a full disk and signals.

This writes the inputs:

```python
import json
def write(name, widths, hosts, router, ways, seed):
    rows = [[f"10.0.{h+1}.{n+1}" for n in range(w)] for h, w in enumerate(widths)]
    nodes = {a: {"address": a, "next": b} for row, b in zip(rows, rows[1:] + [[]]) for a in row}
    nodes[rows[-1][0]]["routes"] = [{"to": h + "/32", "next": [h]} for h in hosts]
    nodes[router]["routes"] = [{"to": hosts[1] + "/32", "next": ways}]
    nodes = list(nodes.values()) + [{"address": h} for h in hosts]
    json.dump({"gateway": "10.0.1.1", "seed": seed, "nodes": nodes}, open(name + ".json", "w"))
    open(name + ".txt", "w").write("\n".join(hosts))

write("loop", [1, 8, 1, 1, 1, 1], ["192.0.2.1", "198.51.100.7"],
      "10.0.4.1", ["10.0.5.1", "10.0.3.1", "198.51.100.7"], seed=0)
write("neighbors", [1, 2, 1], ["192.0.2.2", "192.0.2.3"], "10.0.2.1", [], seed=2)
```

### Bug 1. A fork in a loop is called fully explored, with an equal branch missing, one time in three
- **Input:** `-n loop.json loop.txt`. For the second destination only, 10.0.4.1 has three equally loaded
  branches: onward, back to the router before it, and straight to the host.
- **Right answer:** all three branches, for at least 19 seeds in 20. README.md says that a fully explored
  fork hides an equally loaded branch "up to one time in twenty". `--no-reuse` keeps to that, and misses
  one for 27 of the seeds 0 to 999.
- **What it did:** it missed one, and said "fully explored", for 330 of those seeds (343 with
  `--parallel 1`, and 130 if the fork at hop 2 has four routers). With seed 0, the second map reuses no
  hops, so nothing warns the reader. It lacks the link to the host, and the host's `REJOIN`. Ten of the
  fork's 11 flows take the loop:

```
   4  10.0.4.1  FORK, LOOP  fully explored with 11 probes  (at hops 4, 6, 8)
      ├─> 10.0.3.1  flows 11, 12, 13 and 7 more
      └─> 10.0.5.1  flow 0
```

### Bug 2. Between neighboring addresses, reuse hides a dead branch five times as often as README.md's worst case
- **Input:** `-n neighbors.json neighbors.txt`. The destinations are 192.0.2.2 and 192.0.2.3, and one of
  two equally loaded early branches drops only the second's flows.
- **Right answer:** the silence after 10.0.2.1, for nearly every seed. README.md says that such a branch is
  missed "about 1 time in 350 at worst", or 29 seeds in 10,000. The first map overlooking it doesn't
  explain more: that's 1 time in 64, and the smaller check of 6 flows should then still catch it 63 times
  in 64. With 198.51.100.3 as the second destination, it's missed for 10 of the seeds 0 to 9,999.
- **What it did:** for 158 of those seeds, or 1 in 63, the second map reused the early hops and showed no
  silence, though that host loses half its flows. Seed 2 is one. With 192.0.2.1 and 192.0.2.2 it was 38.
  (For speed, I counted with `--parallel 1 --timeout 1ms --patience 1ms`, and `hop_delay_ms` at 0.)
- **`--diagnose` misses faults for a whole subnet at once, too.** Let a branch with 1 flow in 100 drop all
  of them, and use `--diagnose 64`. The 63 hosts from 192.0.2.1 on were all `healthy` for 50 seeds in 100,
  and none was for the rest. Of 63 hosts in different subnets, 18 or more showed the fault with every seed.

### Another input for the earlier review's bug 2
It has no dead branch, but it looks like the same bug, so I haven't counted it. One destination is behind
a gateway, six layers of four and one more router. If the second router of each layer is `silent`, the map
takes 296 s and 7,258 probes, in both of two runs. It takes 0.4 s and 666 probes if they all reply.

### For the owner to decide
README.md or NOTES.md allows each of these, or doesn't speak of it. I saw each one.
- **"Lost after" can be far from the fault.** In a line of ten routers, let hops 3 to 6 be silent and hop 9
  drop everything. `--diagnose` blames hop 2, and with `--max-silent 5`, hop 9. That's the ticket's rule, but
  README.md only warns of a fault in that router's link "or in any silent router past it", and hop 9 replies.
- **Reuse hides a shortcut to a destination that's on an earlier one's path.** Let the gateway send half of
  the flows for the router at hop 3 straight to it, and list that router after a host behind it. It was
  "reached at hop 3", and not 2, for 100 seeds in 200, against 2 with `--no-reuse`.
- **One slow router in a wide fork costs minutes.** Behind a gateway, take two layers of eight, one more
  router and one host. If one router of the second layer gives a reply a second, the map takes 500 s.
  The owner has settled that a hop goes at its slowest router's pace, but README.md doesn't say so.
- **A long list can take gigabytes.** 10,000 hosts, each with six routers of its own behind three shared
  layers of 16, took 3.5 GB.
