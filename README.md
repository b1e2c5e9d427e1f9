# branchmap

branchmap helps you find out why only some connections to a host fail. Routers spread their traffic
over parallel paths, and each connection stays on one of them. So when one path is broken, some
connections fail every time while the rest work, and a single traceroute may never see the fault.

branchmap maps the parallel paths to a list of destinations. It can then test many connections to
each, and say which of them fail and where. It works on a simulated network, which you describe in a
file, and it sends nothing over a real one.

## How it works
A **hop** is one step along a path. The first router, which is called the gateway, is at hop 1.

A **flow** stands for one connection, and has a number as its label. Routers choose a path by that
label and the destination, so a flow always takes the same path, and another flow may take another.

A **probe** is a packet that's sent on one flow, with a limit on its hops. The router where the limit
runs out replies, which shows where that flow is at that hop. If nobody replies, the hop is **silent**.
Some routers **ration** their replies, and branchmap slows down for those so that they don't look silent.

A **fork** is a router that sends flows to more than one next router, and each of those is a branch.
To find the branches, branchmap probes flow after flow one hop past the router.

There could always be one more branch that no flow has taken yet. The **stopping table** says when to
stop looking. Its row `2 11` says that a fork where two branches have been seen is done after 11 probes.

## Map and diagnose a network of your own
Run these commands from the top of this project. They build the program, and describe a network where
the gateway has two branches. One leads to the host 192.0.2.1, and the other has no next hop, so it
drops its flows.

```sh
stet build
cat > tmp/network.json <<'END'
{
  "gateway": "10.0.0.1",
  "nodes": [
    {"address": "10.0.0.1", "next": ["10.0.1.1", "10.0.1.2"]},
    {"address": "10.0.1.1", "next": ["192.0.2.1"]},
    {"address": "10.0.1.2"},
    {"address": "192.0.2.1"}
  ]
}
END
echo 192.0.2.1 > tmp/destinations.txt
tmp/main --network tmp/network.json --table examples/table-95.txt --diagnose 100 tmp/destinations.txt
```

The network runs in real time, and silence has to be waited for, so the last command takes about 12
seconds. It prints this:

```text
192.0.2.1: reached at hop 3, 63 probes
   1  10.0.0.1  FORK  fully explored with 11 probes
      ├─> 10.0.1.1  flows 0, 1, 2 and 6 more
      └─> 10.0.1.2  flows 5, 9
   2  10.0.1.1  fully explored with 6 probes
      └─> 192.0.2.1  flows 0, 1, 2 and 3 more
   2  10.0.1.2  unsure after 6 probes: silence may hide more
      └─┄ * * * * (given up)  6 separate silent stretches, flows 5, 9, 11 and 3 more
   3  192.0.2.1  destination
  degraded: 55 of 100 flows arrived
      45 lost after 10.0.1.2  flows 5, 9, 11 and 42 more

summary: 0 healthy, 1 degraded, 0 unreachable, 0 undecided
  degraded: 45 flows lost after 10.0.1.2  to 192.0.2.1
```

The map shows both branches, and that nothing is heard past 10.0.1.2. The diagnosis below it says that
45 of 100 flows were lost there. Without `--diagnose 100`, you get just the map, in about 6 seconds.

`--json` prints a line for each destination, with every flow's links and silent stretches, and `--help`
lists the limits and the timing. The exit code is 0 if the maps were printed, and 2 for a bad option or
input. With `--diagnose`, it's 1 unless every destination is healthy.

### The input files
- **The destinations** are one IPv4 or IPv6 address on each line. A `#` starts a comment, here and in
  the table.
- **The stopping table** has lines of `BRANCHES PROBES`, for 1, 2, 3, ... branches, with rising numbers
  of probes. examples/table-95.txt gives 95% confidence for forks of up to 16 branches, and all the
  figures on this page are for that table.
- **The network** is JSON, with the `gateway`, the `nodes`, and optionally a `seed` for the routers'
  choices and a `hop_delay_ms`, which is 1 by default. Routers and hosts are both nodes, with these fields:

| Field | Meaning |
|-|-|
| `address` | This is the node's address, and the only field that's required. |
| `routes` | This is a list of `{"to": PREFIX, "next": [ADDRESS, ...]}`. The longest prefix wins. A prefix only covers its own family, and `::ffff:10.0.0.2` is IPv6. |
| `next` | These are the next hops when no route matches. With no next hop, the probe is dropped. |
| `silent` | If this is `true`, the node forwards but never replies. |
| `ration` | `{"burst": 2, "every_ms": 200}` allows two replies at once, and earns one more every 200 ms. |

A next hop that's listed twice gets twice the flows. Each destination's paths are independent of the
others', however close their addresses are.

## Reading a map
The network in examples/ has three destinations, a router that rations, silent hops and a loop. Mapping
it takes about 12 seconds.

```sh
tmp/main --network examples/network.json --table examples/table-95.txt examples/destinations.txt
```

This is the last of its three maps:

```text
198.51.100.7: reached at hop 5, 88 probes
      hops before 3 are reused from 203.0.113.10, and only spot-checked
   3  10.0.2.1  FORK  fully explored with 16 probes
      ├─> 10.0.6.1  flows 0, 4, 7 and 3 more
      ├─> 10.0.6.2  flows 1, 2, 3 and 4 more
      └─> 10.0.6.3  flows 9, 13, 15
   4  10.0.6.1  fully explored with 6 probes
      └─> 198.51.100.7  flows 0, 4, 7 and 3 more
   4  10.0.6.2  LOOP  fully explored with 6 probes  (at hops 4, 6)
      └─> 10.0.7.1  flows 1, 2, 3 and 3 more
   4  10.0.6.3  unsure after 6 probes: silence may hide more
      └─┄ * * * * (given up)  6 separate silent stretches, flows 9, 13, 15 and 3 more
   5  10.0.7.1  LOOP  fully explored with 6 probes
      └─> 10.0.6.2  flows 1, 2, 3 and 3 more
   5  198.51.100.7  destination
  loop through 10.0.6.2, 10.0.7.1
```

The first line counts each flow at each hop once, however often an unanswered probe was repeated. Each
router is then listed at the nearest hop where it replied. An arrow is a link, with the labels of flows
that take it. Each `*` is a silent hop, and a run of them on one flow is a silent stretch. `REJOIN` marks
where paths have come together again, and `FORK IN SILENCE` marks a router whose flows part somewhere
in the silence after it.

A router is `fully explored` once it has had just the probes that the table asks for. It's `unsure` if
silence follows it, since that may hide any number of routers. If it's `unfinished`, its line says why.

The destination answers any hop limit that's large enough. So its hops are just the nearest where it
replied, and each where a flow was seen to arrive: the destination replied there, and one hop earlier
that flow met another router or silence.

### Reused hops
branchmap works on up to `--parallel` destinations at once, and maps the early hops that they share only
once. The destination that mapped those hops is their owner, and the other maps name it.

Before a destination reuses early hops, it follows one flow through them, and checks that more of its
flows all meet the same router where they end. Their number is the table's row for the widest of
those hops. `--no-reuse` maps every destination in full.

### Silence
Silence is only believed after three tries, of which the last comes when nobody has replied for
`--patience`. Every rationing router should have a reply to give by then.

To find out more about a silence, new flows are started at its hop, until as many in a row have missed
it as the table's last row has probes, which is 96 in the example's. The silence then stays on the map,
and the router before it stays unsure.

### Limiting the probes
`--max-probes N` gives each destination's map at most N probes, counted as in its first line, so
repeats are free. They go in the usual order, in rounds, and where only some of a round fit, the lowest
flow labels go. A map that needed more is printed with what was found. With `--max-probes 30`, the maps
of examples/ begin like this:

```text
203.0.113.10: reached at hop 5, 30 probes (stopped early)
   1  10.0.0.1  FORK  fully explored with 11 probes
      ├─> 10.0.1.1  flows 4, 5
      └─> 10.0.1.2  flows 0, 1, 2 and 6 more
   2  10.0.1.1  unfinished after 2 probes: out of probes
```

In such a map, `out of probes` takes the place of `too few flows reached it`. With `--json`, that
status is `probe_limit`, and the map has `"stopped_early":true`. Stopping early doesn't change the exit
code, and the probes of `--diagnose` are neither counted nor limited.

## Reading a diagnosis
`--diagnose N` tests the flows 0 to N-1 to each destination. It begins once all the maps are finished,
and tests `--parallel` destinations at a time. N is at most 10,000, whatever `--max-flows` is. With
`--diagnose 100`, the output for examples/ ends like this:

```text
  loop through 10.0.6.2, 10.0.7.1
  degraded: 36 of 100 flows arrived
      42 looping through 10.0.6.2, 10.0.7.1  flows 1, 2, 3 and 39 more
      22 lost after 10.0.6.3  flows 9, 13, 15 and 19 more

summary: 2 healthy, 1 degraded, 0 unreachable, 0 undecided
  degraded: 42 flows looping through 10.0.6.2, 10.0.7.1  to 198.51.100.7
  degraded: 22 flows lost after 10.0.6.3  to 198.51.100.7
```

A flow arrives if the destination answers any of its probes. The first has the hop limit `--max-hops`,
so a good flow costs one. Any other flow is followed from hop 1, through reused hops too, until it meets
one of these fates:
- It's **looping** when a router replies a second time.
- It's **lost** after `--max-silent` silent hops in a row, unless a router answered its first probe.
- It's **cut off by the hop limit** at `--max-hops`.

A destination is `healthy` if all its flows arrive, `unreachable` if all are lost or looping,
`degraded` if only some are, and otherwise `undecided`. With `--json`, each map's line ends with a
`diagnosis`, and a last line holds the `summary`. They list flows and destinations in full.

## Warnings
### A map can miss a branch
- **A stopping table gives confidence, and not certainty.** With the example's, a fully explored fork
  can still hide an equally loaded branch up to one time in twenty, and a lightly loaded one more often.
  The odds can be a little worse if a loop that hasn't been found yet brings flows back to a fork at just
  the hop where a longer way reaches it, since the two can't be told apart.
- **A map that missed a branch can reach the destination nearer than any way that it draws.** A flow
  then took a shortcut that the map lacks, even if every router is called fully explored.
- **A fork in a loop can use up `--max-flows` and stay unfinished.** Only flows on their first visit
  count, so they are looked for at the end of the shortest way to it, which few flows may take.
- **A stray silence may come from a slow router.** One that needs more than `--patience` between replies
  looks silent on a flow or two. The search for that silence goes at the router's pace and can take
  minutes, so try a longer `--patience`.

### Reuse can hide a fault
- **Reuse can hide a branch that drops only one destination's flows.** A branch that drops a share p of
  them gets past a check of n flows with a chance of (1 - p)^n, as in the table below. The check is
  smaller if the owner overlooked a branch, as it often does a lightly loaded one.
- **Reuse can hide a detour.** If only this destination has a detour or a silent router, and it leads to
  the same router at the same hop, it's missed unless the first flow takes it.
- **Reuse can hide a shortcut to a destination that's on its owner's path.** The destination answers the
  check by either way, so it can be shown as farther away than it is.
- **Reused hops were finished when they were offered, but may not stay so.** Their owner can still go
  back to them and run out of probes, and the map that reuses them doesn't show that.

| The early branch that drops the flows | How often it's missed |
|-|-|
| One of 2 to 16 equally loaded branches | about 1 time in 350 at worst |
| One of 32, which is wider than the table | 1 time in 20 |
| One of two, which takes a twentieth of the flows | 2 times in 3 |

### A limit on probes leaves gaps
- **"Not reached" may only mean that the probes ran out.** A router may also have no link to it yet,
  and silence whose beginning wasn't found is listed after the routers, under `(not probed)` and the hop
  before it.
- **A low limit can prevent reuse.** A map only offers the hops that it has finished, and they are only
  reused if their whole check fits in `--max-probes`. So if that's too small for the first destination's
  early hops, the others spend their probes on those hops too.

### A diagnosis can mislead
- **A silent host, or a reply that comes after `--timeout`, looks like loss.** So can a router that
  needs more than `--patience` between replies.
- **"Lost after" names the last router that was heard, which may not be the broken one.** The fault can
  be in its link, or in any silent router past it. If `--max-silent` silent hops come first, the flow
  isn't followed past them, and the fault can be far beyond. A larger `--max-silent` looks further.
- **Behind that many silent hops, a flow to a rationing host can be called lost though it arrives.** That
  happens if other flows reach the host too late for `--timeout`, and use up the replies that its first
  probe needed. With fewer silent hops in the way, the flow is followed to the host and arrives.
- **A rare fault can be missed.** N flows miss a fault that hits a share p of all flows with a chance of
  (1 - p)^N. That's below 1 in 20 once N is 3/p. A second run tests the same flows, so only a larger N
  helps.

| The fault hits | N = 10 | N = 100 | N = 1,000 | N = 10,000 |
|-|-|-|-|-|
| 1 flow in 4 | 5.6% | under 0.01% | under 0.01% | under 0.01% |
| 1 in 20 | 60% | 0.6% | under 0.01% | under 0.01% |
| 1 in 100 | 90% | 37% | under 0.01% | under 0.01% |
| 1 in 1,000 | 99% | 90% | 37% | under 0.01% |

### Some runs take minutes, or much memory
- **One slow router in a wide fork costs minutes,** because a hop goes at its slowest router's pace. Behind
  two layers of eight, where one router of the second gives a reply each second, a map takes over 6 minutes.
- **Long lists behind wide shared hops take much memory.** 10,000 hosts, each with six routers of its own
  behind three shared layers of 16, take about 3.7 GB.
- **Failed flows are slow to diagnose.** With the default timing, each 1,000 flows that a destination
  loses take 20 to 25 seconds. A host that rations has to earn a reply for every flow, and so does a
  router for each one that's followed past it.
- **Silence is slow to map.** With the default timing, each round of probes that meets it takes 1 to 1.5
  seconds, where any other takes milliseconds. New flows keep running into a dead branch, so it costs
  about 3 seconds, and more probes, for each later hop that has forks. Silent routers at several hops in
  a row cost the most, since each silence that they make is rare, and is searched for by itself.

| The network | Its map takes |
|-|-|
| A gateway and 13 layers of four, which all reply | 1.5 s |
| The same, with a dead branch in the last layer | 7 s |
| The same, with one silent router halfway | 20 s |
| The same, with a dead branch at hop 2 | 40 to 50 s |
| The same, for 64 hosts at once | 100 s |
| 28 layers of four, with a dead branch at hop 2 | 90 s |
| Six layers of four, each with a silent router | over 4 minutes |

Up to `--parallel` destinations wait for silence together. A shorter `--timeout` and `--patience` shorten
those waits, if the network's routers are quick enough for them.

## What's proved and what's tested
What's proved holds for every input, however a map's probing ended. The proofs begin at the answers that
were recorded and the table as it was read. They end at the map or the diagnosis, before it's printed. So
they don't say that recorded silence was real, or that a flow that's called lost was really dropped.

What's only tested is mostly tried on generated networks, and compared with a record of every probe that
was sent.

### Links and routers
These are proved:
- Every link joins replies at consecutive hops, for one flow and that destination. Every such pair
  is drawn, apart from those in reused hops or that start at the destination itself.
- The routers are exactly those that replied outside the reused hops. So silence never becomes a
  router. Each but the destination is listed at exactly the hops where it replied.
- Outside the reused hops, the destination is listed at the nearest hop where it replied, at each
  where a flow was seen to arrive, and at no other.

It's checked at run time that a map's answer is never overwritten, or recorded for another destination.

These are only tested:
- Answers are recorded as they came, over IPv4 and IPv6, and a reply after `--timeout` is silence.
- The links that are found are the network's own.
- The text and the JSON, when they're read back, say what's in the map.

### Forks and loops
These are proved:
- A router other than the destination is called fully explored if, and only if, no silence followed
  it, and the flows that were probed one hop past it number exactly the table's row for the branches
  that they found. Only the destination's own probes count, so neither reuse nor giving up a search can
  earn that name.
- A router other than the destination is marked `FORK` if, and only if, its flows got different
  answers one hop past it. Silence counts as one answer.

These are only tested:
- Forks do get their probes, and the search for flows that reach a router isn't cut short, except by the limits.
- A fork in a loop keeps the table's odds, also after a search for another router, or a check for reuse,
  has sent flows around it.
- `REJOIN`, `LOOP` and `FORK IN SILENCE` agree with a plain model.

### Silence
These are proved:
- Every silent hop, apart from those in reused hops, is in exactly one silent stretch. So giving up a
  search can't remove silence from a map.
- A stretch is the whole of one flow's run of silent hops, and names that flow's replies at both its
  ends. An end has no router only if the flow wasn't probed there.

These are only tested:
- The search for a silence ends at its limit, and only `--max-probes` or `--max-flows` ends it sooner.
- A dead branch costs a few seconds for each hop past it, and its silence is all followed back.

### Rationing
Nothing is proved here about a whole run. These are only tested:
- Rationing wastes few probes. If a router can reply once in each `--patience`, it isn't taken for a
  silent one, whatever its burst, and with or without reuse. NOTES.md has what may still be missed when
  replies are also late.
- However many destinations meet a rationing router at once, its hop goes at least at half its pace,
  after a slow start of some seconds.
- Dead hosts and silent hops aren't held to the pace of a rationing router beside them.

### Reuse
It's proved that early hops are left out as reused only if all of the destination's own probes at the hop
where they end met the same router. Nothing is proved about the map that they come from, which may be
unfinished at those hops.

These are only tested:
- Early hops are reused only after a check as large as their width calls for, and not if they are
  known to hold the destination or a router that comes up again later.
- No map reuses hops whose owner met another router, or silence, where they end, however late it did.
- A map that stops early keeps no other waiting, and only offers the hops that it finished.

### Limits
These are proved:
- A map's count of probes is at most `--max-probes`, and a probe is held back only if it wouldn't fit.
- `out of probes` appears only in a map that's marked as stopped early, and `too few flows reached it`
  only in one that isn't.

These are only tested:
- A map's count covers all that was sent for it, apart from repeats.
- A limited map gets the first N of its usual probes, with the lowest flow labels first, and is marked
  just if there were more. A limit that no map needs more than changes no map and no probe.
- Probes keep to the limits on hops, silence and flows, and an unfinished fork names a limit that was
  really reached.
- Every run ends.

### Diagnosis
These are proved:
- Each of the N flows is counted exactly once, as arrived or in one group.
- A flow arrives if, and only if, the destination answered it. A destination is healthy if, and only
  if, it answered all N. The other verdicts follow from the fates as above.
- A flow is only called looping, lost or cut off if its last answers meet the rule for that above, and
  none that's listed before it.
- Every router that's named for a flow replied to that flow, and a lost flow names the last that did.
- No flow is tested until all the mapping has ended.

These are only tested:
- Each tested flow gets just the probes that its fate needs, so following it stops as soon as a rule is
  met. Only the answers to those probes are recorded for it.
- The diagnoses agree with a plain model, also when routers ration, and a loop has just the right routers.
- Diagnosing changes no map, and none of the probes that made it.
- Thousands of flows don't flood a router that rations: 2,000 cost it fewer than four probes each.
- The summary adds the diagnoses up, both are printed in the right order, and they set the exit code.
