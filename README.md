# branchmap

Maps the parallel paths to a list of destinations in a simulated network. It sends probes with
chosen flow labels and hop limits, and probes each fork until a stopping table is satisfied. It
works on many destinations at once, slows down for routers that ration their replies, and maps
shared early hops only once. It can also say which flows fail, and where.

    stet build
    tmp/main --network examples/network.json --table examples/table-95.txt examples/destinations.txt

The network runs in real time, so this takes a few seconds. The last of its three maps is:

    198.51.100.7: reached at hop 5, 88 probes
          hops before 3 are reused from 203.0.113.10, and only spot-checked
       3  10.0.2.1  FORK  fully explored with 16 probes
          ├─> 10.0.6.1  flows 0, 4, 7 and 3 more
          ├─> 10.0.6.2  flows 1, 2, 3 and 4 more
          └─> 10.0.6.3  flows 9, 13, 15
       4  10.0.6.1  fully explored with 6 probes
          └─> 198.51.100.7  flows 0, 4, 7 and 3 more
       4  10.0.6.2  LOOP  fully explored with 6 probes  (at hops 4, 6)
          └─> 10.0.7.1  flows 1, 2, 3 and 3 more
       4  10.0.6.3  unsure after 6 probes: silence may hide more
          └─┄ * * * * (given up)  6 separate silent stretches, flows 9, 13, 15 and 3 more
       5  10.0.7.1  LOOP  fully explored with 6 probes
          └─> 10.0.6.2  flows 1, 2, 3 and 3 more
       5  198.51.100.7  destination
      loop through 10.0.6.2, 10.0.7.1

Each router is listed at the nearest hop where it replied. An arrow is a link, with flow labels
that take it, and each `*` is a silent hop. `REJOIN` marks where paths have come together again,
and `FORK IN SILENCE` a router whose flows part somewhere in the silence after it.

The destination answers any hop limit that's large enough. So its hops are just the nearest where it
replied, and each where a flow was seen to arrive: the destination replied there, and one hop earlier
that flow met another router or silence.

`--json` prints a line for each destination, with every flow's links and silent stretches.
`--help` lists the limits and the timing. The exit code is 0 if the maps were printed, and 2 for a
bad option or input. With `--diagnose`, it's 1 unless every destination is healthy.

## Limiting the probes
`--max-probes N` gives each destination's map at most N probes, counted as in its first line, so
repeats are free. They go in the usual order, and where only some of a round fit, the lowest flow
labels go. A map that needed more is printed with what was found. With `--max-probes 30`, the example
above begins:

    203.0.113.10: reached at hop 5, 30 probes (stopped early)
       1  10.0.0.1  FORK  fully explored with 11 probes
          ├─> 10.0.1.1  flows 4, 5
          └─> 10.0.1.2  flows 0, 1, 2 and 6 more
       2  10.0.1.1  unfinished after 2 probes: out of probes

In such a map, `out of probes` takes the place of `too few flows reached it`. With `--json`, that
status is `probe_limit`, and the map has `"stopped_early":true`. Stopping early doesn't change the exit
code, and the probes of `--diagnose` are neither counted nor limited.

- **"Not reached" may only mean that the probes ran out.** A router may also have no link to it yet,
  and silence whose beginning wasn't found is listed under `(not probed)`, at the hop before it.
- **A low limit can prevent reuse.** Only hops that a map finished are reused, and only if their whole
  check fits in N. So if N is too small for the first destination's early hops, the others spend their
  probes on those hops too.

## Which flows fail, and where
`--diagnose N` tests the flows 0 to N-1 to each destination, once the maps are finished. N is at most
10,000, whatever `--max-flows` is. With `--diagnose 100`, the example above ends:

      loop through 10.0.6.2, 10.0.7.1
      degraded: 36 of 100 flows arrived
          42 looping through 10.0.6.2, 10.0.7.1  flows 1, 2, 3 and 39 more
          22 lost after 10.0.6.3  flows 9, 13, 15 and 19 more

    summary: 2 healthy, 1 degraded, 0 unreachable, 0 undecided
      degraded: 42 flows looping through 10.0.6.2, 10.0.7.1  to 198.51.100.7
      degraded: 22 flows lost after 10.0.6.3  to 198.51.100.7

A flow arrives if the destination answers any of its probes. The first has the hop limit `--max-hops`,
so a good flow costs one. Any other flow is followed from hop 1, through reused hops too, until it's:
- **looping,** when a router replies a second time.
- **lost,** after `--max-silent` silent hops in a row, unless a router answered its first probe.
- **cut off by the hop limit,** at `--max-hops`.

A destination is `healthy` if all its flows arrive, `unreachable` if all are lost or looping,
`degraded` if only some are, and otherwise `undecided`. With `--json`, each map's line ends with a
`diagnosis`, and a last line holds the `summary`. They list flows and destinations in full.

**A silent host, or a reply that comes after `--timeout`, looks like loss.** So can a router that
needs more than `--patience` between replies. And "lost after" names the last router that was heard,
which may not be the broken one: the fault can be in its link, or in any silent router past it.

N flows miss a fault that hits a share p of all flows with a chance of (1 - p)^N. That's below 1 in
20 once N is 3/p. A second run tests the same flows, so only a larger N helps.

| The fault hits | N = 10 | N = 100 | N = 1,000 | N = 10,000 |
|-|-|-|-|-|
| 1 flow in 4 | 5.6% | under 0.01% | under 0.01% | under 0.01% |
| 1 in 20 | 60% | 0.6% | under 0.01% | under 0.01% |
| 1 in 100 | 90% | 37% | under 0.01% | under 0.01% |
| 1 in 1,000 | 99% | 90% | 37% | under 0.01% |

Good flows are quick, but silence has to be waited for. With the default timing, each 1,000 flows that
a destination loses take 20 to 25 seconds, and up to `--parallel` destinations wait together. A host
that rations has to earn a reply for every flow, and so does a router for each one followed past it.

## What reuse can miss
Before a destination reuses early hops, it follows one flow through them, and checks that more of its
flows all meet the same router where they end. Their number is the table's row for the widest of
those hops. This is still chance. A branch that drops a share p of the flows gets past a check of n
flows with a chance of (1 - p)^n. With the example's table:

| An early branch that drops only this destination's flows | Is missed |
|-|-|
| One of 2 to 16 equally loaded branches | about 1 time in 350 at worst |
| One of 32, which is wider than the table | 1 time in 20 |
| One of two, which takes a twentieth of the flows | 2 times in 3 |

The check is smaller if the first map overlooked a branch, as it often does a lightly loaded one. And
a detour or a silent router that only this destination has, but that leads to the same router at the
same hop, is missed unless the first flow takes it. `--no-reuse` maps every destination in full.

## What silence costs
Silence is only believed after three tries and a calm, so that a rationing router isn't taken for a
silent one. With the default timing, each round of probes that meets it takes 1 to 1.5 seconds, where
any other takes milliseconds. Up to `--parallel` destinations wait together.

| The network, with the example's table | Its map takes |
|-|-|
| A gateway and 13 layers of four, which all reply | 1.5 s |
| The same, with a dead branch in the last layer | 7 s |
| The same, with one silent router halfway | 20 s |
| The same, with a dead branch at hop 2 | 40 to 50 s |
| The same, for 64 hosts at once | 100 s |
| 28 layers of four, with a dead branch at hop 2 | 90 s |
| Six layers of four, each with a silent router | over 4 minutes |

New flows keep running into a dead branch, so it costs about 3 seconds, and more probes, for each
later hop that has forks. Silent routers at several hops in a row cost the most, since each silence
that they make is rare, and is searched for by itself. A shorter `--timeout` and `--patience` shorten
all of these, if the network's routers are quick enough for them.

## Rare silence
New flows are started at a hop to find out more about a silence there, until as many in a row have
missed it as the table's last row has probes: 96 in the example's. The silence then stays on the map,
and the router before it stays unsure.

A stray silence, on just a flow or two, may come from a router that needs more than `--patience`
between replies. Its search goes at that router's pace and can take minutes, so try a longer
`--patience`.

## The input files
- **Destinations:** one IPv4 or IPv6 address on each line. A `#` starts a comment, here and in the table.
- **Stopping table:** lines of `BRANCHES PROBES`, for 1, 2, 3, ... branches, with rising numbers of
  probes. `2 11` says that a fork where two branches have been seen is done after 11 probes.
- **Network:** JSON, with the `gateway` (the first hop), the `nodes`, and optionally a `seed` for the
  routers' choices and a `hop_delay_ms` (1 by default). Routers and hosts are both nodes:

| Field | Meaning |
|-|-|
| `address` | The node's address. This is the only field that's required. |
| `routes` | A list of `{"to": PREFIX, "next": [ADDRESS, ...]}`. The longest prefix wins. A prefix only covers its own family, and `::ffff:10.0.0.2` is IPv6. |
| `next` | The next hops when no route matches. With no next hop, the probe is dropped. |
| `silent` | If `true`, the node forwards but never replies. |
| `ration` | `{"burst": 2, "every_ms": 200}` allows two replies at once, and earns one more every 200 ms. |

A router picks a next hop by the flow label and the destination. One that's listed twice gets twice
the flows. Each destination's paths are independent of the others', however close their addresses are.

## What's proved and what's tested
The proofs begin at the answers that were recorded and the table as it was read. They end at the map
or the diagnosis, before it's printed. So they don't say that recorded silence was real, or that a
flow that's called lost was really dropped.

These are proved of each map, however its probing ended:
- Every link joins replies at consecutive hops, for one flow and that destination. Every such pair
  is drawn, apart from those in reused hops or that start at the destination itself.
- Every silent hop, apart from those in reused hops, is in exactly one silent stretch. A stretch is
  the whole of one flow's run of silent hops, and names that flow's replies at both its ends. An end
  has no router only if the flow wasn't probed there.
- The routers are exactly those that replied outside the reused hops. So silence never becomes a
  router. Each but the destination is listed at exactly the hops where it replied.
- Outside the reused hops, the destination is listed at the nearest hop where it replied, at each
  where a flow was seen to arrive, and at no other.
- A router other than the destination is called fully explored if, and only if, no silence followed
  it, and the flows that were probed one hop past it number exactly the table's row for the branches
  that they found. Only the destination's own probes count, so reuse can't earn that name.
- A router other than the destination is marked `FORK` if, and only if, its flows got different
  answers one hop past it. Silence counts as one answer.
- Early hops are left out as reused only if all of the destination's own probes at the hop where
  they end met the same router. That enough probes were sent there is only tested. Nothing is proved
  about the map that they come from, which may be unfinished at those hops.
- A map's count of probes is at most `--max-probes`, and a probe is held back only if it wouldn't fit.
  It's only tested that the count covers all that was sent, apart from repeats, and that the lowest
  flow labels go first.
- `out of probes` appears only in a map that's marked as stopped early, and `too few flows reached it`
  only in one that isn't. That the right maps are marked is only tested.

So giving up a search can't remove silence from a map, or make a fork count as fully explored. It's
checked at run time that a map's answer is never overwritten, or recorded for another destination.

These are proved of each diagnosis:
- Each of the N flows is counted exactly once, as arrived or in one group.
- A flow arrives if, and only if, the destination answered it. A destination is healthy if, and only
  if, it answered all N. The other verdicts follow from the fates as above.
- A flow is only called looping, lost or cut off if its last answers meet the rule for that above, and
  none that's listed before it. That following stops as soon as a rule is met is only tested.
- Every router that's named for a flow replied to that flow, and a lost flow names the last that did.
  That a loop has just the right routers is only tested.
- No flow is tested until all the mapping has ended.

The rest is only tested, mostly on generated networks with a tap on the wire:
- Answers are recorded as they came, over IPv4 and IPv6, and a reply after `--timeout` is silence.
- The text and the JSON, when they're read back, say what's in the map.
- A fork in a loop keeps the table's odds, also after steering or a check for reuse has gone around it.
- Forks do get their probes, the links found are the network's own, and runs end.
- Probes keep to the limits on hops, silence and flows, and an unfinished fork names a limit that was
  really reached.
- The search for a silence ends at its limit, and no sooner. The search for a router isn't cut short.
  Only `--max-probes` ends either early.
- A limited map gets the first N of its usual probes, and is marked just if there were more. A limit
  that no map needs more than changes no map and no probe.
- A map that stops early keeps no other waiting, and only offers the hops that it finished for reuse.
- `REJOIN`, `LOOP` and `FORK IN SILENCE` agree with a plain model.
- Rationing wastes few probes. If a router can reply once in each `--patience`, it isn't taken for a
  silent one, whatever its burst, and with or without reuse. NOTES.md has what may still be missed when
  replies are also late.
- However many destinations meet a rationing router at once, its hop goes at least at half its pace,
  after a slow start of some seconds.
- A dead branch costs a few seconds for each hop past it, and its silence is all followed back.
- Dead hosts and silent hops aren't held to the pace of a rationing router beside them.
- Early hops are reused only after a check as large as their width calls for, and not if they are
  known to hold the destination or a router that comes up again later.
- No map reuses hops whose owner met another router, or silence, where they end, however late it did.
- Diagnosing changes no map, and none of the probes that made it.
- Each tested flow gets just the probes that its fate needs, and only their answers are recorded for
  it. The diagnoses agree with a plain model, also when routers ration.
- Thousands of flows don't flood a router that rations: 2,000 cost it fewer than four probes each.
- The summary adds the diagnoses up, both are printed in the right order, and they set the exit code.

A stopping table gives confidence, and not certainty. With the example's, a fully explored fork can
still hide an equally loaded branch up to one time in twenty, and a lightly loaded one more often.
The odds can be a little worse if a loop that hasn't been found yet brings flows back to a fork at just
the hop where a longer way reaches it, since the two can't be told apart.
