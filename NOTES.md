# Notes

## Rules that must always hold
1. A link is drawn only between replies at consecutive hops, for the same flow and destination.
2. Silent hops are never merged into one router, and no silence is removed from a map when its search is given up.
3. A fork is called fully explored only after exactly the number of probes that the table requires. It gets no extra probes that don't count, and neither saving time nor giving up a search lowers that number.
4. A fully explored fork keeps the table's odds, in a loop too, whatever was probed before it. The one exception is a loop that hasn't been found yet, and that brings flows back to the fork at just the hop where a longer way reaches it.
5. A router that rations its replies is probed more slowly, and isn't mistaken for a silent one, even to save time.
6. What was learned for one destination is never passed off as measured for another. A printed map only reuses early hops if they got as large a check as their width calls for, and if neither it nor their owner got another answer where they end.
7. Apart from the nearest, the destination is listed only at hops where a flow was seen to arrive.
8. Every run ends, whatever loops or silences the network has.
9. `--max-probes` only holds back the probes that a map would need beyond it. No destination is sent more than that for its map, apart from repeats.
10. Every tested flow is counted exactly once, and its fate and routers rest only on that flow's own probes to that destination, which are no part of any map. A flow that the destination answered is never called failed, and a destination is healthy only if it answered all N.

## Other rules
### Forks
- A router is one fork, at however many hops it's seen. The table counts the different flows that were seen at it and then probed one hop further. Repeats don't count, and nor does steering, which starts new flows to find some that reach the router.
- The table wants flows on their first visit to a router. One that was started past the end of the shortest known way to it is only probed on if a known way has just that length, the router is in no known loop, and the flow wasn't started for a check of reused hops. Steering keeps to such hops too, or else to the end of the shortest way.
- Silence counts as one more branch when choosing the table's row. Flows in silence are probed on by the table too, to find what lies behind it.
- A fork with more branches than the table has rows gets no more probes, and is reported as unfinished.
- `--max-flows` stops new flows from being started at a hop. Flows that are already in use may still be probed there.

### Marks
- A loop is a group of routers whose links or silent stretches lead to each other for one destination, on any flows.
- A rejoin is a router that's reached in two ways, from different routers or across different numbers of silent hops. That holds inside a loop and behind a silent gateway too. A way doesn't count if it can only be taken after passing the router, or if it hasn't been followed back to where the map begins.
- Flows part in silence if they got different answers at the same distance past a router. So a silent fork is marked even if one of its branches never replies again.
- The source gets no marks. If flows part in a silent gateway, each way is listed under `source`, and only their rejoin is marked.

### Silence
- A probe meets silence only after at least three unanswered tries. For the last, nobody in the whole network may have replied for `--patience`, and nobody may reply for twice `--timeout` after it, so silent hops wait until the other destinations are done or waiting too.
- The limit on the search for a silence is kept for each hop. Each router's silence, at each distance past it, has its own count. Every flow that was started at that hop counts, whatever it was started for, and even if the silence wasn't known yet. No other flow counts, or begins the count again. Flows that have met the silence are still followed.
- `--max-silent` stops a flow from being probed further on. A new flow that's steered into silence is followed backward to where the silence began, so its stretch can be longer.
- A hop is in a silence's shadow if a silence of two hops or more is known there, or one was given up before it. Steering there starts three times the flows that it's likely to need, unless all flows so far have met what it looks for. Those that meet only silence are followed backward when the rest of the map is done, or sooner if they may be in a silence that's being searched for.
- Silence after the destination stays on the map. A rationing destination can leave it by missing a probe, if other flows reach it too late for `--timeout`. If that flow gets its reply one hop later, it counts as an arrival, as after any other silence.

### Rationing
- A router is taken to ration once it answers a repeated probe. A probe then waits its turn at each rationing router that it may reach, judging by who has replied at that hop. A repeat also waits for one that another destination has heard beside those. Once a router has had `--patience` to earn a reply and such probes only meet silence, they go faster and faster until it replies again.
- A missed reply only slows a router's pace if it had had a whole gap, or `--patience`, to earn one. So probes that didn't know of it, and took its replies out of turn, can't slow the others below half of its real pace.
- A late reply still uses up a router's ration. So probes at hops that aren't sure to be within `--timeout`, judging by the fastest router's reply so far, go last in their round, and any nearer silence is only believed after `--patience` without them.

### Reuse
- Reuse ends at a hop where all flows, the owner's too, meet one router. So it stops short of a fork whose paths differ in length, and of hops where the destination itself was found. If the owner or the destination has got another answer where the hops end, or the destination has found a way back into them, no check is sent, and fewer hops or another owner's may be reused. If that's found later, all of them are mapped after all.
- The width of reused hops is the most different routers known at any one of them, with silence as one more, and takes in the hops that their owner reused. The check is the table's row for that width, or its last row, and the destination's first flow counts toward it. If that's above `--max-flows`, those hops aren't reused, though fewer may be. If they turn out to be wider after they've been reused, the check is made up to size before the maps are printed, and if it then fails or is above `--max-flows`, they are mapped after all.
- The check counts toward `--max-probes`. If it doesn't fit, at first or when it has to grow, as much of it as fits is sent, no hops are reused, and the map shows all that its own probes found.
- Which destination maps the shared hops depends on timing, and so can the flows that are used. `--parallel 1` or `--no-reuse` gives the same maps each time, if no router is slower than `--patience`.

### Stopping early and printing
- A map has stopped early once `--max-probes` has held back any of its probes, even if the answers to the rest leave nothing to ask. In a round that only partly fits, the probes that go keep their order, and of two for one flow the earlier goes.
- Maps are printed at the end, in the list's order. A destination that's listed twice is mapped once, and an empty list prints nothing.

### Diagnosis
- `--diagnose` takes no answers from the maps, but keeps what they showed of who rations. So a map and its verdict can disagree, as when a destination is "not reached" behind a long silence and yet healthy.
- A flow's first probe stands for its hop `--max-hops`, which isn't probed again. A router that answered it only counts as replying there once the flow has been followed that far.
- Each round's probes are all tried once, and the unanswered ones are then repeated 256 at a time. So a rationing router may miss one probe of every flow before it's slowed down for.
- A degraded destination's flows that were cut off are summed on a degraded line. A tie in the summary goes by where each cause first appears under that same verdict.
- A flow whose silence reaches `--max-silent` hops just at `--max-hops` is lost, and one whose router replies a second time there is looping. Neither is cut off.
