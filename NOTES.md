# Notes

## Open questions about the spec
- **How far may early hops be trusted for another destination?** Routers choose by destination, so only probing a hop again can show that it's the same. Reuse is checked by one flow at each early hop, and by the table's first row where the early hops end. A branch that only the later destination has, and that rejoins before that point, can be missed. So reused hops are named as reused, are never called fully explored for the later destination, and `--no-reuse` turns reuse off.
- **Can a fork with a silent branch be fully explored?** Here it can't, since the silence may hide any number of routers.
- **Do repeats and steering count toward "the exact number of probes"?** Here they don't. The number is that of the different flows that were seen at the router and then probed one hop further. Sending a probe again, or finding out which flows reach the router, isn't counted.

## Rules that must always hold
1. A link is drawn only between replies at consecutive hops, for the same flow and destination.
2. Silent hops are never merged into one router.
3. A fork is called fully explored only after exactly the number of probes that the table requires.
4. A router that rations its replies is probed more slowly, and isn't mistaken for a silent one.
5. What was learned for one destination is never passed off as measured for another.
6. Every run ends, whatever loops or silences the network has.
