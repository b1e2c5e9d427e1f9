import ./helpers { trace_of, usual_limits }
import ./route_map { draw }
import ./stopping { parse_table }

fn text_of(flows: Str) -> Text {
  map_text(draw(trace_of(flows), parse_table("1 1\n2 5"), usual_limits))
}

test "a fork lists its branches, with flows that take each" {
  expect text_of("acz abz ab ab ab") == """
    10.0.0.122: reached at hop 3, 12 probes
       1  10.0.0.97  FORK  fully explored with 5 probes
          ├─> 10.0.0.98  flows 1, 2, 3 and 1 more
          └─> 10.0.0.99  flow 0
       2  10.0.0.98  fully explored with 1 probe
          └─> 10.0.0.122  flow 1
       2  10.0.0.99  fully explored with 1 probe
          └─> 10.0.0.122  flow 0
       3  10.0.0.122  REJOIN  destination

    """
}

test "silence is shown without a link or a router, and a loop is named" {
  expect text_of("*a**bb *a**b *a**** *a*") == """
    10.0.0.122: not reached, 20 probes
       0  source
          └─┄ * 10.0.0.97  4 separate silent stretches, flows 0, 1, 2 and 1 more
       2  10.0.0.97  unsure after 4 probes: silence may hide more
          ├─┄ * * 10.0.0.98  2 separate silent stretches, flows 0, 1
          ├─┄ * * * * (given up)  1 silent stretch, flow 2
          └─┄ * (not followed)  1 silent stretch, flow 3
       5  10.0.0.98  LOOP  fully explored with 1 probe  (at hops 5, 6)
          └─> 10.0.0.98  flow 0
      loop through 10.0.0.98

    """
}
