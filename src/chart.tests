import ./generators { script_of }
import ./simulation

fn chart_of(lines: Str) -> Text {
  script = script_of(lines)
  draw(script, simulation.run(script).timelines)
}

const cast = "network delay 2; process a priority 1000; process b priority 1; process c priority 2"

test "shows boosts and crashes on one axis" {
  expect chart_of("{cast}; at 1 request r a -> b; at 6 reply r; at 8 crash c; at 10 end") == """
    Priorities from 0 to 10 ms (the highest in each 1 ms, × if down)

      a  ██████████
      b  ▁▁▁███▁▁▁▁
      c  ▄▄▄▄▄▄▄▄××

    """
}

test "a boost that's shorter than a column still shows" {
  chart = chart_of("{cast}; at 110 request r a -> b; at 113 reply r; at 6000 end")
  expect chart.contains("  b  ▁█{"▁".repeat(58)}\n")
}

expect chart_of("process a priority 3; at 2 end").ends_with("  a  ▁▁\n")
