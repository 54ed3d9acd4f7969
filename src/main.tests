// These tests run the real main on a simulated machine.
import server/scenarios { run_command }

fn with_program(scene: fn()) { scenarios.run(main, autostart: false, scene) }

test "the seed chooses the wall" with scenarios {
  with_program(() => {
    output = run_command("--seed 7").stdout
    expect output.starts_with("MATCH MY REACH (seed 7)\n")
    expect output.contains("\n      a  b  c  d  e  f  g  h  i  j  k\n")
    expect run_command("--seed 7").stdout == output
    expect run_command("--seed seven").exit_code == 2
  })
}
