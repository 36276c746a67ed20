// These tests run the real main on a simulated machine.
import server/scenarios { run_command }

fn with_game(scene: fn()) { scenarios.run(main, autostart: false, scene) }

test "a seed deals the same town every time" with scenarios {
  with_game(() => {
    expect run_command("--seed 7") == run_command("--seed 7")
    expect run_command("--seed 7").stdout.contains("Baker")
  })
}

test "a seed has to be a number" with scenarios {
  with_game(() => { expect run_command("--seed x").exit_code == 2 })
}
