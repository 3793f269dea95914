// The tests in end_to_end/ run the real main on a simulated machine, with a file for each subject.
import server/scenarios { CommandResult, run_command }

// Runs a scene on a machine that has an empty store in the folder s.
pub fn with_store(scene: fn()) {
  scenarios.run(main, autostart: false, () => {
    expect run_command("s init") == CommandResult {}
    scene()
  })
}
