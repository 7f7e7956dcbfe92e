// The tests in end_to_end/ run the real main on a simulated machine, with a file for each subject.
// They all start it through this one, since no other can see main.
import server/scenarios
import ./end_to_end/helpers/commands { set_clock }
import ./samples { noon }

// Runs the scene at noon, on a machine that has the program and these files.
pub fn with_files(files: [(Str, [u8])], scene: fn()) {
  scenarios.run(main, autostart: false, files: files, () => {
    set_clock(noon)
    scene()
  })
}
