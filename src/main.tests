// The tests that run the real main are in end_to_end/.
import server/scenarios

// Plays the scene on a simulated machine that has these files, where main hasn't been started yet.
pub fn with_files(files: [(Str, [u8])], scene: fn()) {
  scenarios.run(main, autostart: false, files: files, scene)
}
