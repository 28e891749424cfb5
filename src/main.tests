// Installs the real main on a simulated machine, for the tests in runs/ and their `run_command`.
import unix { FileInfo }
import server/scenarios
import ./fixtures

pub fn with_cleaner(scene: fn()) { scenarios.run(main, autostart: false, scene) }

pub fn with_creation_times(scene: fn()) {
  scenarios.run(main_with_creation_times, autostart: false, scene)
}

fn main_with_creation_times() -> u8 {
  with FileInfo = fixtures.CreationTimes {} { main() }
}

// See `fixtures.SmallDisk` for its figures.
pub fn with_small_disk(odd_answers: [(Int, FileInfo.disk_space)], scene: fn()) {
  scenarios.run(() => main_on_small_disk(odd_answers), autostart: false, scene)
}

fn main_on_small_disk(odd_answers: [(Int, FileInfo.disk_space)]) -> u8 {
  with FileInfo = fixtures.SmallDisk { odd_answers: Map.of_pairs(odd_answers) } { main() }
}
