// The tests in tests/ run the real main on a simulated machine. Each file there has one subject,
// and what they share is in tests/helpers/.
import server/scenarios

// Runs a test's commands on a simulated machine that has no journal yet.
pub fn on_new_machine(scene: fn()) { scenarios.run(main, autostart: false, scene) }
