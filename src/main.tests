// The tests of the whole command are in scenes/, with a file for each subject. They run the real
// main and the real plistlib on a simulated machine, and start it here, since only this file sees
// main.
import server/scenarios

// Plays a scene on a machine that has the program and no files.
pub fn with_machine(scene: fn()) { scenarios.run(main, autostart: false, files: [], scene) }
