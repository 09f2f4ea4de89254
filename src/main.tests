// The command's tests are in tests/, with a file for each subject. What they share is in
// tests/helpers/, apart from this, which needs main.
import server/scenarios { write_file }

pub const example = embed "../example/"

// Runs the real main on a simulated machine, with a copy of the example in case/.
pub fn with_example(scene: fn()) {
  scenarios.run(main, autostart: false, () => {
    for (name, contents) in example { write_file("case/{name}", contents) }
    scene()
  })
}
