// The tests of each command are in commands/.
import server/scenarios { run_command }

// Runs a scene with the real main, on a simulated machine.
pub fn with_empty_disk(scene: fn()) { scenarios.run(main, autostart: false, scene) }

test "the help has every form of answer" with scenarios {
  with_empty_disk(() => {
    help = run_command(each("--help", "settle --help")).stdout
    for reply in ["GALLERY", "gone", "new", "likeliest"] { expect help.contains("GALLERY={reply}") }
    for reply in ["ADDRESS", "new"] { expect help.contains("CHECKSUM={reply}") }
  })
}
