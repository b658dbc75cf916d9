// The tests of the whole command are in command_tests/, with a file for each subject.
import vectors { vec3 }
import server/scenarios

// Runs the scene on a simulated machine that has those files, and the real main as its command.
pub fn with_files(files: [(Str, [u8])], scene: fn()) {
  scenarios.run(main, autostart: false, files: files, scene)
}

test "each number after --agree equals the gap that prints the same" {
  for hundredths in 1..=10_000 {
    number = F64.from_decimal(hundredths, -2)
    expect tolerance_of(number) == alignment.overall(vec3(number + 0.004, 0.0, 0.0))
  }
}
