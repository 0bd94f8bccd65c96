import system { FakeLog, FakeStdout }

test "A and B fight over the top door, until A goes the long way or is locked" {
  var stdout = FakeStdout.new()
  code = with Console = edit stdout, Log = FakeLog.new() { main() }
  expect code == 0

  scenes = stdout.out.utf8_lossy().split_text("\n\n").map(scene => "{scene}")
  expect scenes[0].contains("A and B fight over (11, 3)")
  expect scenes[1] == """
    After negotiating:
    · · · · · · · · · · · # · · · · · · · · ·
    ┌─A · · · · · · · · · # ┌─────────────B ·
    │ · · · · · · · · · · # │ · · · · · · · ·
    │ B─────────────────────┘ · · · · · · · ·
    └───────┐ · · · · · · # ┌─────────────A ·
    · C · · └───────────┐ # │ · · · · · · · ·
    · └───────────────┐ │ # │ · · # # # · · ·
    · · · · D · · · · │ └───┘ · · # # # ┌─C ·
    · · · · │ · · · · └─┐ # · · · · · ┌─┘ · ·
    · · · · │ · · · · · │ # ┌─────────C · · ·
    · · · · D · · · · · └───┘ · · · · · · · ·
    Every net is joined, and all fit.
    """

  expect scenes[2].lines()[2].starts_with("· A─────────────────┐ #")
  expect scenes[2].ends_with("Every net is joined, and all fit.")
}
