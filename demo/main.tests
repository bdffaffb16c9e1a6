import system { FakeLog, FakeStdout }

test "the demo lays out two settings, and refuses the third" {
  var stdout = FakeStdout.new()
  code = with Console = edit stdout, Log = FakeLog.new() { main() }
  expect code == 0
  expect stdout.out.utf8_lossy().lines() == [
    "sidebar: min(50% - 1em - 1em, 3in + 12px)",
    "  simplified: min(50% - 2em, 300px), which needs font_size and width",
    "  with a 16 px font: min(50% - 32px, 300px), which needs width",
    "  375 px wide: 155.5 px",
    "  1000 px wide: 300 px",
    "heading: clamp(1em, 1em + 8px * (100% - 320px) / 800px, 1.5em)",
    "  simplified: clamp(1em, 1em + 1% - 3.2px, 1.5em), which needs font_size and width",
    "  with a 16 px font: clamp(16px, 1% + 12.8px, 24px), which needs width",
    "  375 px wide: 16.55 px",
    "  1000 px wide: 22.8 px",
    "margin: max(1em, 5% + 2)",
    "  refused at offset 12: can't add or subtract a length and a plain number",
  ]
}
