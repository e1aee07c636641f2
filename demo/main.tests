import system { FakeLog, FakeStdout }

test "the demo prints what each edit changed, and why" {
  var stdout = FakeStdout.new()
  code = with Console = edit stdout, Log = FakeLog.new() { main() }
  output = stdout.out.utf8_lossy()
  expect code == 0
  expect output.ends_with("""
    With Save first and disabled:
      cancel margin: none -> 8
      save fill: blue -> gray
      save margin: 8 -> none
    Why save looks as it does:
      color is white, from #save
        not ivory, from dialog.dark (inherited)
      fill is gray, from button[disabled]
        not blue, from #save (earlier_layer)
        not silver, from button (earlier_layer)

    """)
}
