import system { FakeLog, FakeStdout }

test "the demo finds the roadworks, the glove and the corner" {
  var stdout = FakeStdout.new()
  code = with Console = edit stdout, Log = FakeLog.new() { main() }
  expect code == 0
  expect stdout.out.utf8_lossy() == """
    shared         planned 205 m from 0 m      ran 205 m from 0 m
    detour         planned 184 m from 205 m    ran 346 m from 205 m
    shared         planned 312 m from 389 m    ran 312 m from 551 m
    doubling_back  planned 0 m from 701 m      ran 144 m from 863 m
    shared         planned 160 m from 701 m    ran 160 m from 1007 m
    shortcut       planned 322 m from 861 m    ran 230 m from 1167 m
    shared         planned 1217 m from 1183 m  ran 1220 m from 1397 m

    bridge at 300 m: missed on a detour
    water stop at 500 m: passed after 654 m
    old oak at 1000 m: missed on a shortcut
    finish at 2400 m: passed after 2617 m

    """
}
