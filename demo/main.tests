import system { FakeLog, FakeStdout }

test "the demo finds the roadworks, the glove, the corner and the lake" {
  var stdout = FakeStdout.new()
  code = with Console = edit stdout, Log = FakeLog.new() { main() }
  expect code == 0
  expect stdout.out.utf8_lossy() == """
    shared         planned 205 m from 0 m      ran 205 m from 0 m
    detour         planned 184 m from 205 m    ran 346 m from 205 m
    shared         planned 312 m from 389 m    ran 312 m from 551 m
    doubling_back  planned 0 m from 701 m      ran 144 m from 863 m
    shared         planned 160 m from 701 m    ran 160 m from 1007 m
    shortcut       planned 322 m from 861 m    ran 230 m from 1167 m
    shared         planned 1230 m from 1183 m  ran 1230 m from 1397 m
    detour         planned 874 m from 2413 m   ran 874 m from 2627 m
    shared         planned 207 m from 3287 m   ran 209 m from 3501 m

    bridge at 300 m: displaced by a detour
    water stop at 500 m: passed after 654 m
    old oak at 1000 m: displaced by a shortcut
    boathouse at 2600 m: displaced by a detour
    finish at 3494 m: passed after 3709 m

    reversed       planned 874 m from 2413 m   ran 874 m from 2627 m
    missed         184 m from 205 m
    missed         322 m from 861 m
    extra          346 m from 205 m
    extra          144 m from 863 m
    extra          230 m from 1167 m
    covered 2988 m of the plan, and missed 506 m

    photo after 400 m: on an extra 346 m from 205 m
    photo after 2000 m: at 1782 m of the plan
    photo after 2800 m: at 3113 m of the plan, reversed

    """
}
