import system { FakeLog, FakeStdout }

test "the demo finds the empty tank behind the blown fuse, and confirms both" {
  var stdout = FakeStdout.new()
  code = with Console = edit stdout, Log = FakeLog.new() { main() }
  expect code == 0
  expect stdout.out.utf8_lossy() == """
    empty tank + blown fuse (rarity 3)
      empty tank explains: no start
      blown fuse explains: dark dashboard
      blown fuse masks: fuel lamp
    blown fuse + bad coil (rarity 4)
      blown fuse explains: dark dashboard
      bad coil explains: no start
    blown fuse + broken lead (rarity 5)
      blown fuse explains: dark dashboard
      broken lead explains: no start
    Can't tell apart yet: empty tank, bad coil, broken lead
    No check can separate: bad coil, broken lead
    Check "hollow tank", where the leaders predict: present, absent, absent
    Check "no spark", where the leaders predict: absent, present, present
    Check "fuel smell", where the leaders predict: absent, either, either
    Inspect "empty tank" (leaders: 1 with, 2 without)
    Inspect "bad coil" (leaders: 1 with, 2 without)
    Inspect "broken lead" (leaders: 1 with, 2 without)
    Inspect "blown fuse" (leaders: 3 with, 0 without)

    After finding a good spark, and hearing a rattle:
    empty tank + blown fuse (rarity 3)
      empty tank explains: no start
      blown fuse explains: dark dashboard
      blown fuse masks: fuel lamp
      unexplained: rattle
    Inspect "empty tank" (leaders: 1 with, 0 without)
    Inspect "blown fuse" (leaders: 1 with, 0 without)

    After an inspection has confirmed "empty tank":
    empty tank + blown fuse (rarity 3)
      empty tank explains: no start
      blown fuse explains: dark dashboard
      blown fuse masks: fuel lamp
      unexplained: rattle
    Inspect "blown fuse" (leaders: 1 with, 0 without)

    After an inspection has confirmed "blown fuse":
    empty tank + blown fuse (rarity 3)
      empty tank explains: no start
      blown fuse explains: dark dashboard
      blown fuse masks: fuel lamp
      unexplained: rattle

    """
}
