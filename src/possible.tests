import ./causes { Cause }
import ../tests/helpers { fuse, leak, seen }

fn possible_among(causes: [Cause], absent: [Text], cleared: [Text] = []) -> List<Bool> {
  possible_causes(Index(causes.map(cause => Frozen.of(cause)), seen([], absent, cleared: cleared)))
}

test "clearing the last hider in a chain makes the rest impossible" {
  chain = [leak, Cause { ..fuse, always: ["beep"] }, Cause { name: "mute", hides: ["beep"] }]
  expect possible_among(chain, ["lamp", "beep"]) == [true, true, true]
  expect possible_among(chain, ["lamp"], cleared: ["mute"]) == [true, true, false]
  expect possible_among(chain, ["lamp", "beep"], cleared: ["mute"]) == [false, false, false]
  expect possible_among(chain, ["beep", "lamp"], cleared: ["mute"]) == [false, false, false]
}

test "two causes can make each other possible, but one can't do that for itself" {
  pair = ["A", "B"].map(name => Cause { name, always: ["hum"], hides: ["hum"] })
  expect possible_among(pair, ["hum"]) == [true, true]
  expect possible_among(pair, ["hum"], cleared: ["B"]) == [false, false]
}
