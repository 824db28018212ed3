// Examples of which groups of causes a diagnosis offers as explanations.

import troubleshoot { Cause, Evidence }
import ./helpers { diagnose_among, fuse, leak, seen }

fn is_offered(group: [Cause], evidence: Evidence) -> Bool {
  diagnose_among(group, evidence).explanations.any(found => found.causes.size == group.size)
}

test "a cause is ruled out by the absence of a symptom that it always produces" {
  expect not is_offered([leak], seen(["puddle"], absent: ["lamp"]))
}

test "an unchecked or occasional symptom rules nothing out" {
  expect is_offered([leak], seen(["puddle"], absent: ["smell"]))
}

test "a cause may be needed only because it hides a symptom" {
  expect is_offered([leak, fuse], seen(["puddle"], absent: ["lamp"]))
  expect not is_offered([leak, fuse], seen(["puddle"]))
}

test "a hider isn't offered by itself" {
  expect not is_offered([fuse], seen(["puddle"], absent: ["lamp"]))
}

test "a cause can't hide its own symptom" {
  sly_leak = Cause { ..leak, hides: ["lamp"] }
  expect not is_offered([sly_leak], seen(["puddle"], absent: ["lamp"]))
}

test "a cause that explains nothing more is one too many" {
  spill = Cause { name: "spill", always: ["puddle"] }
  expect not is_offered([leak, spill], seen(["puddle", "lamp"]))
}

test "two causes that only cover for each other are two too many" {
  first = Cause { name: "first", always: ["a"], sometimes: ["noise"], hides: ["b"] }
  second = Cause { name: "second", always: ["b"], hides: ["a"] }
  group = [leak, first, second]
  expect not is_offered(group, seen(["puddle"], absent: ["a", "b"]))
  expect is_offered(group, seen(["puddle", "noise"], absent: ["a", "b"]))
}
