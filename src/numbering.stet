// How names are put into numbers, which are much quicker to compare and to count by.
//
// A symptom's number is its place in a set, such as the evidence's present symptoms or its absent
// ones. A cause's number is called its row, and is its place in a list, such as the table or a
// roster. So a number only means something beside the set or the list that it came from.

// They all differ, and are below the limit.
pub spec fn are_numbers(numbers: [Size], limit: Int) -> Bool {
  numbers.all_distinct(number => number) and every number in numbers { number < limit }
}

pub spec fn is_ascending(numbers: [Size]) -> Bool {
  every later in 0..numbers.size {
    every earlier in 0..later { numbers[earlier] < numbers[later] }
  }
}

pub spec fn is_subset(fewer: [Size], numbers: [Size]) -> Bool {
  every number in fewer { numbers.has(number) }
}

// Sorts the numbers, and drops repeats.
pub fn ascending(take numbers: List<Size>) -> List<Size> {
  claim is_ascending(result)
    and every number: Size { result.has(number) == (old numbers).has(number) }

  numbers.sort()
  numbers.dedup()
  numbers
}

pub spec fn are_numbers_of(numbers: [Size], symptoms: [Text], among: Set<Text>) -> Bool {
  are_numbers(numbers, among.size)
    and every number, symptom in among.keys() { numbers.has(number) == symptoms.has(symptom) }
}

// Returns the numbers of those symptoms that are in the set. One that's listed twice comes once.
pub fn numbers_of(symptoms: [Text], among: Set<Text>) -> List<Size> {
  claim are_numbers_of(result, symptoms, among)

  var numbers = List<Size>()
  for at, symptom in symptoms {
    invariant every number in numbers { number < among.size }
    invariant every number, each in among.keys() { numbers.has(number) == symptoms[..at].has(each) }

    if among.position(symptom) is some(number) { numbers.push(number) }
  }

  ascending(numbers)
}

// Some of a set's symptoms, with a flag for each number. It lists them in the set's order without
// sorting, and without searching a long signature once for each symptom.
pub type Selection { pub readonly among: read Set<Text>, flags: List<Bool> }
  claim @flags.size == @among.size

pub spec fn Selection.has(self, symptom: Str) -> Bool {
  any number, each in @among.keys() { each == symptom and @flags[number] }
}

pub fn Selection.new(among: Set<Text>) -> Selection {
  claim identical(result.among, among) and every symptom in among.keys() { not result.has(symptom) }

  Selection { among, flags: List.filled(among.size, false) }
}

// Any of the symptoms that aren't in the set are ignored.
pub fn Selection.add_all(edit self, symptoms: [Text]) {
  claim identical(@among, old @among)
  claim every symptom in @among.keys() {
    @has(symptom) == ((old self).has(symptom) or symptoms.has(symptom))
  }

  // Naming the set saves fetching it again after each flag is written.
  among = @among
  for symptom in symptoms {
    if among.position(symptom) is some(number) { @flags[number] = true }
  }
}

pub fn Selection.keep_shared_with(edit self, other: Selection) {
  proved require identical(other.among, @among)
  claim identical(@among, old @among)
  claim every symptom in @among.keys() {
    @has(symptom) == ((old self).has(symptom) and other.has(symptom))
  }

  for number, is_selected in other.flags { @flags[number] = @flags[number] and is_selected }
}

pub fn Selection.selected(self) -> List<Text> { @symptoms_flagged(true) }

pub fn Selection.unselected(self) -> List<Text> { @symptoms_flagged(false) }

fn Selection.symptoms_flagged(self, wanted: Bool) -> List<Text> {
  claim result == @among.keys().filter(symptom => @has(symptom) == wanted)

  var symptoms = List<Text>()
  for number, flag in @flags {
    if flag == wanted { symptoms.push(@among.key_at(number)) }
  }

  symptoms
}
