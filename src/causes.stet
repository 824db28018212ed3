// Causes, their signatures, and the table that lists them.

// A fault and its signature. Names of causes and symptoms are compared exactly.
pub data Cause {
  name: Text,
  // The symptoms that it produces every time, unless another cause hides them.
  always: List<Text> = [],
  // The symptoms that it may or may not produce.
  sometimes: List<Text> = [],
  // The symptoms of other causes that it can keep from showing.
  hides: List<Text> = [],
  // Higher is rarer. An explanation's rarity is the sum of its causes'.
  rarity: u32 = 0,
}

pub fn Cause.can_produce(self, symptom: Str) -> Bool {
  @always.has(symptom) or @sometimes.has(symptom)
}

pub type TableError = repeated_cause(Text) | always_and_sometimes(cause: Text, symptom: Text)

TableError is Shown {
  fn text(self) -> Text {
    match self {
      :repeated_cause(name) => "the cause \"{name}\" is listed twice"
      :always_and_sometimes(cause, symptom) =>
        "the cause \"{cause}\" lists \"{symptom}\" under both always and sometimes"
    }
  }
}

// The causes are Frozen, so that any number of explanations can share them.
pub type Table {
  pub readonly causes: List<Frozen<Cause>>,
  pub readonly cause_names: Set<Text>,
  pub readonly symptoms: Set<Text>,
}
  // The rules tell "another cause" by its name.
  claim @causes.all_distinct(cause => cause.name)
  claim @cause_names.keys() == @causes.map(cause => cause.name)

// `other_symptoms` names any symptoms that may be reported although no cause mentions them.
pub fn Table.new(causes: [Cause], other_symptoms: [Text] = []) -> Table fails TableError {
  claim succeeds
    == (causes.all_distinct(cause => cause.name) and every cause in causes { is_clear(cause) })
  claim if fails TableError.repeated_cause(name) { causes.count(cause => cause.name == name) > 1 }
  claim if fails TableError.always_and_sometimes(name, symptom) {
    any cause in causes {
      cause.name == name and cause.always.has(symptom) and cause.sometimes.has(symptom)
    }
  }

  claim if succeeds { result.causes.map(cause => cause.value) == causes }
  claim if succeeds {
    every symptom: Text {
      result.symptoms.has(symptom) == (is_mentioned(symptom, causes) or other_symptoms.has(symptom))
    }
  }

  var names = Set<Text>(), symptoms = Set<Text>()
  for at, cause in causes {
    invariant names.keys() == causes[..at].map(earlier => earlier.name)
    invariant every symptom: Text { symptoms.has(symptom) == is_mentioned(symptom, causes[..at]) }

    if not names.add(cause.name) { fail :repeated_cause(cause.name) }

    // There'd be no telling whether this symptom's absence should rule the cause out.
    sometimes = Set.of(cause.sometimes)
    if cause.always.first_where(symptom => sometimes.has(symptom)) is some(symptom) {
      fail :always_and_sometimes(cause.name, symptom)
    }

    symptoms.extend(cause.always)
    symptoms.extend(cause.sometimes)
    symptoms.extend(cause.hides)
  }

  symptoms.extend(other_symptoms)
  Table { causes: causes.map(cause => Frozen.of(cause)), cause_names: names, symptoms }
}

// Returns a table of just some of the causes, which still knows every symptom.
pub fn narrowed(faults: Table, keep: fn(Frozen<Cause>) -> Bool) -> Table {
  claim result.causes == faults.causes.filter(keep)
  claim identical(result.symptoms, faults.symptoms)
  claim every name: Text {
    result.cause_names.has(name)
      == any cause in faults.causes { cause.name == name and keep(cause) }
  }

  claim if every cause in faults.causes { keep(cause) } { identical(result, faults) }

  if faults.causes.all(keep) { return faults }
  causes = faults.causes.filter(keep)
  Table { causes, cause_names: Set.of(causes.map(cause => cause.name)), symptoms: faults.symptoms }
}

spec fn is_clear(cause: Cause) -> Bool {
  every symptom in cause.always { not cause.sometimes.has(symptom) }
}

spec fn is_mentioned(symptom: Str, causes: [Cause]) -> Bool {
  any cause in causes {
    cause.always.has(symptom) or cause.sometimes.has(symptom) or cause.hides.has(symptom)
  }
}
