// The reasons for giving no diagnosis. The first that applies is the one that's given.

pub data UnknownSymptom { name: Text }

UnknownSymptom is Shown {
  fn text(self) -> Text { "the table has no symptom called \"{@name}\"" }
}

pub data UnknownCause { name: Text }

UnknownCause is Shown {
  fn text(self) -> Text { "the table has no cause called \"{@name}\"" }
}

// No size would do. The cause is confirmed and always produces the symptom, but that's absent, and
// no possible cause hides it.
pub data Contradiction { cause: Text, symptom: Text }

Contradiction is Shown {
  fn text(self) -> Text {
    "\"{@cause}\" is confirmed, but \"{@symptom}\" is absent and no possible cause hides it"
  }
}

// The confirmed causes need a hider that the rarity limit skips, so only a higher limit would do.
pub data RarityTooLow { max_rarity: u32 }

RarityTooLow is Shown {
  fn text(self) -> Text {
    "the confirmed causes need a max_rarity of more than {@max_rarity}"
  }
}

// The confirmed causes and the hiders that they need only fit in a larger group.
pub data SizeTooSmall { max_size: Size }

SizeTooSmall is Shown {
  fn text(self) -> Text {
    "the confirmed causes need a max_size of more than {@max_size}"
  }
}
