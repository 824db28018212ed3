// The reasons for giving no diagnosis. The first that applies is the one that's given.

pub data UnknownSymptom { name: Text }

UnknownSymptom is Shown {
  fn text(self) -> Text { "the table has no symptom called \"{@name}\"" }
}

pub data UnknownCause { name: Text }

UnknownCause is Shown {
  fn text(self) -> Text { "the table has no cause called \"{@name}\"" }
}
