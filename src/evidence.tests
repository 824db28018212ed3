test "a symptom that nobody reported is unchecked" {
  var evidence = Evidence()
  evidence.report("lamp", each(Status.all))
  expect evidence.status("puddle") == :unchecked
}

test "the latest report of a symptom is the one that counts" {
  latest = each(Status.all)
  var evidence = Evidence()
  evidence.report("lamp", each(Status.all))
  evidence.report("lamp", latest)
  expect evidence.status("lamp") == latest
}

test "taking back a report keeps the others in order" {
  var evidence = Evidence()
  for symptom in ["lamp", "puddle", "smell"] { evidence.report(symptom, :present) }
  evidence.report("lamp", :unchecked)
  expect evidence.present.keys() == ["puddle", "smell"]
}

test "a symptom that's reported again moves to the end" {
  status = each(Status.present, Status.absent)
  var evidence = Evidence()
  for symptom in ["lamp", "puddle", "smell", "lamp"] { evidence.report(symptom, status) }
  expect evidence.present.keys() + evidence.absent.keys() == ["puddle", "smell", "lamp"]
}
