test "a symptom that nobody reported is unchecked" {
  var evidence = Evidence()
  evidence.report("lamp", each(Status.all))
  expect evidence.status("puddle") == :unchecked
}

test "the latest report of a symptom is the one that counts" {
  latest = each(Status.all)
  var evidence = Evidence()
  evidence.report("lamp", each(Status.all))
  evidence.report("lamp", latest)
  expect evidence.status("lamp") == latest
}

test "taking back a report keeps the others in order" {
  var evidence = Evidence()
  for symptom in ["lamp", "puddle", "smell"] { evidence.report(symptom, :present) }
  evidence.report("lamp", :unchecked)
  expect evidence.present.keys() == ["puddle", "smell"]
}

test "a symptom that's reported again moves to the end" {
  status = each(Status.present, Status.absent)
  var evidence = Evidence()
  for symptom in ["lamp", "puddle", "smell", "lamp"] { evidence.report(symptom, status) }
  expect evidence.present.keys() + evidence.absent.keys() == ["puddle", "smell", "lamp"]
}

test "a cause that nobody looked at is uninspected" {
  var evidence = Evidence()
  evidence.record("leak", each(Finding.all))
  expect evidence.finding("Leak") == :uninspected
}

test "the latest finding for a cause is the one that counts" {
  latest = each(Finding.all)
  var evidence = Evidence()
  evidence.record("leak", each(Finding.all))
  evidence.record("leak", latest)
  expect evidence.finding("leak") == latest
}

test "a cause and a symptom that share a name don't affect each other" {
  (status, finding) = (each(Status.all), each(Finding.all))
  var evidence = Evidence()
  evidence.report("leak", status)
  evidence.record("leak", finding)
  expect evidence.status("leak") == status

  evidence.report("leak", each(Status.all))
  expect evidence.finding("leak") == finding
}
