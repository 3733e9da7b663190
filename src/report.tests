test "repeats are counted together" {
  var report = Report()
  for name in ["script", "embed", "script"] { report.add(:element, name, :could_run) }
  expect report.removals() == [
    Removal { kind: :element, name: "script", reason: :could_run, count: 2 },
    Removal { kind: :element, name: "embed", reason: :could_run, count: 1 },
  ]
}

test "a long name is cut between characters" {
  var report = Report()
  report.add(:link, "a" + "é".repeat(1000), :bad_value)
  expect report.removals()[0].name == "a" + "é".repeat(49)
}

test "a full report still counts everything" {
  var report = Report()
  for n in 0..1000 { report.add(:attribute, "a{n}", :not_allowed) }
  report.add(:attribute, "a0", :not_allowed)

  removals = report.removals()
  expect removals.size == 201 and removals[0].count == 2
  expect removals[200] == Removal { kind: :attribute, name: "", reason: :not_allowed, count: 800 }
}
