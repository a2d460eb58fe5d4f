test "a reversal counts in every home, and an absence only in its own" {
  var ana = History.new()
  expect ana.add("rivera", "Ana Rivera", :absent)
  expect ana.add("stone", "Ana Stone", :late)
  expect not ana.add("rivera", "Anna", :late)
  expect ana.homes["rivera"] == Home { name: "Ana Rivera", statuses: [:absent, :late] }
  expect ana.homes["stone"] == Home { name: "Ana Stone", statuses: [:late] }
}

test "a home that's named later starts with the child's reversals, in their order" {
  var ana = History.new()
  for status in [Status.excused, :absent, :late] { expect ana.add("rivera", "Ana", status) }
  expect ana.add("stone", "Ana", :absent)
  expect not ana.add("lee", "Ana", :late)
  expect ana.homes["stone"].statuses == [:excused, :late, :absent]
  expect ana.homes["lee"].statuses == [:excused, :late]
}
