const absent = Stamp { status: :absent }
const late = Stamp { status: :late }
const excused = Stamp { status: :excused }

test "a reversal counts in every home, and an absence only in its own" {
  var ana = History.new()
  expect ana.add("rivera", "Ana Rivera", absent)
  expect ana.add("stone", "Ana Stone", late)
  expect not ana.add("rivera", "Anna", late)
  expect ana.homes["rivera"] == Home { name: "Ana Rivera", stamps: [absent, late] }
  expect ana.homes["stone"] == Home { name: "Ana Stone", stamps: [late] }
}

test "a home that's named later starts with the child's reversals, in their order" {
  var ana = History.new()
  for stamp in [excused, absent, late] { expect ana.add("rivera", "Ana", stamp) }
  expect ana.add("stone", "Ana", absent)
  expect not ana.add("lee", "Ana", late)
  expect ana.homes["stone"].stamps == [excused, late, absent]
  expect ana.homes["lee"].stamps == [excused, late]
}

test "a mark with another time, or none, is another mark" {
  var ana = History.new()
  timed = ["08:30", "08:31"].map(made => Stamp { status: :late, time: stamps.Time.read(made) })
  for stamp in timed + [late] { expect ana.add("rivera", "Ana", stamp) }
  expect not ana.add("stone", "Ana", timed[1])
  expect ana.homes["stone"].stamps == timed + [late]
}
