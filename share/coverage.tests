test "one bad view outweighs any number of good ones, wherever it comes" {
  var sights = List.filled(5, Sight.seated)
  bad = each(Sight.standing, Sight.hidden)
  sights[each(0..5)] = bad
  expect Tally(sights).worst() == bad and Tally(sights).is_disputed()
}

test "reports that agree aren't disputed, and nor are none" {
  expect not Tally([:hidden, :hidden]).is_disputed() and not Tally([]).is_disputed()
}
