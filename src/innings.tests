type FewOvers = u16 where 1 <= it <= 50

test "an innings has just the overs asked for, and nobody is out twice" (
  seed: Int,
  overs: FewOvers,
) {
  var rng = random.new(seed)
  deliveries = bowl(edit rng, overs)
  expect deliveries.count(delivery => delivery.is_legal()) == Int(overs) * 6
  expect deliveries[deliveries.size - 1].is_legal()

  batters = deliveries.filter_map(delivery => delivery.dismissed)
  expect batters.size < 10 and Set.of(batters).size == batters.size
}
