test "every counter of every width is folded into the bucket that holds it" {
  size = each(1, 2, 15, 31, 32, 33, 47, 64, 100)
  deepest = each(0, 1, 2, 6)
  var pending = Batch(size, deepest), expected = List.filled(size, u64(0))
  for folds in 0..=deepest {
    for bucket in 0..size << folds {
      at = (size << folds) + bucket
      var block = blocks.zeros
      block[at % block_size] = u8(1 + bucket % 7)
      pending.add(at, 0, block)
      expected[bucket >> folds] += u64(1 + bucket % 7)
    }
  }

  expect pending.folded() == counters.narrowest(expected)
  pending.clear()
  expect pending.folded() == counters.zeros(size)
}
