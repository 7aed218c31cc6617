test "a back-off doubles up to its limit, however many receives there have been" {
  backoff = Backoff { first: 1ms, longest: max_delay }
  expect backoff.after(1) == 1ms
  expect backoff.after(35) == 1ms * (1 << 34)
  expect backoff.after(each(36, 64, 65, 1 << 56)) == max_delay
}

test "a back-off that begins at 0 stays there" {
  expect Backoff { first: 0s, longest: max_delay }.after(each(1, 2, 1 << 56)) == 0s
}
