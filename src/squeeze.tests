test "the usual story shows each kind of decision" {
  outcome = run(Options {})
  expect outcome.were_promises_kept
  for words in [
    "accepted: it needs no space",
    "set aside from the disk",
    "refused: it needs",
    "step 3:",
    "recovered: rolled back",
    "recovered: finished a deletion",
    "evicted cache/1 ",
    "Evicting every expendable record wouldn't",
    "evictions done",
  ] {
    expect outcome.story.any(line => line.contains(words))
  }

  expect run(Options {}) == outcome
}

test "every promise is kept, whatever the seed" (seed: Int) {
  expect run(Options { disk: each(64, 300), rounds: 2, seed }).were_promises_kept
}
