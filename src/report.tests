import ./bookkeeping { empty_root }
import ./entries { image_of }
import ./journal { journal_of }

test "every image and cancellation is accounted for" {
  journal = journal_of([
    :begin("import a"),
    :image(image_of(2)),
    :image(empty_root()),
    :commit(3),
    :settled,
    :begin("import b"),
    :cancel(2),
    :image(image_of(3)),
    :commit(4),
    :settled,
    :begin("import c"),
    :cancel(3),
    :image(empty_root()),
  ])
  expect describe(Journal.parse(journal.encode() + "torn".bytes)) == """
    import a (committed)
      entry 2: skipped pointer page 2, cancelled by entry 7
      entry 3: replayed directory page 0
    import b (committed)
      entry 7: honored the cancellation of page 2
      entry 8: replayed pointer page 3
    import c (never committed)
      entry 12: skipped the cancellation of page 3, never committed
      entry 13: skipped directory page 0, never committed
      entry 14: skipped, in the journal's torn end
    2 replayed, 4 skipped
    """
}

expect describe(Journal.new()) == "0 replayed, 0 skipped"
