test passed_rank {
  :focused, :focused    => :focused
  :focused, :background => :background
  :background, :visible => :background
  :visible, :unneeded   => :unneeded
  :unneeded, :focused   => :unneeded
}

test "each visibility earns its run queue" {
  expect Visibility.all.map(visibility => visibility.rank.placement)
    == [:frozen, :low_queue, :normal_queue, :normal_queue, :top_queue]
}
