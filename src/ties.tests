const chain = Set.of([Tie { first: :hut, second: :net }, Tie { first: :net, second: :fork }])

expect divide([], chain) == []
expect divide([:hut, :net], Set()) == [[:hut], [:net]]

test "ties chain, and hold only in their own order" {
  expect divide([:hut, :net, :fork, :net, :hut, :net], chain)
    == [[:hut, :net, :fork], [:net], [:hut, :net]]
}
