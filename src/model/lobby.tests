test "the seed decides the order of play, and the tree is the size for that many players" {
  lobby = Lobby { host_id: "ann", guest_ids: ["bo", "cy"], pace: :live, code: "A" }
  var orders = Set<Text>()
  for seed in 0..60 {
    game = lobby.start(u64(seed), Moment.epoch())
    orders.add(game.players.map(player => player.id).join(" "))
    expect game.board.tree.branches.all(branch => branch.size == 15)
  }

  expect orders.size == 6
}
