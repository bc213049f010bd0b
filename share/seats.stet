pub const max_players = 4
