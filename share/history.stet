// The records are worked out afresh each time, so they only go back this many games.
pub const games_in_records = 500
