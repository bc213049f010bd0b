// What a lobby is gathering for.
pub table Contest | label: Str    | explanation: Str {
  single_game     | "Single game" | "one tree"
  full_match      | "Match"       | "everyone rakes first once"
}
