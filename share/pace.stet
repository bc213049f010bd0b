// How long a game waits for someone before the others may move it on.
pub table Pace | label: Str  | patience: Duration | patience_text: Str {
  live         | "Live"      | 3m                 | "3 minutes"
  leisurely    | "Leisurely" | 24h                | "a day"
}
