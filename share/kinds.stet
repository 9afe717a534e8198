// What a moment is about, which chooses its picture in a diary.
pub table Kind | label: Str {
  skiing       | "Skiing"
  milestone    | "Milestone"
  lift         | "Lift"
  game         | "Game"
  rest         | "Break"
}
