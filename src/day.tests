import ../share/chain { free_at, trip }

test "a day that was saved with room for one reason still has it, and all the rest" {
  (planner_note, reasons): (Text?, List<Text>) = each((none, []), (some("Ill"), ["Ill"]))
  (start, wished) = (free_at("A", "05:00", "20:00"), Wishes { finish_at: "C" })
  rides: List<Trip> = [trip("1", "A", "07:00", "B", "08:00")]
  saved = DayV1 { start, changing: 5m, rides, planner_note, wishes: wished, is_handed: true }
  expect Day.upgrade(saved)
    == Day { start, changing: 5m, rides, reasons, wishes: wished, is_handed: true }
}
