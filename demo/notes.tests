test "the meeting is numbered, and its stray line is kept" {
  expect numbered(meeting) == [
    "1 Budget",
    "1.1 Travel is over",
    "1.1.1 Ask Ann for the receipts",
    "1.2 Hardware is fine",
    "2 Hiring",
    "2.1 Two offers are out",
    "2.2 One interview is left",
    "warning: line 7, column 3: this line falls between two levels of indentation",
  ]
}
