// What the names along a path say that a match has to keep.
import ./date_hints { DateHint }
import ./names { Label }

// Each is in the order of the path. The top of a branch has none.
pub data PathMarks { date_hints: List<DateHint> = [], signs: Text = "" }

// Returns the marks of a folder with this name, in one that has these.
pub fn PathMarks.below(self, label: Label) -> PathMarks {
  PathMarks { date_hints: @date_hints + date_hints.hints_in(label), signs: @signs + label.signs }
}

// "2022-23/Invoices" isn't "2025-26/Invoices", however alike they are, and "-ve/Photos" isn't
// "+ve/Photos". Only the names file can change a sign, and nothing can change a date.
pub fn PathMarks.are_kept_by(self, target: PathMarks, may_change_signs: Bool) -> Bool {
  date_hints.agree(@date_hints, target.date_hints) and (may_change_signs or @signs == target.signs)
}
