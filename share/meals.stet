// The three meals of a day.

pub table Meal | title: Str {
  breakfast    | "Breakfast"
  lunch        | "Lunch"
  dinner       | "Dinner"
}
