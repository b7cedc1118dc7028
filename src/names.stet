import unicode

// The name of a party, a table, a guest or a meal.
pub type Name = Text
  where it.size <= 200 and not unicode.trim(it).is_empty(), "must be 1 to 200 bytes, and not blank"
