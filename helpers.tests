import ./display { Row }

// Each letter is a row's key.
pub fn ordering(letters: Str, content: Int = 0) -> List<(Char, Int)> {
  letters.char_list().map(letter => (letter, content))
}

// Writes each row's key, with a placeholder's in parentheses.
pub fn picture(rows: [Row<Char, Int>]) -> Text {
  rows.map(row => if row.is_deleted { "({row.key})" } else { "{row.key}" }).join("")
}

pub fn at(ms: Int) -> MonotonicTime { MonotonicTime.distant_past() + 1h + Duration.from_ms(ms) }
