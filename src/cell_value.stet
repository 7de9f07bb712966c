// Says when two cells, or a cell and a condition, have the same value.
import unicode

// Two values are the same just when their keys are.
pub fn value_key(value: Str) -> Text { unicode.name_key(single_spaced(value)) }

// Str.words would miss a no-break space.
pub fn single_spaced(value: Str) -> Text {
  unicode.split_where(value, char => char.is_space()).filter(word => not word.is_empty()).join(" ")
}
