// The name by which paths, formulas and tables refer to a series.

pub const code_characters = ascii_set("abcdefghijklmnopqrstuvwxyz0123456789_")

pub type Code = Text where is_code(it), "must be 1 to 64 of a-z, 0-9 and _, and begin with a letter"

fn is_code(text: Str) -> Bool {
  text.size <= 64 and text.get(0) is some('a'..='z') and text.skip(0, code_characters) == text.size
}

expect is_code("cpi_2010")
expect not is_code(each("", "2010", "CPI", "cpi-u", "a".repeat(65)))
