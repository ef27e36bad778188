// These are all that Unicode ends a line at.
pub fn is_one_line(text: Str) -> Bool {
  not ["\n", "\u{b}", "\u{c}", "\r", "\u{85}", "\u{2028}", "\u{2029}"].any(
    end => text.contains(end)
  )
}
