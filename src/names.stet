// The name of a story, a title or a file. Each becomes one component of a path.
pub type Name = Text
  where is_name(it), "must be a name with no slash, control character or leading dot"

pub fn is_name(text: Str) -> Bool {
  not text.is_empty()
    and not text.starts_with(".")
    and text.bytes.all(byte => byte != '/' and byte >= ' ' and byte != 0x7f)
}

expect is_name("budget-2027") and is_name("Zürich am See.jpg")

test "a name can't lead to another folder, or add a line to a report" {
  expect not is_name(each("", ".", "..", ".hidden", "a/b", "/a", "a\nb"))
}
