// Turns a name from a list into one that any file system accepts for a folder.
import unicode

// The table puts a ' in front of these, for spreadsheets, so it couldn't give such a folder's name.
fn may_start_formula(before: Str, c: Char) -> Bool {
  (before.ends_with(",") or before.ends_with(";")) and "=@+-'＝＠＋－".chars.has(c)
}

// The longest name that the usual file systems take.
const max_folder_bytes = 255

pub fn folder_for(name: Str) -> Text {
  claim result.size <= max_folder_bytes

  var safe = ""
  for c in name.chars {
    is_reserved = c is '/' | '\\' | ':' | '*' | '?' | '"' | '<' | '>' | '|'
    is_unsafe = Int(c) < 32 or c.is_unsafe_to_print() or (c == '.' and safe.is_empty())
    safe.push_char(if is_reserved or is_unsafe or may_start_formula(safe, c) { '_' } else { c })
  }

  // Windows drops a space or a point from the end of a name, and the cut may leave one there.
  short = unicode.trim(safe.first_bytes(max_folder_bytes))
  if short.strip_suffix(".") is some(stem) { "{stem}_" } else { "{short}" }
}
