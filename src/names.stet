// When two names look the same to a person, though their characters differ.
import unicode

// Two names look alike just when this is the same for both. Case and accents still count.
pub fn appearance(name: Str) -> Text {
  var seen = ""
  for c in name.chars {
    if c.is_space() { seen.push(' ') } else if not is_invisible(c) { seen.push_char(c) }
  }

  // These come last, since an invisible character can shield a space, or part a letter and its
  // accent.
  unicode.nfc(seen.trim())
}

fn is_invisible(c: Char) -> Bool {
  unicode.is_default_ignorable(c) or unicode.category(c) is :control
}
