// How the names of items, towns and sections are compared, and how they're stored.
//
// A name is stored as it was spelled, with only its spaces tidied. Comparing overlooks much more,
// so a name's compared form is never stored.
import unicode

pub fn is_same_name(a: Str, b: Str) -> Bool { name_key(a) == name_key(b) }

// An item may have no section.
pub fn is_same_section(a: Text?, b: Text?) -> Bool {
  a == b or (a is some(first) and b is some(second) and is_same_name(first, second))
}

// Names are the same if their keys are.
pub fn name_key(name: Str) -> Text { unicode.name_key(compared_form(name)) }

// A name with straight quotes, nothing invisible, and one space between its words. It keeps its
// case, which keys, searches and badges each deal with in their own way.
pub fn compared_form(name: Str) -> Text {
  // Names are compared very often, and most are ASCII, which has nothing to straighten or leave
  // out. This saves copying those a character at a time.
  if name.bytes.is_ascii() { return unicode.words(name).join(" ") }

  var plain = ""
  for char in name.chars {
    match char {
      '‘' | '’' => plain.push('\'')
      '“' | '”' => plain.push('"')
      else => if not is_invisible(char) { plain.push_char(char) }
    }
  }

  unicode.words(plain).join(" ")
}

pub fn is_blank(name: Str) -> Bool {
  name.chars.all(char => char.is_space() or is_invisible(char))
}

fn is_invisible(char: Char) -> Bool { char is '\u{200b}' | '\u{2060}' | '\u{feff}' | '\u{ad}' }

// What's typed in a dialog loses only its outer spaces.
pub fn stored_from_dialog(typed: Str) -> Str { unicode.trim(typed) }

// A sheet's cell also gets one space between its words. This can't use unicode.words, which would
// also part a word at U+FEFF, and so make it another name.
pub fn stored_from_sheet(cell: Str) -> Text {
  var spaced = ""
  for char in cell.chars {
    spaced.push_char(if char.is_space() { ' ' } else { char })
  }

  spaced.split(' ').list().filter(word => not is_blank(word)).map(unicode.trim).join(" ")
}
