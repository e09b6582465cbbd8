// When two names count as the same, and the page's own names, which are never a friend's.
import unicode
import ./regulars { regulars }

// What every screen calls the player, and the group.
pub const player_title = "You"
pub const group_title = "Everyone"

// What a reader can make out of a name. Two names are the same if this is.
pub fn as_seen(name: Str) -> Text {
  var seen = "", is_after_gap = false
  for char in name.chars {
    if is_gap(char) {
      is_after_gap = not seen.is_empty()
    } else if not is_hidden(char) {
      if is_after_gap { seen.push(' ') }
      seen.push_char(char)
      is_after_gap = false
    }
  }

  // This comes last, since a hidden character may have stood between a letter and its accent.
  unicode.nfd(seen)
}

// Whether the page already calls the player, the group or a regular this, which is a name as seen.
pub fn is_reserved(seen: Str) -> Bool {
  seen.equals_no_case_ascii(player_title)
    or seen == group_title
    or regulars.any(it => it.name == seen)
}

pub fn shows_nothing(name: Str) -> Bool { name.chars.all(char => is_gap(char) or is_hidden(char)) }

// U+2800 is a braille cell with no dots.
fn is_gap(char: Char) -> Bool { char.is_space() or char == '\u{2800}' }

// Browsers draw nothing for U+FFF9 to U+FFFC either, though Unicode doesn't list them as invisible.
fn is_hidden(char: Char) -> Bool {
  unicode.is_default_ignorable(char)
    or char is '\u{0}'..='\u{1f}' | '\u{7f}'..='\u{9f}' | '\u{fff9}'..='\u{fffc}'
}
