// What `save` accepts as a name, and which file that name stands for.
import system

// Only `parse` makes one, so it's a single word that could be typed again after --game.
pub type SaveName { pub readonly text: Text }

pub type SaveRequest = named(SaveName) | barred_name

// Only these separate words here, so a carriage return or a form feed is part of the name.
const blanks = ascii_set(" \t")

// Reads what follows the word `save`, and keeps its capitals. Returns none unless it's one word.
pub fn parse(argument: Str) -> SaveRequest? {
  text = argument.trim_chars(blanks)
  if text.is_empty() or text.find_in(blanks) is not none { return none }
  if text.chars.any(char => is_barred(char)) { :barred_name } else { :named(SaveName { text }) }
}

// A control character, or U+FFFD, which is what bytes that aren't UTF-8 are read as.
fn is_barred(char: Char) -> Bool { char is '\0'..='\u{1f}' | '\u{7f}'..='\u{9f}' | '\u{fffd}' }

// The file of exactly this name in the current folder. A name fills only one part of a path, so if
// it has a slash, or is . or .., the file can't be created.
pub fn SaveName.path(self) -> Path {
  // A few characters stand for raw bytes in a path, unless they're escaped.
  "./{system.decode_file_name(@text)}"
}
