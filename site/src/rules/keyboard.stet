// The observer's keys are Latin letters, which some keyboards don't have.
import unicode

// The key that a press stands for, given what it typed and the browser's code for its place. A
// letter of another alphabet stands for the one that's in that place on a US keyboard.
pub fn key_meant(typed: Str, code: Str) -> Text {
  place = code.strip_prefix("Key") else return typed
  is_other_alphabet = not typed.is_empty() and typed.chars.list().all(c => is_non_latin_letter(c))
  if is_other_alphabet { place.lower_ascii() } else { typed }
}

// Thai and Hindi vowels have keys of their own, but Unicode calls them marks.
fn is_non_latin_letter(c: Char) -> Bool {
  (unicode.is_letter(c) or unicode.mark_category(c) is not none)
    and unicode.script(c) is not :latin | :common | :inherited
}

expect key_meant("а", "KeyF") == "f" and key_meant("لا", "KeyB") == "b"
expect key_meant("u", "KeyF") == "u" and key_meant("é", "KeyE") == "é"
expect key_meant("ж", "Semicolon") == "ж" and key_meant("", "KeyF") == ""
