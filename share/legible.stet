// Names as they read, for saving them and for showing them.
import unicode

// With single spaces between its words, and nothing that's invisible.
pub fn as_it_reads(name: Str) -> Text {
  visible = unicode.split_where(name, is_invisible).join("")
  unicode.words(visible.replace(braille_blank, " ")).join(" ")
}

const braille_blank = "\u{2800}"

// Tabs and line breaks are control characters too, but they show as gaps. Browsers draw nothing for
// the marks from U+FFF9, which stand for annotations and embedded objects.
fn is_invisible(character: Char) -> Bool {
  is_control = Int(character) is 0..=0x1f | 0x7f..=0x9f | 0xfff9..=0xfffc
  (is_control and not character.is_space()) or unicode.is_default_ignorable(character)
}

// A saved name, for a page or a mail, where it mustn't reorder the words around it. One that an
// earlier release saved may have characters that do that, or have nothing to see or to press.
pub fn shown(name: Str) -> Text {
  text = as_it_reads(name)
  if text.is_empty() { return "\u{fffd}" }
  for character in text.chars {
    if runs_right_to_left(character) { return "{begin_isolate}{text}{end_isolate}" }
  }

  text
}

const begin_isolate = "\u{2068}"
const end_isolate = "\u{2069}"

// These are the ranges that Unicode sets aside for such scripts, as Hebrew and Arabic.
fn runs_right_to_left(character: Char) -> Bool {
  Int(character) is 0x590..=0x8ff | 0xfb1d..=0xfdff | 0xfe70..=0xfeff | 0x10800..=0x10fff
    | 0x1e800..=0x1efff
}

expect shown("Sé d’Água") == "Sé d’Água" and shown("\u{2800}") == "\u{fffd}"
