// The encoding that Excel saves a CSV in, on a computer that's set up for Portuguese.

// The bytes from 0x80 to 0x9F. Any other is the character with its number, and so are the five here
// that the encoding leaves unused.
const punctuation = "€\u{81}‚ƒ„…†‡ˆ‰Š‹Œ\u{8d}Ž\u{8f}\u{90}‘’“”•–—˜™š›œ\u{9d}žŸ"

pub fn decode(bytes: [u8]) -> Text {
  var special = List<Char>(), text = ""
  for character in punctuation.chars { special.push(character) }
  for byte in bytes {
    text.push_char(if byte is 0x80..=0x9f { special[byte - 0x80] } else { Char(byte) })
  }

  text
}

expect decode([0x53, 0xe9, 0x20, 0x96, 0x20, 0x64, 0x92, 0xc1, 0x80, 0x9f, 0xff]) == "Sé – d’Á€Ÿÿ"
