// Cuts a text into the parts that SMS can carry.

// A part of a longer text has less room than a text on its own, since it also carries a header.
// Room is counted in 7-bit units for gsm, and in 16-bit units for unicode.
table Alphabet | room_alone: Int | room_in_part: Int {
  gsm          | 160             | 153
  unicode      | 70              | 67
}

// These are the two tables of GSM 03.38. An escaped character takes two units.
const gsm_plain: Set<Char> = Set.of(
  (
    "@£$¥èéùìòÇ\nØø\rÅåΔ_ΦΓΛΩΠΨΣΘΞÆæßÉ !\"#¤%&'()*+,-./0123456789:;<=>?"
      + "¡ABCDEFGHIJKLMNOPQRSTUVWXYZÄÖÑÜ§¿abcdefghijklmnopqrstuvwxyzäöñüà"
  ).char_list()
)

const gsm_escaped: Set<Char> = Set.of("\u{c}^\{}\\[~]|€".char_list())

fn alphabet_for(chars: [Char]) -> Alphabet {
  if chars.all(c => gsm_plain.has(c) or gsm_escaped.has(c)) { :gsm } else { :unicode }
}

fn Alphabet.width(self, c: Char) -> Int {
  claim 1 <= result <= 2

  is_double = match self {
    :gsm => gsm_escaped.has(c)
    :unicode => Int(c) > 0xFFFF
  }

  if is_double { 2 } else { 1 }
}

// Fills each piece as far as it will go. A character is never split between two.
fn cut_chars(chars: [Char], alphabet: Alphabet) -> List<List<Char>> {
  claim result.size > 0
  claim result.flat_map(piece => piece) == chars
  claim every piece in result {
    piece.sum(c => alphabet.width(c))
      <= if result.size == 1 { alphabet.room_alone } else { alphabet.room_in_part }
  }

  if chars.sum(c => alphabet.width(c)) <= alphabet.room_alone { return [copy chars] }

  var pieces = List<List<Char>>(), piece = List<Char>(), used = 0
  for at, next in chars {
    // The pieces so far spell the characters so far.
    invariant pieces.flat_map(done => done) + piece == chars[..at]
    invariant used == piece.sum(c => alphabet.width(c)) and used <= alphabet.room_in_part

    if used + alphabet.width(next) > alphabet.room_in_part {
      pieces.push(replace(edit piece, []))
      used = 0
    }

    piece.push(next)
    used += alphabet.width(next)
  }

  pieces.push(piece)
  pieces
}

pub fn cut(body: Str) -> List<Text> {
  claim result.size > 0

  // The parts spell the body.
  claim result.join("") == body

  chars = body.char_list()
  pieces = cut_chars(chars, alphabet_for(chars))
  var parts = List<Text>()
  for at, piece in pieces {
    invariant parts.size == at
    invariant parts.join("") == utf8_text(pieces[..at].flat_map(done => done))

    var text = ""
    for count, c in piece {
      invariant text == utf8_text(piece[..count])

      text.push_char(c)
    }

    parts.push(text)
  }

  proof spells_its_chars(body, chars)
  parts
}

spec fn utf8_text(chars: [Char]) -> [u8] { chars.flat_map(c => utf8_of(Int(c))) }

proof fn decodes_back(chars: [Char]) {
  claim is_utf8(utf8_text(chars)) and utf8_chars(utf8_text(chars)) == chars.map(c => Int(c))

  if chars.last() is some(last) {
    decodes_back(chars[..chars.size - 1])
    utf8_push(utf8_text(chars[..chars.size - 1]), Int(last))
  }
}

proof fn spells_its_chars(body: Str, chars: [Char]) {
  require chars.map(c => Int(c)) == utf8_chars(body)
  claim utf8_text(chars) == body

  decodes_back(chars)
  utf8_back(utf8_text(chars), body)
}
