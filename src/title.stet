// Breaks a chart's title into lines that fit, since SVG doesn't wrap text.

pub const font_size = 19
pub const line_height = 24

// In pixels, for DejaVu Sans Bold at `font_size`. Each is rounded up, far enough to cover kerning.
fn width(character: u8) -> Int {
  match character {
    ' ' | 'i' | 'j' | 'l' => 7
    ',' | '-' | '.' | ':' | 'I' | 'J' => 8
    'f' => 9
    '_' | 'r' | 't' => 10
    'c' | 's' | 'z' => 12
    'a' | 'e' | 'k' | 'v' | 'x' | 'y' | 'E' | 'F' | 'L' => 13
    'b' | 'd' | 'g' | 'h' | 'n'..='q' | 'u' | 'S' | 'T' | 'Y' | 'Z' | '0'..='9' => 14
    'B' | 'C' | 'K' | 'P' | 'R' | 'V' | 'X' => 15
    'A' | 'G' | 'H' | 'N' | 'U' => 16
    'D' | 'O' | 'Q' => 17
    'w' => 18
    'M' => 19
    'm' => 20
    else => 21  // W, which is the widest that a title can have.
  }
}

// Cuts an ASCII title into lines that are at most `room` pixels wide.
pub fn wrap(title: Str, room: Int) -> List<Str> {
  var lines = List<Str>(), rest = title
  while not rest.is_empty() {
    end = line_end(rest, room)
    lines.push(rest[..end])
    rest = rest[end..]
  }

  lines
}

// A line ends after its last space. A word that's too long for any line is cut where it fills one.
fn line_end(text: Str, room: Int) -> Int {
  var used = width(text[0])
  for at in 1..text.size {
    used += width(text[at])
    if used > room {
      return text[..at].find_last(' ').map(space => space + 1) else at
    }
  }

  text.size
}
