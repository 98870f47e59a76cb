// Follows a line's braces and strings a byte at a time, to find where its JSON object ends.

pub type Nesting =
  // There's been nothing but spacing, or a byte-order mark.
  | blank
  | in_object(depth: Int)
  | in_string(depth: Int)
  | in_escape(depth: Int)
  | closed
  | not_an_object

pub fn Nesting.after(self, byte: u8) -> Nesting {
  match self {
    :in_string(depth) => match byte {
      '"' => :in_object(depth)
      '\\' => :in_escape(depth)
      else => self
    }
    :in_escape(depth) => :in_string(depth)
    :in_object(depth) => match byte {
      '"' => :in_string(depth)
      '{' => :in_object(depth + 1)
      '}' => if depth > 1 { :in_object(depth - 1) } else { :closed }
      else => self
    }
    :blank => match byte {
      '{' => :in_object(1)
      ' ' | '\t' | '\r' | 0xef | 0xbb | 0xbf => self
      else => :not_an_object
    }
    :closed | :not_an_object => :not_an_object
  }
}
