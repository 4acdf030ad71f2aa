// Reads the single words that requests are made of.
import ./rejection { Rejection }

const max_name_size = 64

pub type Name = Text where 1 <= it.size <= max_name_size and it.bytes.all(b => is_name_byte(b))

fn is_name_byte(byte: u8) -> Bool {
  byte.is_letter() or byte.is_digit() or byte is '_' | '-' | '.' | ':' | '/'
}

pub fn name(word: Str) -> Name {
  Name.of(word)
    else fail Rejection(:bad, "a name is 1 to {max_name_size} letters, digits or any of _-.:/")
}

expect name("Main-St/2") == "Main-St/2"
expect name(each("", "a@b", "é", "a".repeat(65))) fails Rejection { code: :bad, .. }
