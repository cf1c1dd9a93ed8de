// Tells blank lines and comments from the other lines, in a plan and in the rules alike.
import unicode

pub fn has_content(line: Str) -> Bool {
  claim result == not is_blank_or_comment(line)

  (before_hash, _) = line.cut('#')
  not before_hash.char_list().all(is_unseen)
}

fn is_unseen(char: Char) -> Bool {
  char.is_space()
    or char is '\x00'..='\x1f' | '\x7f'..='\u{9f}'
    or unicode.is_default_ignorable(char)
}

// Nothing shows on the line before its first #, or before its end if it has none.
pub spec fn is_blank_or_comment(line: Str) -> Bool {
  every code in utf8_chars(line.cut('#').0) {
    is_blank_char(code) or is_control(code) or is_default_ignorable(code)
  }
}

spec fn is_control(code: Int) -> Bool { code is 0..=0x1f | 0x7f..=0x9f }

spec fn is_default_ignorable(code: Int) -> Bool {
  code is 0xad | 0x34f | 0x61c | 0x115f..=0x1160 | 0x17b4..=0x17b5 | 0x180b..=0x180f
    or code is 0x200b..=0x200f | 0x202a..=0x202e | 0x2060..=0x206f | 0x3164
    or code is 0xfe00..=0xfe0f | 0xfeff | 0xffa0 | 0xfff0..=0xfff8
    or code is 0x1bca0..=0x1bca3 | 0x1d173..=0x1d17a | 0xe0000..=0xe0fff
}
