// Characters that take one number of cells in the emulator, and another in tmux.
import unicode

// Where `unicode.char_width` differs from the wcwidth of glibc 2.36. Most of these are newer than
// its Unicode 14, so tmux drops them.
table has_other_width(code: Int) -> Bool {
  0x600..=0x605 or 0x6dd or 0x70f or 0x88f or 0x890..=0x891 or 0x8e2 or 0xc5c or 0xcdc => true
  0xcf3 or 0x1b4e..=0x1b4f or 0x1b7f or 0x1c89..=0x1c8a or 0x2028..=0x2029 or 0x20c1 => true
  0x2427..=0x2429 or 0x2630..=0x2637 or 0x268a..=0x268f or 0x2b96 or 0x2ffc..=0x2fff => true
  0x31e4..=0x31ef or 0x3248..=0x324f or 0xa7cb..=0xa7cf or 0xa7d2 or 0xa7d4 => true
  0xa7da..=0xa7f1 or 0xfbc3..=0xfbd2 or 0xfd90..=0xfd91 or 0xfdc8..=0xfdce => true
  0x105c0..=0x105f3 or 0x10940..=0x10959 or 0x10d40..=0x10d8f or 0x10ec2..=0x10ed8 => true
  0x110bd or 0x110cd or 0x1123f..=0x11240 or 0x11380..=0x113d8 or 0x116d0..=0x116e3 => true
  0x1171e or 0x11b00..=0x11bf9 or 0x11db0..=0x11de9 or 0x11f02..=0x11f59 or 0x1342f => true
  0x13441..=0x143fa or 0x16100..=0x16139 or 0x16d40..=0x16d79 or 0x16ea0..=0x16ed3 => true
  0x16ff2..=0x16ff6 or 0x187f8..=0x187ff or 0x18cff or 0x18d09..=0x18df2 or 0x1b132 => true
  0x1b155 or 0x1cc00..=0x1cef0 or 0x1d2c0..=0x1d2d3 or 0x1d300..=0x1d376 => true
  0x1df25..=0x1df2a or 0x1e030..=0x1e06d or 0x1e4d0..=0x1e6ff or 0x1f6d8..=0x1f6dc => true
  0x1f774..=0x1f77f or 0x1f7d9 or 0x1f8b2..=0x1f8d8 or 0x1fa54..=0x1fa57 => true
  0x1fa75..=0x1fa77 or 0x1fa87..=0x1fa8f or 0x1faad..=0x1faaf or 0x1fabb..=0x1fabf => true
  0x1fac6..=0x1facf or 0x1fada..=0x1fadf or 0x1fae8..=0x1faef or 0x1faf7..=0x1faf8 => true
  0x1fbcb..=0x1fbef or 0x1fbfa or 0x2b739..=0x2b73f or 0x2cea2..=0x2cead => true
  0x2ebf0..=0x2ee5d or 0x31350..=0x33479 => true
  else                                   => false
}

// Some terminals fit the characters on both sides of this into the room of the first.
const joiner = 0x200d

pub fn is_disputed(c: Char) -> Bool {
  code = Int(c)
  code > 0x7f and (has_other_width(code) or code == joiner or unicode.category(c) is :unassigned)
}

test is_disputed {
  'é'         => false
  '漢'        => false
  '🚀'        => false
  '\u{e0b0}'  => false
  '\u{262f}'  => false
  '\u{2630}'  => true
  '\u{2637}'  => true
  '\u{2638}'  => false
  '\u{200d}'  => true
  '\u{378}'   => true
  '\u{1fae9}' => true
}
