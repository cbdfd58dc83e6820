// Each time that a haystack is set down it gets a colored pennant, and the rumor of it spreads in
// that color.

pub table Dye | title: Str | color: u32 {
  saffron     | "Saffron"  | 0xffc233
  lapis       | "Lapis"    | 0x4d7dff
  poppy       | "Poppy"    | 0xff4a45
  mint        | "Mint"     | 0x2fe6a0
  orchid      | "Orchid"   | 0xf455e0
  lime        | "Lime"     | 0xa6e62e
  sky         | "Sky"      | 0x38d0ff
  amber       | "Amber"    | 0xff8526
  violet      | "Violet"   | 0xa068ff
  rose        | "Rose"     | 0xff9cb8
}

// Its red, green and blue, each from 0 to 255.
pub fn Dye.channels(self) -> (u8, u8, u8) {
  (u8.wrap(@color >> 16), u8.wrap(@color >> 8), u8.wrap(@color))
}
