// The pictures that a ranch can ask for. Each has one source, and a color of its own.

pub table Picture | title: Str | hex: u32 | css: Literal {
  sun             | "Sun"      | 0xffc933 | "#ffc933"
  pine            | "Pine"     | 0x4fe870 | "#4fe870"
  fish            | "Fish"     | 0x2fd0ff | "#2fd0ff"
  moon            | "Moon"     | 0x9d84ff | "#9d84ff"
  flower          | "Flower"   | 0xff4f9e | "#ff4f9e"
}
