// The colors of the paint and the weft, written as CSS writes them. Paint is bright and weft is
// dark, so that any paint stands out from any weft.

// A thread that has no paint.
pub const linen_hex: u32 = 0xf3e6c8

pub table Dye | title: Str  | hex: u32 {
  madder      | "Madder"    | 0xee4428
  marigold    | "Marigold"  | 0xffa60f
  fern        | "Fern"      | 0x7cc437
  verdigris   | "Verdigris" | 0x12bfae
  woad        | "Woad"      | 0x3f9bff
  cochineal   | "Cochineal" | 0xf2468f
}

pub table Yarn | title: Str | hex: u32 {
  indigo       | "Indigo"   | 0x233a85
  claret       | "Claret"   | 0x741730
  spruce       | "Spruce"   | 0x0e5250
  logwood      | "Logwood"  | 0x47236e
  charcoal     | "Charcoal" | 0x2a2a34
}
