// The colors of the yarns, as amounts of light.
import shading { Rgb, srgb }
import ../dyes { Dye, Yarn, linen_hex }

pub const linen = srgb(linen_hex)

// The selvedge threads are of a color that no dye or weft has.
pub const cord = srgb(0xf4f8ff)

// The bare threads of a sampler's rows are hatched with this until they're woven.
pub const hatching = srgb(0x9fb4cc)

// A warp thread's paint, in three bits.
pub type Code = u32 where it < 8
pub const bare: Code = 0

const warp_colors =
  List.filled_by(8, code => Dye.all.get(code - 1).map(dye => srgb(dye.hex)) else linen)

const weft_colors = Yarn.all.map(yarn => srgb(yarn.hex))

pub fn code_of(paint: Dye?) -> Code { u32(Int(paint else return bare) + 1) }

pub fn warp_color(code: Code) -> Rgb { warp_colors[code] }

pub fn weft_color(yarn: Yarn) -> Rgb { weft_colors[Int(yarn)] }
