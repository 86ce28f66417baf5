import shading { srgb }
import ../dyes { Dye }

test "the bolt has the color of each dye and each weft" {
  for dye in Dye.all {
    expect warp_pixels[palette.code_of(dye)] == (srgb(dye.hex) * 0.85).opaque().to_packed()
  }

  expect warp_pixels[palette.code_of(none)] == (palette.linen * 0.85).opaque().to_packed()
  for yarn in Yarn.all {
    expect weft_pixels[Int(yarn)] == srgb(yarn.hex).opaque().to_packed()
  }
}
