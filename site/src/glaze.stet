// The colors of a tile, which run from the deep sea to a morning sky.
import colors { Color }
import ./anatomy { mix }

// Evenly spaced colors, from the fish's to the bird's.
pub type Ramp { stops: List<Int> }

pub const ground = Ramp { stops: [0x143a66, 0x1d6590, 0x58b0b0, 0xc4e0cc, 0xfde7b5] }
pub const back = Ramp { stops: [0xffb13d, 0xff8f45, 0xee5f55, 0xa04a86, 0x3a4a8c] }
pub const belly = Ramp { stops: [0xfff0c2, 0xffe6bd, 0xffe2c9, 0xffe9da, 0xfffaf0] }
pub const wing = Ramp { stops: [0xf4713a, 0xffc65c, 0xffd9a0, 0xd989a6, 0x6b82c9] }

pub fn Ramp.at(self, share: F64) -> Color {
  position = share * F64(@stops.size - 1)
  below = position.floor().to_int_clamped(0, @stops.size - 2)
  channels = [16, 8, 0].map(shift => {
    (from, to) = ((@stops[below] >> shift) & 255, (@stops[below + 1] >> shift) & 255)
    u8(mix(F64(from), F64(to), position - F64(below)).round().to_int_clamped(0, 255))
  })

  colors.rgb(channels[0], channels[1], channels[2])
}

expect ground.at(0.0) == colors.rgb(0x14, 0x3a, 0x66)
expect ground.at(1.0) == colors.rgb(0xfd, 0xe7, 0xb5)
expect Ramp { stops: [0x000000, 0x204060] }.at(0.5) == colors.rgb(0x10, 0x20, 0x30)
