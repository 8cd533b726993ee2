// A grid of pixels, and how to fill one.
import colors { Color }
import splitmix
import vectors { Vec2, Vec3, vec2, vec3 }

// Red, green and blue in linear light, so that fine layers average as they do to the eye.
pub type Light = Vec3<F64>

pub fn light_of(color: Color) -> Light {
  channels = vec3(F64(color.red()), F64(color.green()), F64(color.blue()))
  channels.map(channel => colors.srgb_to_linear(channel / 255.0))
}

// What shows where there's no clay.
pub const backdrop: Color = colors.rgb(0x86, 0x96, 0x96)

// The pixels on a picture's longer side.
pub type Resolution = Int where 1 <= it <= 4096

// The bytes are red, green and blue for each pixel, row by row from the top.
pub data Picture { width: Size, height: Size, rgb: List<u8> } where rgb.size == 3 * width * height

// A rectangle of a scene, with y running upward.
pub data Window { low: Vec2<F64>, high: Vec2<F64> }

// The smallest window that holds all the points.
pub fn Window.around(points: [Vec2<F64>]) -> Window {
  require not points.is_empty()

  var window = Window { low: points[0], high: points[0] }
  for point in points {
    window = Window { low: window.low.min(point), high: window.high.max(point) }
  }

  window
}

pub fn Window.size(self) -> Vec2<F64> { @high - @low }

// A pixel takes a few samples, and many more if those differ. It also takes them all beside a pixel
// that was mixed, since in well-kneaded clay a few can agree by chance and leave a speck.
const first_samples = 8
const all_samples = 32

pub fn paint(
  window: Window,
  resolution: Resolution,
  light_at: pure fn(Vec2<F64>) -> Light,
) -> Picture {
  size = window.size()
  pixels_for = size.scale(F64(resolution) / max(size.x, size.y))
  width = pixels_for.x.round().to_int_clamped(1, resolution)
  height = pixels_for.y.round().to_int_clamped(1, resolution)
  pixel_size = size.over(vec2(F64(width), F64(height)))

  var rgb = List.filled(3 * width * height, u8(0))
  rgb.parallel_chunks(3 * width, (start, edit bytes) => {
    row = start / (3 * width)
    var follows_mixed = false
    for column in 0..width {
      corner = vec2(F64(column), F64(height - 1 - row))
      least_samples = if follows_mixed { all_samples } else { first_samples }
      (light, is_mixed) = average(row * width + column, least_samples, offset => {
        light_at(window.low + (corner + offset).times(pixel_size))
      })

      follows_mixed = is_mixed
      for channel in 0..3 {
        bytes[3 * column + channel] = to_byte(light.component(channel))
      }
    }
  })

  Picture { width, height, rgb }
}

// Returns a pixel's light, and whether its samples differed. Each pixel's samples start somewhere
// else, which keeps regular layers from making a moiré.
fn average(pixel: Size, least_samples: Size, light_at: fn(Vec2<F64>) -> Light) -> (Light, Bool) {
  bits = splitmix.mix(u64(pixel) + 1)
  start = vec2(F64(bits >> 32), F64(bits & 0xffff_ffff)).scale(1.0 / 4_294_967_296.0)
  first = light_at(start)
  var sum = first, is_plain = true
  for index in 1..all_samples {
    if index == least_samples and is_plain { return (first, false) }
    travel = start + vec2(0.618_033_988_75, 0.414_213_562_37).scale(F64(index))
    light = light_at(travel.map(coordinate => coordinate - coordinate.floor()))
    is_plain = is_plain and light == first
    sum += light
  }

  (sum.scale(1.0 / F64(all_samples)), not is_plain)
}

fn to_byte(light: F64) -> u8 {
  u8((colors.linear_to_srgb(light) * 255.0).round().to_int_clamped(0, 255))
}

// Sets `other` to the right of this picture, with their middles level.
pub fn Picture.beside(self, other: Picture, gap: Size) -> Picture {
  width = @width + gap + other.width
  height = max(@height, other.height)
  channels = [backdrop.red(), backdrop.green(), backdrop.blue()]
  var both = Picture {
    width,
    height,
    rgb: List.filled_by(3 * width * height, at => channels[at % 3]),
  }

  both.paste(self, 0)
  both.paste(other, @width + gap)
  both
}

fn Picture.paste(edit self, part: Picture, left: Size) {
  top = (@height - part.height) / 2
  for row in 0..part.height {
    start = 3 * ((top + row) * @width + left)
    for at in 0..3 * part.width { @rgb[start + at] = part.rgb[3 * row * part.width + at] }
  }
}

pub fn Picture.ppm(self) -> List<u8> { concat(["P6\n{@width} {@height}\n255\n", @rgb]) }
