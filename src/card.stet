// A picture with its captions, as an SVG.
import codec
import markup
import ./distances { millimeters_text }
import ./picture { Picture, backdrop }
import ./png

pub data Card {
  title: Text,
  notes: List<Text>,
  warnings: List<Text> = [],
  picture: Picture,
  millimeters_wide: F64? = none,  // A picture that's to scale gets a ruler.
}

const margin = 24
const line_height = 22

// Generous widths for one character, since the viewer chooses the font.
const title_char_width = 11
const note_char_width = 8

pub fn Card.svg(self) -> Text {
  text_width = max(
    @title.char_count() * title_char_width,
    ((@notes + @warnings).map(note => note.char_count()).max() else 0) * note_char_width,
  )
  width = max(@picture.width, text_width) + 2 * margin

  var captions = List<Html>(), baseline = margin + 8
  captions.push(
    "<text x='{margin}' y='{baseline}' font-size='17' font-weight='bold'>{@title}</text>"
  )
  for note in @notes {
    baseline += line_height
    captions.push("<text x='{margin}' y='{baseline}'>{note}</text>")
  }

  for warning in @warnings {
    baseline += line_height
    captions.push("<text x='{margin}' y='{baseline}' fill='#b3261e'>{warning}</text>")
  }

  header_height = baseline + 18
  left = (width - @picture.width) / 2
  top = header_height + margin
  var height = top + @picture.height + margin, scale: Html = ""
  if @millimeters_wide is some(millimeters) {
    scale = ruler(left, height, millimeters, @picture.width)
    height += line_height + 8
  }

  pixels = Url.picture("data:image/png;base64,{codec.base64(png.encode(@picture))}")
    else panic("a PNG is a picture")
  svg: Html = """
    <svg xmlns="http://www.w3.org/2000/svg" width="{width}" height="{height}" viewBox="0 0 {width} {height}" font-family="sans-serif" font-size="14" fill="#23201d">
    <rect width="{width}" height="{height}" fill="{backdrop.text()}"/>
    <rect width="{width}" height="{header_height}" fill="#f6f2ea"/>
    {captions}
    <image x="{left}" y="{top}" width="{@picture.width}" height="{@picture.height}" href="{pixels}"/>
    {scale}
    </svg>

    """

  svg.xml()
}

fn ruler(x: Int, y: Int, millimeters_wide: F64, pixels_wide: Int) -> Html {
  length = round_length_within(millimeters_wide / 2.0)
  pixels = length / millimeters_wide * F64(pixels_wide)
  """
    <rect x="{x}" y="{y - 8}" width="{pixels.to_fixed(2)}" height="4"/>
    <text x="{x}" y="{y + 14}">{millimeters_text(length)} mm</text>
    """
}

// The longest length within the limit that's 1, 2 or 5 times a power of ten.
fn round_length_within(limit: F64) -> F64 {
  power = F64(10).pow(limit.log10().floor())
  if 5.0 * power <= limit {
    5.0 * power
  } else if 2.0 * power <= limit {
    2.0 * power
  } else {
    power
  }
}
