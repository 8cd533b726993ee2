// Writes distances for the potter to read.

// A distance to a tenth of a millimeter, or to two significant digits if it's below 1.
pub fn millimeters_text(distance: F64) -> Text {
  distance.round_to(places_to_show(distance)).without_exponent()
}

// Rounds down instead, so that what's just below a limit doesn't seem to meet it.
pub fn millimeters_text_rounded_down(distance: F64) -> Text {
  scale = F64(10).powi(places_to_show(distance))
  millimeters_text((distance * scale * (1.0 + 1e-7)).floor() / scale)
}

// Rounds up to a tenth, so that this much is enough. A float's last digits don't count.
pub fn millimeters_text_rounded_up(distance: F64) -> Text {
  millimeters_text((distance * 10.0 * (1.0 - 1e-14)).ceil() / 10.0)
}

fn places_to_show(distance: F64) -> Int {
  if 0.0 < distance < 1.0 { (1.0 - distance.log10().floor()).to_int_clamped(1, 15) } else { 1 }
}

test millimeters_text_rounded_down {
  0.199           => "0.19"
  0.299_999_999_9 => "0.3"
  1.96            => "1.9"
}

test millimeters_text_rounded_up {
  0.012       => "0.1"
  0.1 + 0.2   => "0.3"
  130.000_001 => "130.1"
  1e9         => "1000000000"
}

test millimeters_text {
  120.0   => "120"
  33.3333 => "33.3"
  0.15625 => "0.16"
  0.00123 => "0.0012"
  0.0     => "0"
}
