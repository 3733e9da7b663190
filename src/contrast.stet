// How well one color shows on another, as WCAG 2 defines it.

import colors { Color }

pub const black = colors.rgb(0, 0, 0)
pub const white = colors.rgb(255, 255, 255)

// Returns the contrast ratio of words on an opaque color, if both colors are known.
pub fn of_words(color: Color?, behind: Color?) -> F64? {
  (a, b) = (brightness(try over(color, behind)), brightness(try behind))
  F64(max(a, b)) / F64(min(a, b))
}

// Whether two opaque colors have a contrast ratio below 1.5.
pub fn is_too_low(a: Color, b: Color) -> Bool { is_below(a, b, tenths: 15) }

// Returns black or white, whichever shows better on an opaque color, or behind it.
pub fn opposite(color: Color) -> Color {
  // No color is so middling that neither can be read.
  claim not is_below(result, color, tenths: 45)

  light = brightness(color)
  if light * light >= brightness(black) * brightness(white) { black } else { white }
}

// Returns what's seen where `top` is drawn on `bottom`. None stands for a color that isn't known.
pub fn over(top: Color?, bottom: Color?) -> Color? {
  upper = try top
  if upper.alpha() == 255 { return upper }

  lower = try bottom
  colors.rgb(
    blend(upper.red(), lower.red(), upper.alpha()),
    blend(upper.green(), lower.green(), upper.alpha()),
    blend(upper.blue(), lower.blue(), upper.alpha()),
  )
}

fn blend(upper: Int, lower: Int, alpha: Int) -> u8 {
  u8((upper * alpha + lower * (255 - alpha) + 127) / 255)
}

fn is_below(a: Color, b: Color, tenths: Int) -> Bool {
  10 * max(brightness(a), brightness(b)) < tenths * min(brightness(a), brightness(b))
}

// Light is counted in whole numbers, so that the claim above can be proved.
const full_light = 1_000_000_000

type Light = Int where 0 <= it <= full_light

const light_of_channel: List<Light> = List.filled_by(256, channel => {
  (colors.srgb_to_linear(F64(channel) / 255.0) * F64(full_light)).round().to_int(0, full_light)
    else panic("a channel's light is from 0 to 1")
})

// Returns the relative luminance plus 0.05, in parts of `full_light`. A contrast ratio is that of
// two of these.
fn brightness(color: Color) -> Int {
  red = 2126 * light_of_channel[color.red()]
  green = 7152 * light_of_channel[color.green()]
  blue = 722 * light_of_channel[color.blue()]
  (red + green + blue) / 10_000 + full_light / 20
}
