// The color of mica between crossed polarizers. Each layer delays one half of the light a little
// more than the other, and the wavelengths that come out in step are blocked by the second filter.
import math { pi }
import ./sheet { Layers, max_layers }

// How far one layer delays the light, in nanometers. A real layer does far less, so each of ours
// stands for some thousands of them.
const delay_per_layer = 80.0

pub data Color { red: u8, green: u8, blue: u8 }

const chart: List<Color> = List.filled_by(max_layers + 1, layers => interference(layers))

// Every picture of a leaf gets its colors here, so they depend on nothing but thickness.
pub fn color_of(thickness: Layers) -> Color { chart[thickness] }

const names: List<Text> = [
  "nothing", "slate", "frost", "pearl", "cream", "honey", "rust", "indigo", "cobalt", "aqua",
  "mint", "lemon", "apricot", "magenta", "violet", "cerulean", "emerald", "lime", "sand", "pink",
  "orchid",
]

// Thicker sheets than these only alternate between paler and paler pinks and greens.
pub fn name_of(thickness: Layers) -> Str { names.get(thickness) else "washed out" }

pub fn Color.channels(self) -> Text { "{@red} {@green} {@blue}" }

pub fn Color.css(self, opacity: F64 = 1.0) -> Text { "rgb({@channels()} / {opacity.to_fixed(3)})" }

// An amount of each of the screen's three lights, before its gamma is applied.
data Light { red: F64 = 0.0, green: F64 = 0.0, blue: F64 = 0.0 }

fn interference(layers: Int) -> Color {
  delay = F64(layers) * delay_per_layer
  passed = add_up_spectrum(wavelength => (pi * delay / wavelength).sin().powi(2))
  white = add_up_spectrum(_ => 1.0)
  Color {
    red: to_screen(passed.red / white.red),
    green: to_screen(passed.green / white.green),
    blue: to_screen(passed.blue / white.blue),
  }
}

fn add_up_spectrum(strength_at: fn(F64) -> F64) -> Light {
  var total = Light {}
  for wavelength in 380..=730 by 5 {
    seen = as_seen(F64(wavelength))
    strength = strength_at(F64(wavelength))
    total.red += seen.red * strength
    total.green += seen.green * strength
    total.blue += seen.blue * strength
  }

  total
}

// How the eye sees one wavelength. This is Wyman, Sloan and Shirley's fit to the CIE's curves,
// followed by the matrix for sRGB.
fn as_seen(wavelength: F64) -> Light {
  x = 1.056 * bell(wavelength - 599.8, 37.9, 31.0)
    + 0.362 * bell(wavelength - 442.0, 16.0, 26.7)
    - 0.065 * bell(wavelength - 501.1, 20.4, 26.2)
  y = 0.821 * bell(wavelength - 568.8, 46.9, 40.5) + 0.286 * bell(wavelength - 530.9, 16.3, 31.1)
  z = 1.217 * bell(wavelength - 437.0, 11.8, 36.0) + 0.681 * bell(wavelength - 459.0, 26.0, 13.8)
  Light {
    red: 3.2406 * x - 1.5372 * y - 0.4986 * z,
    green: -0.9689 * x + 1.8758 * y + 0.0415 * z,
    blue: 0.0557 * x - 0.2040 * y + 1.0570 * z,
  }
}

fn bell(offset: F64, left_width: F64, right_width: F64) -> F64 {
  width = if offset < 0.0 { left_width } else { right_width }
  (-0.5 * (offset / width).powi(2)).exp()
}

// The gamma is a little gentler than a screen's own, which deepens the colors.
fn to_screen(amount: F64) -> u8 {
  u8((amount.clamp(0.0, 1.0).pow(1.0 / 1.7) * 255.0).round().to_int_clamped(0, 255))
}
