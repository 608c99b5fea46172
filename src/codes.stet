// Tells which element of the weather a coded word describes. A roll moves such words around, and
// never needs their values.

pub table Element | label: Str {
  wind            | "wind"
  visibility      | "visibility"
  weather         | "weather"
  cloud           | "cloud"
  shear           | "wind shear"
}

const wind_units: [Str] = ["KT", "MPS", "KMH"]
const cloud_amounts: [Str] = ["FEW", "SCT", "BKN", "OVC", "VV"]
const cloud_types: [Str] = ["", "CB", "TCU"]

const weather_codes: [Str] = [
  "MI", "BC", "PR", "DR", "BL", "SH", "TS", "FZ", "DZ", "RA", "SN", "SG", "IC", "PL", "GR",
  "GS", "UP", "BR", "FG", "FU", "VA", "DU", "SA", "HZ", "PY", "PO", "SQ", "FC", "SS", "DS",
]

// In a shape, # stands for any digit, and every other character for itself.
pub fn fits(word: Str, shape: Str) -> Bool {
  if word.size != shape.size { return false }
  for at, wanted in shape.bytes {
    matches = if wanted == '#' { word[at].is_digit() } else { word[at] == wanted }
    if not matches { return false }
  }

  true
}

fn fits_any(word: Str, shapes: [Str]) -> Bool { shapes.any(shape => fits(word, shape)) }

fn is_speed(text: Str) -> Bool { fits_any(text, ["##", "###", "P##"]) }

// Such as 24010KT, VRB02MPS or 30015G25KT.
fn is_wind(word: Str) -> Bool {
  unit = wind_units.first_where(unit => word.ends_with(unit)) else return false
  direction = word.first_bytes(3)
  (speed, gust) = word.trim_prefix(direction).trim_suffix(unit).cut('G')
  fits_any(direction, ["###", "VRB"]) and is_speed(speed) and is_speed(gust else speed)
}

// Metres, such as 0800, or statute miles, such as 3SM, 1/2SM or P6SM.
fn is_visibility(word: Str) -> Bool {
  fits_any(word, ["####", "#SM", "##SM", "P#SM", "#/#SM", "#/##SM", "M#/#SM", "# #/#SM"])
}

// Such as BR, -SHRA, +TSRAGR or VCSH.
fn is_weather(word: Str) -> Bool {
  var codes = word.strip_prefix("-") else word.strip_prefix("+") else word.trim_prefix("VC")
  loop {
    decreases codes.size

    code = weather_codes.first_where(code => codes.starts_with(code)) else return false
    codes = codes.trim_prefix(code)
    if codes.is_empty() { return true }
  }
}

// Such as SCT030, BKN015CB or VV001.
fn is_cloud_layer(word: Str) -> Bool {
  amount = cloud_amounts.first_where(amount => word.starts_with(amount)) else return false
  rest = word.trim_prefix(amount)
  height = rest.first_bytes(3)
  fits_any(height, ["###", "///"]) and cloud_types.has(rest.trim_prefix(height))
}

// Such as WS020/27045KT.
fn is_shear(word: Str) -> Bool {
  height = word.first_bytes(6)
  fits(height, "WS###/") and is_wind(word.trim_prefix(height))
}

// These words say that there's nothing to report of an element.
pub fn is_absence(word: Str) -> Bool { word is "NSW" | "NSC" | "SKC" }

pub fn element_of(word: Str) -> Element? {
  claim never panics
  claim terminates

  if is_wind(word) { return :wind }
  if is_visibility(word) { return :visibility }
  if word == "NSW" or is_weather(word) { return :weather }
  if word is "NSC" | "SKC" or is_cloud_layer(word) { return :cloud }
  if is_shear(word) { return :shear }
  none
}
