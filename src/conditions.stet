// The weather that a group of a forecast describes, and how a change alters it.
import ./codes { Element }
import ./reading { gives, is_understood, joined, named }

// The whole of the weather, with each element in the forecaster's own words. `weather` is NSW if
// there's none, and `cloud` or `shear` is empty if the forecaster didn't give it.
pub data Conditions { wind: Text, visibility: Text, weather: Text, cloud: Text, shear: Text }

// The elements that a change names. It leaves the others as they are.
pub data Elements {
  wind: Text? = none,
  visibility: Text? = none,
  weather: Text? = none,
  cloud: Text? = none,
  shear: Text? = none,
}

pub type Mistake = unknown(Text) | conflict(Element, Text) | missing(Element)

// CAVOK is short for these three. It's read as them, so that a change can alter just one.
const good_visibility = "9999"
const no_weather = "NSW"
const no_cloud = "NSC"

// A named element is replaced whole, so new cloud replaces every layer of the old.
pub fn Conditions.altered_by(self, elements: Elements) -> Conditions {
  Conditions {
    wind: elements.wind else @wind,
    visibility: elements.visibility else @visibility,
    weather: elements.weather else @weather,
    cloud: elements.cloud else @cloud,
    shear: elements.shear else @shear,
  }
}

pub fn Conditions.get(self, element: Element) -> Str {
  match element {
    :wind => @wind
    :visibility => @visibility
    :weather => @weather
    :cloud => @cloud
    :shear => @shear
  }
}

pub fn Elements.get(self, element: Element) -> Str? {
  match element {
    :wind => @wind
    :visibility => @visibility
    :weather => @weather
    :cloud => @cloud
    :shear => @shear
  }
}

pub fn Conditions.text(self) -> Text {
  var text = copy @wind
  if @visibility == good_visibility and @weather == no_weather and @cloud == no_cloud {
    text.add(" CAVOK")
  } else {
    text.add(" {@visibility}")
    if @weather != no_weather { text.add(" {@weather}") }
    if not @cloud.is_empty() { text.add(" {@cloud}") }
  }

  if not @shear.is_empty() { text.add(" {@shear}") }
  text
}

// Adds a word of a group, and fails if the group already says otherwise.
pub fn Elements.add(edit self, word: Str) {
  claim if succeeds {
    is_understood(word) and every element: Element {
      named(self, element) == joined(named(old self, element), gives(word, element))
    }
  }

  if word == "CAVOK" {
    @add_as(:visibility, good_visibility) catch _ { fail Mistake.conflict(:visibility, word) }
    @add_as(:weather, no_weather) catch _ { fail Mistake.conflict(:weather, word) }
    @add_as(:cloud, no_cloud) catch _ { fail Mistake.conflict(:cloud, word) }
  } else {
    @add_as(codes.element_of(word) else fail Mistake.unknown(word), word)
  }
}

fn Elements.add_as(edit self, element: Element, word: Str) {
  edit words = match element {
    :wind => @wind
    :visibility => @visibility
    :weather => @weather
    :cloud => @cloud
    :shear => @shear
  }

  if edit words is some(earlier) {
    can_repeat = element is :weather | :cloud
    if not can_repeat or codes.is_absence(earlier) or codes.is_absence(word) {
      fail Mistake.conflict(element, word)
    }

    earlier.add(" {word}")
  } else {
    words = word
  }
}

// The opening line and an FM describe all of the weather, so what they leave out isn't inherited.
pub fn Elements.complete(self) -> Conditions {
  Conditions {
    wind: @wind else fail Mistake.missing(:wind),
    visibility: @visibility else fail Mistake.missing(:visibility),
    weather: @weather else no_weather,
    cloud: @cloud else "",
    shear: @shear else "",
  }
}
