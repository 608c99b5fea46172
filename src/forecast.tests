const fair = Conditions {
  wind: "24010KT",
  visibility: "9999",
  weather: "NSW",
  cloud: "SCT030",
  shear: "",
}

const foggy = Conditions {
  wind: "00000KT",
  visibility: "0200",
  weather: "FG",
  cloud: "VV001",
  shear: "",
}

const gale = Elements { wind: "30035KT" }
const breeze = Elements { wind: "18012KT" }
const storm = Elements { visibility: "2000", weather: "TSRA" }

fn span(start: Time, end: Time) -> Period { Period { start, end } }

fn forecast_from(start: Time, opening: Conditions, changes: [Change]) -> Forecast {
  Forecast.new(span(start, 24), opening, changes, temperatures: [])
}

fn roll(changes: [Change], start: Time) -> Forecast {
  forecast_from(0, fair, changes).rolled(start)
}

test "a replacement is folded in from its own time on" {
  change = Change.replacement(6, foggy)
  expect roll([change], 5) == forecast_from(5, fair, [change])
  expect roll([change], 6) == forecast_from(6, foggy, [])
}

test "a gradual change is kept until it's complete" {
  change = Change.gradual(span(6, 9), gale)
  expect roll([change], 6) == forecast_from(6, fair, [change])
  expect roll([change], 8) == forecast_from(8, fair, [:gradual(span(8, 9), gale)])
  expect roll([change], 9) == forecast_from(9, Conditions { ..fair, wind: "30035KT" }, [])
}

test "a spell is clipped and then dropped, and never prevails" {
  change = Change.spell(span(6, 9), "TEMPO", storm)
  expect roll([change], 8) == forecast_from(8, fair, [:spell(span(8, 9), "TEMPO", storm)])
  expect roll([change], 9) == forecast_from(9, fair, [])
}

test "changes take effect by their times, and not as they're listed" {
  expect roll([:gradual(span(8, 10), gale), :replacement(6, foggy)], 12).opening
    == Conditions { ..foggy, wind: "30035KT" }
  expect roll([:gradual(span(2, 10), gale), :gradual(span(4, 6), breeze)], 12).opening.wind
    == "30035KT"
}

test "of changes that end together, a replacement wins, or else the one that's listed last" {
  expect roll([:replacement(6, foggy), :gradual(span(4, 6), gale)], 6).opening == foggy
  expect roll([:gradual(span(5, 6), gale), :gradual(span(4, 6), breeze)], 6).opening.wind
    == "18012KT"
}

test "the lowest of many tied changes wins, wherever the others are written" {
  count = each(2, 21, 200)
  var changes = List<Change>()
  for number in 1..=count {
    changes.push(:gradual(span(number % 5, 6), Elements { wind: "{number.zero_pad(3)}10KT" }))
    changes.push(:gradual(span(0, 1 + number % 5), gale))
  }

  expect roll(changes, 6).opening.wind == "{count.zero_pad(3)}10KT"
}
