// Does to an ambiguous draft what its refusal says, as a forecaster would, and rolls it again.
import ./draft { Problem }
import ./roll { roll_text }
import ./samples { DrawnChange, DrawnTemperature, Sample, Step }

fn on_one_line(temperatures: [DrawnTemperature]) -> List<DrawnTemperature> {
  temperatures.map(temperature => DrawnTemperature { ..temperature, gap: :space })
}

// The heading and the opening conditions are on the first line, and each change on one of its own,
// with the temperatures that follow it.
fn lines_of(sample: Sample) -> List<Text> {
  changes = sample.changes.map(change => DrawnChange {
    ..change,
    gaps: [:new_line],
    temperatures: on_one_line(change.temperatures),
  })

  opening_temperatures = on_one_line(sample.opening_temperatures)
  plain = Sample {
    ..sample,
    heading: :bare,
    opening_gaps: [],
    opening_temperatures,
    changes,
    ending: :bare,
  }

  plain.written().text.lines().map(line => "{line}")
}

fn word_after(message: Str, phrase: Str) -> Str {
  rest = message.cut_text(phrase).1 else panic("no advice in: {message}")
  rest.cut(' ').0.trim_suffix(";")
}

fn with_end(line: Str, end: Str) -> Text {
  slash = line.find('/') else panic("a message names a line that has no period")
  "{line[..slash]}/{end}{line[slash + 5..]}"
}

// Each message offers two ways to settle the draft.
fn follow_advice(edit lines: List<Text>, problem: Problem, takes_first_way: Bool) {
  message = problem.message
  at = problem.line_number - 1
  if message.contains("depends on the month") {
    end = word_after(message, if takes_first_way { "end this change at " } else { "or else at " })
    lines[at] = with_end(lines[at], end)
    return
  }

  fm_line = word_after(message, "the FM on line ").to_int() else panic("a line isn't a number")
  expect message.ends_with("remove it if the FM ends it, or else move it below the FM")
  period = lines.remove(at)
  if not takes_first_way { lines.insert(fm_line - 1, period) }
}

test "doing as each refusal says gets the draft rolled" (sample: Sample, step: Step) {
  takes_first_way = each(true, false)
  var lines = lines_of(sample)

  // At worst, each change is refused once for each of the others.
  var tries_left = lines.size * lines.size
  loop {
    _ = roll_text(lines.join("\n"), :at(sample.calendar.stamp(step))) catch Problem(problem) {
      expect tries_left > 0
      tries_left -= 1
      follow_advice(edit lines, problem, takes_first_way)
      continue
    }

    return
  }
}
