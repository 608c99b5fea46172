import ./slips { form_of, slips_of }

expect stamp_of("TX14/1515Z") == Stamp { day: 15, hour: 15 }
expect stamp_of("TNM02/0107Z") == Stamp { day: 1, hour: 7 }
expect stamp_of(each("", "TX", "TXM", "TXé/1515Z", "TX14/15éZ", "tx14/1515z")) is none

test "a temperature's day is 01 to 31, and its hour is 00 to 23" {
  for day in 0..100 {
    for hour in 0..100 {
      stamp = stamp_of("TN05/{day.zero_pad(2)}{hour.zero_pad(2)}Z")
      expect stamp == if 1 <= day <= 31 and hour <= 23 { Stamp { day, hour } } else { none }
    }
  }
}

const forms: [Str] = ["TX00/0000Z", "TN00/0000Z", "TXM00/0000Z", "TNM00/0000Z"]

fn is_well_formed(word: Str) -> Bool {
  if not forms.has(form_of(word)) { return false }
  time = word[word.size - 5..word.size - 1].to_int() else panic("a time isn't a number")
  1 <= time / 100 <= 31 and time % 100 <= 23
}

test "a word that's a slip away from a temperature is one only if it's still well formed" {
  word = each("TX14/1515Z", "TN05/0100Z", "TXM01/3023Z", "TNM02/1507Z")
  for slip in slips_of(word) {
    expect (slip, stamp_of(slip) is not none) == (slip, is_well_formed(slip))
  }
}
