import ./slips { alphabet, form_of, slips_of }

test "each form of wind is recognized" {
  word =
    each("24010KT", "00000KT", "VRB02MPS", "30015G25KT", "270105G120KT", "180P99KT", "09020KMH")
  expect element_of(word) == :wind
}

test "each form of visibility is recognized" {
  word = each("9999", "0050", "3SM", "10SM", "P6SM", "1/2SM", "1/16SM", "M1/4SM", "1 1/2SM")
  expect element_of(word) == :visibility
}

test "each form of weather is recognized" {
  expect element_of(each("BR", "-SHRA", "+TSRAGR", "VCSH", "FZFG", "TS", "NSW")) == :weather
}

test "each form of cloud is recognized" {
  word = each("FEW005", "SCT030TCU", "BKN015CB", "OVC100", "VV001", "VV///", "NSC", "SKC")
  expect element_of(word) == :cloud
}

test "each form of wind shear is recognized" {
  expect element_of(each("WS020/27045KT", "WS005/VRB15G25MPS", "WS100/180P99KMH")) == :shear
}

test "a word that nearly fits a form describes no element" {
  word = each(
    "",
    "KT",
    "2401KT",
    "24010",
    "24010GKT",
    "24010kt",
    "999",
    "SM",
    "-",
    "VC",
    "RAIN",
    "-NSW",
    "BKN30",
    "BKN0300",
    "OVC010C",
    "TEMP0",
    "BECOMING",
    "3018/3020",
    "2é010KT",
    "BKN0é",
    "WS020/",
    "WS02é/27045KT",
    "WS020/WS020/27045KT",
  )
  expect element_of(word) is none
}

// Every form of word but weather's, spelled out, with 0 for any digit.
fn all_forms() -> Map<Text, Element> {
  var forms = Map<Text, Element>()
  for direction in ["000", "VRB"] {
    for speed in ["00", "000", "P00"] {
      for gust in ["", "G00", "G000", "GP00"] {
        for unit in ["KT", "MPS", "KMH"] {
          forms["{direction}{speed}{gust}{unit}"] = :wind
          forms["WS000/{direction}{speed}{gust}{unit}"] = :shear
        }
      }
    }
  }

  for form in ["0000", "0SM", "00SM", "P0SM", "0/0SM", "0/00SM", "M0/0SM", "0 0/0SM"] {
    forms[form] = :visibility
  }

  for amount in ["FEW", "SCT", "BKN", "OVC", "VV"] {
    for height in ["000", "///"] {
      for cloud_type in ["", "CB", "TCU"] { forms["{amount}{height}{cloud_type}"] = :cloud }
    }
  }

  for (word, element) in [("NSW", Element.weather), ("NSC", :cloud), ("SKC", :cloud)] {
    forms[word] = element
  }

  forms
}

const known_forms = all_forms()

const phenomena =
  "BC BL BR DR DS DU DZ FC FG FU FZ GR GS HZ IC MI PL PO PR PY RA SA SG SH SN SQ SS TS UP VA"

fn expected_element(word: Str) -> Element? {
  for prefix in ["", "-", "+", "VC"] {
    codes = word.strip_prefix(prefix) else continue
    is_listed =
      codes.bytes.chunks(2).all(code => phenomena.words().any(known => known.bytes == code))
    if not codes.is_empty() and is_listed { return :weather }
  }

  known_forms.get(form_of(word))
}

test "a word that's a slip away from a good one is taken for what it now is, or for nothing" {
  for word in known_forms.keys() + ["-SHRA", "+TSRAGR", "VCFG"] {
    for slip in slips_of(word) {
      expect (slip, element_of(slip)) == (slip, expected_element(slip))
    }
  }
}

test "only the listed pairs of letters are weather" {
  prefix = each("", "-", "+", "VC", "SH")
  for first in alphabet.chars {
    for second in alphabet.chars {
      word = "{prefix}{first}{second}"
      expect (word, element_of(word)) == (word, expected_element(word))
    }
  }
}
