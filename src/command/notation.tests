import ledger/wording { becquerels_text, chain_text }

test "activities" {
  expect parse_activity(each("37MBq", "37 MBq", "1mCi", "3.7e7Bq", "1000uCi", "0.037GBq")) == 37e6
  expect becquerels_text(parse_activity("1.1uCi")) == "40700Bq"
  expect becquerels_text(parse_activity("1.23456789012345Bq")) == "1.23456789012345Bq"
}

// The figures come from the SI prefixes, and from the curie's definition as 3.7e10 Bq.
table Prefix | symbol: Str | factor: F64 {
  nano       | "n"         | 1e-9
  micro      | "u"         | 1e-6
  milli      | "m"         | 1e-3
  plain      | ""          | 1.0
  kilo       | "k"         | 1e3
  mega       | "M"         | 1e6
  giga       | "G"         | 1e9
  tera       | "T"         | 1e12
  peta       | "P"         | 1e15
}

fn is_close(actual: F64, expected: F64) -> Bool { (actual - expected).abs() <= 1e-15 * expected }

test "every unit of activity is its prefix times a becquerel or a curie" {
  symbols = Unit.all.map(unit => unit.symbol)
  expect symbols.join(" ") == "Bq kBq MBq GBq TBq PBq nCi uCi mCi Ci kCi"
  for symbol in symbols {
    (letter, base) = (symbol[..symbol.size - 2], symbol[symbol.size - 2..])
    prefix = Prefix.all.first_where(prefix => prefix.symbol == letter) else panic("it's listed")
    one = if base == "Ci" { 3.7e10 } else { 1.0 }
    expect is_close(parse_activity("2.5{symbol}"), 2.5 * prefix.factor * one)
  }
}

// The journal saves a half-life's unit and not its length, so a change to one of these would also
// change the sources that were already received.
test "a year, in every unit of time" {
  years = ["31557600e6us", "31557600e3ms", "31557600s", "525960min", "8766h", "365.25d", "1y"]
  expect years.map(text => parse_half_life(text).unit).list() == TimeUnit.all
  for text in years { expect is_close(parse_half_life(text).in_days(), 365.25) }
}

test "what isn't an activity" {
  text =
    each("", "37", "MBq", "37mBq", "1MCi", "0Bq", "-1Bq", "1e41Bq", "1e999Bq", "nanBq", "1,5Bq")
  expect parse_activity(text) fails Invalid { .. }
}

test "every built-in chain reads back from its name and from its text" {
  for chain in catalog.all {
    expect parse_chain(chain.parent.name) == chain and parse_chain(chain_text(chain)) == chain
  }

  expect chain_text(parse_chain("Cs-137")) == "Cs-137=30.08y,Ba-137m=2.552min@94.7%"
}

test "what isn't a chain" {
  text = each(
    "",
    "co-60",
    "co-60=5y",
    "Co-60=5",
    "Co-60=5m",
    "Co-60=0y",
    "Co-60=5y@50%",
    "Co-60=5y,",
    "Sr-90=29y,Y-90",
    "Sr-90=29y,Y-90=64h@0%",
    "Sr-90=29y,Y-90=64h@101%",
    "Sr-90=29y,Y-90=64h@0.9",
    "Sr-90=29y,Y-90=64h@nan%",
    "Sr-90=29y,Sr-90=64h",
  )
  expect parse_chain(text) fails Invalid { .. }
}

fn chain_of(size: Size) -> Text { List.filled_by(size, i => "X-{i + 1}=1d").join(",") }

expect parse_chain(chain_of(20)).members().size == 20
expect parse_chain(chain_of(21)) fails Invalid { .. }

test "parts" {
  expect parse_part("A=1=25") == Part { id: "A=1", portion: :weight(25) }
  text = each("A", "A=", "=1", "A=0", "A=-1", "A=0.5", "A B=1", "A=9223372036854775808")
  expect parse_part(text) fails Invalid { .. }
}

test "parts with an activity, and the rest" {
  expect parse_part(each("A=37MBq", "A=37 MBq", "A=1mCi", "A=3.7e7Bq"))
    == Part { id: "A", portion: :activity(37e6) }
  expect parse_part("rest=1=rest") == Part { id: "rest=1", portion: :rest }
  text = each("rest", "=rest", "A=Rest", "A=MBq", "A=0Bq", "A=-1Bq", "A=1e41Bq", "A=1mBq", "A=1e3")
  expect parse_part(text) fails Invalid { .. }
}

test "a split has weights alone, or activities and one rest" {
  portions: List<Text> = List.filled_by(each(0..=4), _ => each("2", "2Bq", "rest"))
  (weights, rests) = (portions.count(word => word == "2"), portions.count(word => word == "rest"))
  words = portions.map(word => "A={word}")
  if words.size >= 2 and (weights == words.size or (weights == 0 and rests == 1)) {
    expect parse_parts(words).size == words.size
  } else {
    expect parse_parts(words) fails Invalid { .. }
  }
}

test "reasons" {
  good = each("x", " as typed ", "--on was wrong", "fel källa (se \"7\"): 5 µCi")
  expect parse_reason(good) == good
  bad = each(
    "",
    " ",
    "\u{a0}\u{3000}",
    "\u{200b}",
    "a\nb",
    "a\n",
    "a\r",
    "a\tb",
    "a\u{2028}b",
    "\u{1b}[2J",
    "a\u{202e}b",
  )
  expect parse_reason(bad) fails Invalid { .. }
}

test "line numbers" {
  expect parse_line_number(each("7", "007", "+7")) == 7
  expect parse_line_number("9".repeat(each(19, 400))) == Int.max_value()
  text = each("", "0", "-1", "1.5", "1e3", " 1", "one", "0".repeat(30), "-" + "9".repeat(30))
  expect parse_line_number(text) fails Invalid { .. }
}

test "a mistyped chain is refused, or else reads back as it's shown" (position: u8, typo: Char) {
  var chars = "Mo-99=65.94h,Tc-99m=6.007h@87.6%".char_list()
  chars[Int(position) % chars.size] = typo
  chain = parse_chain(chars.map(char => "{char}").join("")) catch _ { return }
  expect parse_chain(chain_text(chain)) == chain
}
