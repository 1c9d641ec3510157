// How the officer writes activities, chains, ids, parts, reasons and line numbers.
import unicode
import ledger/entries { Id, Part, Parts, Portion, Reason }
import ledger/history { LineNumber }
import ledger/shares { Weight }
import physics/catalog
import physics/chains {
  Chain, Daughter, Daughters, HalfLife, Name, Nuclide, Percent, Quantity, TimeUnit,
}

internal data Invalid { message: Text }

fn invalid(text: Str, reason: Str) -> Invalid { Invalid { message: "\"{text}\" {reason}" } }

internal table Unit | symbol: Str | becquerels: F64 {
  becquerel         | "Bq"        | 1.0
  kilobecquerel     | "kBq"       | 1e3
  megabecquerel     | "MBq"       | 1e6
  gigabecquerel     | "GBq"       | 1e9
  terabecquerel     | "TBq"       | 1e12
  petabecquerel     | "PBq"       | 1e15
  nanocurie         | "nCi"       | 37.0
  microcurie        | "uCi"       | 37e3
  millicurie        | "mCi"       | 37e6
  curie             | "Ci"        | 37e9
  kilocurie         | "kCi"       | 37e12
}

// Symbols are case-sensitive, since a megacurie mustn't be read as a millicurie.
internal fn parse_unit(text: Str) -> Unit {
  Unit.all.first_where(unit => unit.symbol == text)
    else fail invalid(text, "isn't one of {Unit.all.map(unit => unit.symbol).join(", ")}")
}

// Reads an activity such as 37MBq, and returns it in becquerels.
internal fn parse_activity(text: Str) -> Quantity {
  (count, symbol) = cut_unit(text) else fail invalid(text, "isn't an activity, such as 37MBq")
  Quantity.of(count * parse_unit(symbol).becquerels) else fail invalid(
    text,
    "isn't between {chains.smallest_quantity} and {chains.largest_quantity} Bq",
  )
}

fn parse_half_life(text: Str) -> HalfLife {
  (count, symbol) = cut_unit(text) else fail invalid(text, "isn't a half-life, such as 28.79y")
  unit = TimeUnit.all.first_where(unit => unit.symbol == symbol)
    else fail invalid(symbol, "isn't one of {TimeUnit.all.map(unit => unit.symbol).join(", ")}")
  HalfLife {
    count: Quantity.of(count) else fail invalid(text, "is out of range for a half-life"),
    unit,
  }
}

// Separates a number from the unit that follows it.
fn cut_unit(text: Str) -> (F64, Str)? {
  end = (try text.bytes.find_last_where(byte => byte.is_digit())) + 1
  if end == text.size { return none }
  (try text[..end].to_float(), text[end..].trim())
}

// Reads the name of a parent in the catalog, or a chain in full, as `chain_text` writes it.
internal fn parse_chain(text: Str) -> Chain {
  if not text.contains("=") {
    return catalog.find(text)
      else fail invalid(text, "isn't a built-in chain, so give its half-life, as in Zn-65=243.93d")
  }

  members = text.split(',').list()
  daughters = Daughters.of(members[1..].map(member => parse_daughter(member)))
    else fail invalid(text, "has more than {chains.max_members} members")
  chain = Chain { parent: parse_nuclide(members[0]), daughters }
  if Set.of(chain.members().map(member => member.name)).size < members.size {
    fail invalid(text, "has a nuclide twice")
  }

  chain
}

fn parse_daughter(text: Str) -> Daughter {
  (nuclide, branching) = text.cut('@')
  percent = parse_percent(branching else "100%")
    else fail invalid(text, "needs a percentage above 0 and up to 100 after its @, as in @94.7%")
  Daughter { nuclide: parse_nuclide(nuclide), branching: percent }
}

fn parse_percent(text: Str) -> Percent? { Percent.of(try (try text.strip_suffix("%")).to_float()) }

fn parse_nuclide(text: Str) -> Nuclide {
  (name, some(half_life)) =
    text.cut('=') else fail invalid(text, "needs a half-life, as in Y-90=64.05h")
  Nuclide {
    name: Name.of(name) else fail invalid(name, "isn't a nuclide's name, such as Co-60 or Tc-99m"),
    half_life: parse_half_life(half_life),
  }
}

internal fn parse_id(text: Str) -> Id {
  Id.of(text) else fail invalid(text, "can't be an id, which has to be one word")
}

// A source that's already on the ledger may have an invisible character in its id, but a new one
// can't, or it could look just like another.
internal fn parse_new_id(text: Str) -> Id {
  for char in text.chars {
    if unicode.is_default_ignorable(char) {
      code = Int(char).hex(4).upper_ascii()
      fail invalid(text, "can't be a new id, since it has the invisible character U+{code}")
    }
  }

  parse_id(text)
}

internal fn parse_parts(words: [Text]) -> Parts {
  parts = words.map(word => parse_part(word))
  if parts.size < 2 { fail Invalid { message: "a split needs at least two parts" } }
  Parts.of(parts) else fail Invalid {
    message: "a split takes weights alone, or else activities and exactly one rest",
  }
}

// Reads ID=WEIGHT, ID=ACTIVITY or ID=rest.
fn parse_part(text: Str) -> Part {
  (id, word) = text.cut_last('=')
  portion = parse_portion(word) else fail invalid(
    text,
    "isn't ID=WEIGHT, with a whole weight from 1 to {Int.max_value()}, or ID=ACTIVITY or ID=rest",
  )
  Part { id: parse_new_id(id), portion }
}

// It's meant as an activity if it has a unit, and then this fails with what's wrong with that.
fn parse_portion(text: Str?) -> Portion? {
  word = try text
  if word == "rest" { return :rest }
  if cut_unit(word) is not none { return :activity(parse_activity(word)) }
  :weight(try Weight.of(try word.to_int()))
}

internal fn parse_reason(text: Str) -> Reason {
  Reason.of(text) else fail invalid(text, "can't be a reason, which is one line of printable text")
}

internal fn parse_line_number(text: Str) -> LineNumber {
  digits = text.trim_prefix("+")
  if digits.bytes.all(byte => byte.is_digit()) and digits.bytes.any(byte => byte != '0') {
    // A number that's too large for an Int isn't a mistake. It's beyond any history.
    return digits.to_int() else Int.max_value()
  }

  fail invalid(text, "isn't a whole number from 1 up")
}
