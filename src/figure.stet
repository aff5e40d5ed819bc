// Reads numbers as tables print them, and adds them up exactly.
import big { Integer, Nat }
import decimal
import unicode
import ./grid { trim }

pub table DecimalMark | mark: Ascii | other: Ascii {
  point               | '.'         | ','
  comma               | ','         | '.'
}

// The number is units / 10^places.
pub data Figure { units: Integer, places: Size }

// The exact number, in units of a place that's at least as fine as its own.
pub spec fn Figure.exact(self, places: Int) -> Int {
  @units.value() * Int(10).power(max(places - @places, 0))
}

// The most places that any of them has.
pub spec fn finest_of(parts: [Figure]) -> Int {
  claim every part in parts { part.places <= result }
  claim result == 0 or any part in parts { part.places == result }

  last = parts.last() else return 0
  max(finest_of(parts[..parts.size - 1]), last.places)
}

// The sum has as many places as its finest part.
pub fn sum(parts: [read Figure]) -> Figure {
  claim every part in parts { part.places <= result.places }
  claim result.places == finest_of(parts)
  claim result.units.value() == parts.sum(part => part.exact(result.places))

  places = parts.map(part => part.places).max() else 0
  var units = Integer.from_int(0)
  for part in parts { units = units.add(part.units_at(places)) }

  Figure { units, places }
}

// A sum that's right in its own place is right in any finer one.
pub proof fn sum_holds_when_finer(total: Figure, parts: [read Figure], places: Int) {
  require places >= total.places, every part in parts { part.places <= total.places }
  require total.units.value() == parts.sum(part => part.exact(total.places))
  claim total.exact(places) == parts.sum(part => part.exact(places))

  factor = Int(10).power(places - total.places)
  prove every part in parts { part.exact(places) == factor * part.exact(total.places) } by {
    power_of_sum(10, total.places - part.places, places - total.places)
  }

  sum_scaled(parts, factor, part => part.exact(total.places), part => part.exact(places))
}

// Returns the number in units of a place that's at least as fine as its own.
pub fn Figure.units_at(self, places: Size) -> Integer {
  require places >= @places
  claim result.value() == @exact(places)

  if places == @places { @units } else { @units.mul(power_of_ten(places - @places)) }
}

fn power_of_ten(exponent: Size) -> Integer {
  claim result.value() == Int(10).power(exponent)

  proof powers_agree(exponent)
  Nat.from_u64(10).pow(exponent).to_integer()
}

// The package big has its own definition of a power.
proof fn powers_agree(exponent: Int) {
  require exponent >= 0
  claim big.power(10, exponent) == Int(10).power(exponent)

  if exponent > 0 { powers_agree(exponent - 1) }
}

pub Figure is Shown {
  fn text(self) -> Text {
    var digits = @units.magnitude.decimal().pad_start(@places + 1, '0')
    if @places > 0 { digits.insert(digits.size - @places, ".") }
    if @units.negative { "-{digits}" } else { digits }
  }
}

// Reads text such as "1,234.5", "(12)", "-£3" or "1.2E+05", where "£" is one of the symbols.
// Returns none for anything else.
pub fn parse(text: Str, decimal_mark: DecimalMark, symbols: [Text]) -> Figure? {
  (is_negative, signless) = split_sign(strip(text, symbols))
  digits = try without_grouping(strip(signless, symbols), decimal_mark)
  written = try decimal.split(digits)

  // Without a limit, the few bytes of "1e9999999999" would fill the memory.
  scale = written.scale()
  if scale.abs() > big.max_decimal_digits { return none }
  magnitude = try Nat.parse_decimal(written.digits())
  units = Integer.from_sign_and_magnitude(is_negative, magnitude)
  if scale <= 0 { return Figure { units, places: -scale } }
  Figure { units: units.mul(power_of_ten(scale)), places: 0 }
}

// Removes the symbols and spaces at either end.
fn strip(text: Str, symbols: [Text]) -> Str {
  var rest = trim(text)
  loop {
    decreases rest.size

    size = rest.size
    rest = trim(without_last_symbol(without_first_symbol(rest, symbols), symbols))
    if rest.size >= size { return rest }
  }
}

// Takes the longest that fits, since "R" would leave the "$" of "R$".
fn without_first_symbol(text: Str, symbols: [Text]) -> Str {
  symbol =
    symbols.max_by(each => if text.starts_with(each) { each.size } else { 0 }) else return text
  rest = text.trim_prefix(symbol)

  // The dot in "Rs.10" or "S/.10" may belong to the symbol, so reading 0.10 would be a guess.
  if rest.starts_with(".") and may_take_a_dot(symbol) { text } else { rest }
}

fn may_take_a_dot(symbol: Str) -> Bool {
  symbol.char_list().last() is some(c) and (unicode.is_letter(c) or c == '/')
}

fn without_last_symbol(text: Str, symbols: [Text]) -> Str {
  symbol = symbols.max_by(each => if text.ends_with(each) { each.size } else { 0 }) else return text
  text.trim_suffix(symbol)
}

// Returns whether the number is negative, and the rest of it.
fn split_sign(text: Str) -> (Bool, Str) {
  if text.strip_prefix("(")?.strip_suffix(")") is some(inside) { return (true, inside) }
  for minus in ["-", "−", "–"] {
    if text.strip_prefix(minus) is some(rest) { return (true, rest) }
  }

  (false, text.trim_prefix("+"))
}

// Returns the number with a decimal point and no marks between thousands.
fn without_grouping(text: Str, decimal_mark: DecimalMark) -> Text? {
  if text.starts_with("-") or text.starts_with("+") { return none }
  (whole, fraction) = text.cut(decimal_mark.mark)
  var digits = try ungrouped(whole, decimal_mark)
  if fraction is some(rest) { digits.add(".{rest}") }
  digits
}

// The groups have to be of the usual sizes, with one kind of mark, or "1,5" would be read as 15 and
// "1 234,567" as a million. India has groups of two before the last.
fn ungrouped(whole: Str, decimal_mark: DecimalMark) -> Text? {
  other = Char(decimal_mark.other)
  mark = whole.chars.first_where(c => c == other or c.is_space() or c is '\'' | '’')
    else return Text(whole)
  groups = unicode.split_where(whole, c => c == mark)
  for at, group in groups {
    shortest = if at == 0 { 1 } else if at < groups.size - 1 { 2 } else { 3 }
    if not (shortest <= group.size <= 3 and group.bytes.all(b => b.is_digit())) { return none }
  }

  if whole.starts_with("0") { none } else { groups.join("") }
}
