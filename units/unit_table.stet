// A table of units: the rows that a caller writes, and their checked form.

import big { Integer }
import ../numbers/fraction { Fraction }
import ../numbers/ratio { Ratio }
import ../reading/prose

pub type System = metric | customary | other(Text)
pub type Quantity = length | area | volume | mass | speed | pressure | temperature | other(Text)

pub data Name { singular: Text, plural: Text }

// One unit of a table. Results use its first symbol and its first name.
pub data UnitRow {
  quantity: Quantity,
  system: System,
  // Its size in any base unit that the quantity's rows share, such as "0.3048" or "5/9".
  size: Text,
  // What it reads when the base unit reads zero, such as "32" for Fahrenheit.
  zero: Text = "0",
  // Symbols are matched exactly, and names in any ASCII case, with spaces or hyphens between words.
  symbols: List<Text> = [],
  names: List<Name>,
  // The units that it should become, by symbol or singular name. If none of them is in the target
  // system, any unit will do.
  prefers: List<Text> = [],
  // The smaller unit that follows it in a compound, as inches follow feet.
  subunit: Text? = none,
  ambiguity: Ambiguity = Ambiguity {},
}

// The spellings of a unit that may be ordinary prose, and the context that settles it. The words of
// context are in lower case.
pub data Ambiguity {
  // Spellings that need context when they stand apart from the number, as in "5 in".
  words: List<Text> = [],
  // Spellings that need context when they touch it, as in "5m".
  suffixes: List<Text> = [],
  // It's a unit if one of these is among the four words before it.
  cues_before: List<Text> = [],
  // It's a unit if one of these is the next word.
  cues_after: List<Text> = [],
  // It's a unit if it describes one of these, as in "a 9 in pan".
  things: List<Text> = [],
  // It's prose if one of these is within four words, whatever else is there.
  against: List<Text> = [],
}

pub type Fault =
  | no_name
  | bad_size
  | bad_zero
  | bad_spelling(Text)
  | repeated_spelling(Text)
  | bad_reference(Text)

// Rows are counted from 0.
pub data TableError { row: Int, fault: Fault }

TableError is Shown {
  fn text(self) -> Text {
    problem = match @fault {
      :no_name => "a unit needs a name"
      :bad_size => "the size isn't a positive number"
      :bad_zero => "the zero isn't a number, or the unit isn't a temperature"
      :bad_spelling(spelling) => "\"{spelling}\" can't be read as a unit"
      :repeated_spelling(spelling) => "\"{spelling}\" already means another unit"
      :bad_reference(label) => "\"{label}\" doesn't name a suitable unit"
    }

    "unit row {@row}: {problem}"
  }
}

// A row whose numbers have been read. Its id is its position in the table.
pub data Unit { id: Size, row: UnitRow, size: Ratio, zero: Ratio } where size.sign() > 0

pub type Form = symbol | singular | plural

data Spelling { text: Text, form: Form, unit_id: Size }

pub type UnitTable {
  pub readonly units: List<Unit>,
  // The spellings for each first byte in lower case, with the longest first.
  spellings: Map<u8, List<Spelling>>,
}

pub fn UnitTable.new(rows: [UnitRow]) -> UnitTable fails TableError {
  var units = UnitTable { units: [], spellings: Map() }
  for id, row in rows {
    units.add(row) catch fault { fail TableError { row: id, fault } }
  }

  for unit in units.units {
    units.check_references(unit) catch fault { fail TableError { row: unit.id, fault } }
  }

  units
}

fn UnitTable.add(edit self, row: UnitRow) fails Fault {
  if row.names.is_empty() { fail :no_name }
  size = Ratio.parse(row.size) else fail :bad_size
  if size.sign() <= 0 { fail :bad_size }
  zero = Ratio.parse(row.zero) else fail :bad_zero
  if zero.sign() != 0 and row.quantity != :temperature { fail :bad_zero }

  unit_id = @units.size
  @units.push(Unit { id: unit_id, row, size, zero })
  for symbol in row.symbols {
    @add_spelling(Spelling { text: symbol, form: :symbol, unit_id })
  }

  for name in row.names {
    @add_spelling(Spelling { text: name.plural, form: :plural, unit_id })
    @add_spelling(Spelling { text: name.singular, form: :singular, unit_id })
  }
}

fn UnitTable.add_spelling(edit self, spelling: Spelling) fails Fault {
  if not is_readable(spelling.text) { fail :bad_spelling(spelling.text) }
  edit similar = @spellings.get_or_insert(spelling.text[0].lower_ascii(), [])
  if similar.any(other => clash(spelling, other)) { fail :repeated_spelling(spelling.text) }
  similar.insert(similar.partition_point(other => other.rank() >= spelling.rank()), spelling)
}

// "Sea mile" also matches "sea-mile", so a spelling that has the hyphen is tried before it.
fn Spelling.rank(self) -> (Int, Int) { (@text.size, @text.count("-")) }

const reserved = ascii_set("()[]\t\r\n")

// A second run has to be able to read each result, or it would convert the original again.
fn is_readable(spelling: Str) -> Bool {
  first = prose.first_char(spelling) else return false
  (prose.starts_with_letter(spelling)
      or first is '°' | '℃' | '℉' | '\'' | '"' | '′' | '\u{2033}' | '’' | '”' | '%' | '#')
    and spelling.find_in(reserved) is none
    and not spelling.split(' ').has("")
}

fn clash(a: Spelling, b: Spelling) -> Bool {
  if a.unit_id == b.unit_id { return false }
  if a.form == :symbol and b.form == :symbol { return a.text == b.text }
  a.text.equals_no_case_ascii(b.text)
}

fn UnitTable.check_references(self, unit: Unit) fails Fault {
  for label in unit.row.prefers {
    if @relative(unit, label) is none { fail :bad_reference(label) }
  }

  label = unit.row.subunit else return
  if not (@subunit(unit) is some(part) and unit.count_parts(part) is not none) {
    fail :bad_reference(label)
  }
}

pub spec fn Unit.is_made_of(self, count: Int, part: Unit) -> Bool {
  opaque

  @row.system == part.row.system
    and Fraction.of(count, 1).times(part.size.fraction()).equals(@size.fraction())
}

// Returns how many of a smaller unit make this one, or none if the two can't form a compound.
pub fn Unit.count_parts(self, part: Unit) -> Integer? {
  claim if result is some(count) { @is_made_of(count.value(), part) }

  exact = @size.over(part.size)
  nearest = exact.nearest()
  divides_evenly = @row.system == part.row.system
    and @row.quantity != :temperature
    and Ratio(1).is_below(exact)
    and exact.equals(Ratio.whole(nearest))
  if divides_evenly { nearest } else { none }
}

pub fn UnitTable.subunit(self, unit: Unit) -> read Unit? {
  from self
  claim if result is some(part) { part.row.quantity == unit.row.quantity }

  @relative(unit, try unit.row.subunit)
}

// Finds a unit of the same quantity by a symbol or a singular name.
fn UnitTable.relative(self, unit: Unit, label: Str) -> read Unit? {
  from self

  @units.first_where(other => other.row.quantity == unit.row.quantity and other.is_called(label))
}

// A unit as it was written, and the spelling in the table that it matched.
pub data Mention { unit: read Unit, form: Form, text: Str, spelling: Str }

// Says whether the writer put a hyphen where the table has a space.
pub fn Mention.is_hyphenated(self) -> Bool { @text.count("-") > @spelling.count("-") }

// Reads the longest spelling of a unit at the start of the text.
pub fn UnitTable.read_unit(self, text: Str) -> Mention? {
  first = try text.get(0)
  for spelling in try @spellings.get(first.lower_ascii()) {
    is_name = spelling.form != :symbol
    rest = prose.strip_phrase(text, spelling.text, ignore_case: is_name, allow_hyphens: is_name)
      else continue
    if continues_word(rest) or is_half_of_mark(spelling.text, rest) { continue }
    return Mention {
      unit: @units[spelling.unit_id],
      form: spelling.form,
      text: text[..text.size - rest.size],
      spelling: spelling.text,
    }
  }

  none
}

// Says whether a text ends with a spelling of more than `size` bytes, as "528°R" may with "°R".
pub fn UnitTable.ends_longer_spelling(self, text: Str, size: Size) -> Bool {
  @spellings.any(
    (_, similar) => similar.any(
      spelling => spelling.text.size > size and text.ends_with(spelling.text)
    )
  )
}

// The x in "3mx4m" isn't part of a word.
fn continues_word(rest: Str) -> Bool {
  prose.starts_with_letter(rest) and rest.bytes is not ['x' | 'X', '0'..='9', ..]
}

// The first mark in 24''W isn't feet, though the letter keeps both from being read as inches.
pub fn is_half_of_mark(mark: Str, rest: Str) -> Bool {
  mark is "'" | "’" | "′" and rest.starts_with(mark)
}

// Picks the unit in which to write an amount, whose magnitude is in base units. That's the largest
// candidate of which there's at least one, or else the smallest.
pub fn UnitTable.target(self, source: Unit, system: System, magnitude: Ratio) -> read Unit? {
  from self
  claim (result is none) == not @units.any(unit => can_become(source, unit, system))
  claim if result is some(unit) {
    unit.row.system == system and unit.row.quantity == source.row.quantity
  }

  var best: Size? = none
  for id, unit in @units {
    if not can_become(source, unit, system) { continue }
    if best is some(rival) and not suits_better(unit, @units[rival], source, magnitude) { continue }
    best = id
  }

  @units[try best]
}

fn can_become(source: Unit, unit: Unit, system: System) -> Bool {
  unit.row.quantity == source.row.quantity and unit.row.system == system
}

fn suits_better(unit: Unit, rival: Unit, source: Unit, magnitude: Ratio) -> Bool {
  if source.prefers(unit) != source.prefers(rival) { return source.prefers(unit) }
  if magnitude.is_below(rival.size) { return unit.size.is_below(rival.size) }
  rival.size.is_below(unit.size) and not magnitude.is_below(unit.size)
}

fn Unit.prefers(self, other: Unit) -> Bool { @row.prefers.any(label => other.is_called(label)) }

// Says whether it measures how much there is of something, which a speed or a pressure doesn't.
pub fn Unit.is_extent(self) -> Bool { @row.quantity is :length | :area | :volume | :mass }

pub fn Unit.is_called(self, label: Str) -> Bool {
  @row.symbols.has(label) or @row.names.any(name => name.singular == label)
}
