// Finds measurements in running text and rewrites them in another unit system, keeping the
// precision and style that the writer implied.
//
//     units = remeasure.standard_table()
//     remeasure.convert("about 10 miles", units, :metric)  // about 10 miles (16 kilometers)

pub module

import ./finding
import ./first_mentions
import ./passage
import ./reading/splitting
import ./sentence
import ./units/standard
import ./units/unit_table
import ./writing/placing

pub type UnitRow = unit_table.UnitRow
pub type Name = unit_table.Name
pub type Ambiguity = unit_table.Ambiguity
pub type System = unit_table.System
pub type Quantity = unit_table.Quantity
pub type TableError = unit_table.TableError
pub type Fault = unit_table.Fault
pub type Finding = finding.Finding
pub type Outcome = finding.Outcome
pub type Placement = placing.Placement
pub type FirstMentionFinding = first_mentions.FirstMentionFinding
pub type FirstMentionOutcome = first_mentions.FirstMentionOutcome

// A checked table of units. Make one, and use it for every text.
pub type Table { checked: unit_table.UnitTable }

pub fn Table.new(rows: [UnitRow]) -> Table fails TableError {
  Table { checked: unit_table.UnitTable(rows) }
}

// Returns the everyday metric and US customary units.
pub fn standard_table() -> Table {
  Table(standard_rows()) catch error { panic("the standard table is faulty: {error}") }
}

// Returns the standard table's rows, to change or add to before you pass them to `Table.new`.
pub fn standard_rows() -> List<UnitRow> { standard.rows() }

// Returns the text with its measurements converted to a system.
pub fn convert(
  text: Str,
  units: Table,
  system: System,
  placement: Placement = :parentheses,
) -> Text {
  passage.convert(text, units.checked, system, placement)
}

// Whichever placement each run uses, the second changes nothing.
pub proof fn second_run_changes_nothing(
  text: Str,
  units: Table,
  system: System,
  first: Placement,
  second: Placement,
) {
  claim if convert(text, units, system, first) returns once {
    if convert(once, units, system, second) returns twice { twice == once }
  }
}

// Lists a text's measurements in order, each with its conversion or the reason that it has none.
pub fn find(text: Str, units: Table, system: System) -> List<Finding> {
  var findings = List<Finding>(), at = 0
  while at < text.size {
    next = splitting.first_sentence(text[at..], units.checked)
    for found in sentence.find(next, units.checked, system) {
      findings.push(Finding { ..found, start: at + found.start, end: at + found.end })
    }

    at += next.size
  }

  findings
}

// Like `convert` with parentheses, but leaves a measurement as written if an earlier one is written
// the same and has the same conversion.
pub fn convert_first_mentions(text: Str, units: Table, system: System) -> Text {
  first_mentions.convert(text, units.checked, system)
}

pub proof fn second_run_keeps_repeats(text: Str, units: Table, system: System) {
  claim if convert_first_mentions(text, units, system) returns once {
    if convert_first_mentions(once, units, system) returns twice { twice == once }
  }
}

// Like `find`, but what `convert_first_mentions` leaves for that reason is a `:repeat`.
pub fn find_first_mentions(text: Str, units: Table, system: System) -> List<FirstMentionFinding> {
  first_mentions.find(text, units.checked, system)
}
