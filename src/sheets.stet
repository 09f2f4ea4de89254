// Reads the rows of a CSV file, and refuses one that shows signs of damage.

import csv
import io
import time
import ./invalid_file { InvalidFile }
import ./money_cells { CostCell, MoneyCell, decimal_places }
import ./names
import ./warranty/groups { Name }
import ./warranty/sampling { Finding, Revision, Status }

// A column's type decides how it's checked, so a row can only have types that are listed here.
pub trait Cell reads {
  // Whether a file whose last column has this type may have lost the end of its last cell.
  may_be_cut(text: Str) -> Bool

  check(self, file: Str, column: Str) fails InvalidFile {}
}

pub Name is Cell {
  // Even a closing quote may be the first half of a doubled one.
  fn may_be_cut(text: Str) -> Bool { not text.ends_with("\n") }

  fn check(self, file: Str, column: Str) { names.check(file, column, self) }
}

pub Revision is Cell {
  fn may_be_cut(text: Str) -> Bool { not text.ends_with("\n") }
}

pub CostCell is Cell {
  fn may_be_cut(text: Str) -> Bool {
    text.cut_last(',').1 is some(cell)
      and MoneyCell.read(cell.trim_start()) is not none
      and decimal_places(cell) < 2
  }
}

// What a cut leaves of one of these can't be decoded.
pub time.YearMonth is Cell {
  fn may_be_cut(_text: Str) -> Bool { false }
}

pub Status is Cell {
  fn may_be_cut(_text: Str) -> Bool { false }
}

pub Finding is Cell {
  fn may_be_cut(_text: Str) -> Bool { false }
}

// Each of a Row's fields is read from the column that has its name. A file with several faults is
// refused for the first in the order below.
pub fn read<Row: csv.Csv + Owned + record of Cell>(folder: Path, file: Str) -> List<Row> {
  text = io.read_text("{folder}/{file}")
  rows = csv.decode<Row>(text, ',', csv.RecordOptions { trim_cells: true }) catch e {
    fail InvalidFile { file, problem: "{e}" }
  }

  var reader = csv.named_reader(text, ',')
  check_blank_columns(file, edit reader)
  if not rows.is_empty() { check_end<Row>(file, reader.names, text) }
  for row in rows {
    for column in Row { row[column].check(file, column.name) }
  }

  rows
}

// Text under a blank heading may be the rest of a cell that was split at a comma, as in 1,250.50.
// That can't be so to the left of every named column, where row numbers go.
fn check_blank_columns(file: Str, edit reader: csv.Reader) {
  first_named = reader.names.find_where(name => not name.is_blank()) else return
  var spare = List<Int>()
  for at, name in reader.names {
    if at > first_named and name.is_blank() { spare.push(at) }
  }

  while not spare.is_empty() and reader.next() {
    if spare.any(at => not reader.row[at].is_blank()) {
      fail InvalidFile {
        file,
        problem: "a cell has text under a blank heading, on line {reader.line}",
      }
    }
  }
}

// Refuses a file that may stop inside a cell, unless that's in a column that Row ignores.
fn check_end<Row: record of Cell>(file: Str, headings: [Text], text: Str) {
  last = (headings.last() else panic("the columns were found")).trim()
  for column<Type> in Row {
    if column.name == last and Type.may_be_cut(text) {
      fail InvalidFile {
        file,
        problem: "the last {last} may have been cut short. If it's whole, end its line",
      }
    }
  }
}
