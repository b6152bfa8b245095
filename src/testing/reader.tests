// Reads a printed plan as the shop would, knowing nothing of the job. A line that it doesn't
// understand, or that's out of place, fails the test, and so does a diagram that disagrees with
// its table.
import ../geometry { Edge, Extent, Flip, Millimeters, Rect }
import ../press { Plate }
import ./dummy { Block, Printed, Printing, Steps, Trimming, pages_in }

// `summary` ends with the sheet and the method of each block, if the sizes are mixed.
pub data PrintedPlan { summary: List<Text>, steps: Steps, signatures: List<List<Printed>> }

// What stands in `line` for each _ of `form`, or none if the rest of it differs.
fn fields(line: Str, form: Str) -> List<Text>? {
  parts = form.split('_').list()
  var rest = try (try line.strip_prefix(parts[0])).strip_suffix(parts[parts.size - 1])
  var found = List<Text>()
  for separator in parts[1..parts.size - 1] {
    (field, after) = rest.cut_text(separator)
    found.push(field)
    rest = try after
  }

  found + [rest]
}

fn required_fields(line: Str, form: Str) -> List<Text> {
  fields(line, form) else panic("expected '{form}', but got '{line}'")
}

fn microns(word: Str) -> Int {
  (Millimeters.read(word) else panic("not a length: {word}")).units
}

fn whole(word: Str) -> Int { word.to_int() else panic("not a number: {word}") }

fn one_of(word: Str, choices: [Str]) -> Int { choices.find(word) else panic("unexpected: {word}") }

fn flip_from(words: Str) -> Flip {
  if one_of(words, ["sideways", "end over end"]) == 0 { :sideways } else { :end_over_end }
}

fn plate_from(words: Str) -> Plate {
  match words {
    "the front plate" => :front
    "the back plate" => :back
    "the plate" => :common
    else => panic("not a plate: {words}")
  }
}

fn read_printing(line: Str) -> Printing {
  said = required_fields(line, "Print _. Turn the sheet _, grip the _ edge, and print _.")
  first = plate_from(said[0])
  Printing {
    first,
    turn: flip_from(said[1]),
    keeps_gripped_edge: one_of(said[2], ["same", "opposite"]) == 0,
    second: if said[3] == "it again" { first } else { plate_from(said[3]) },
  }
}

const cut_step =
  "With the first side up and its gripped edge at the bottom, cut out _ x _ mm at x _, y _."

const second_cut_step = "Turn the rest _, and cut the second copy from the same place."
const fold_step = "Without turning the paper, fold its _ half behind."
const bind_step = "Rotate each signature, same side up, until its last fold is on the left, and put it _ the one before."
const trim_step = "Trim _ mm off the head and _ off the foot, and cut the face _ from the spine."
const slit_step = "Slit the folds at the _, which the trim leaves closed."

fn without_numbers(lines: [Str]) -> List<Text> {
  List.filled_by(lines.size, index => required_fields(lines[index], "{index + 1}. _")[0])
}

fn read_block(take signatures: List<Int>, lines: [Text]) -> Block {
  cut = required_fields(lines[1], cut_step).map(word => microns(word))
  second_copy = fields(lines[2], second_cut_step).map(said => flip_from(said[0]))
  Block {
    signatures,
    printing: read_printing(lines[0]),
    form: Rect { x: cut[2], y: cut[3], width: cut[0], height: cut[1] },
    second_copy,
    folds: lines[(if second_copy is none { 2 } else { 3 })..].map(line => {
      Edge.from_name(required_fields(line, fold_step)[0]) else panic("not a fold: {line}")
    }),
  }
}

// `lines` are the steps that follow the blocks.
fn read_binding(take blocks: List<Block>, lines: [Text]) -> Steps {
  place = required_fields(lines[0], bind_step)[0]
  trims = required_fields(lines[1], trim_step).map(word => microns(word))
  Steps {
    blocks,
    binding: if one_of(place, ["behind", "inside"]) == 0 { :gathered } else { :nested },
    trimming: Trimming { head: trims[0], foot: trims[1], face: trims[2] },
    slit: lines[2..].map(line => required_fields(line, slit_step)[0]),
  }
}

// A book of one size has a single list of steps, for all of the signatures in its `book_line`.
fn read_one_size_steps(book_line: Str, paragraph: Str) -> Steps {
  count = whole(required_fields(book_line, "Book    _, in _ signature_ pages")[1].replace(",", ""))
  lines = without_numbers(paragraph.lines())
  bind_at = lines.find_where(line => fields(line, bind_step) is not none) else panic("never bound")
  block = read_block(List.filled_by(count, index => index + 1), lines[..bind_at])
  read_binding([block], lines[bind_at..])
}

// The signatures that a block's title names. Numbers that follow each other have to be one range.
fn read_numbers(title: Str) -> List<Int> {
  said = required_fields(title, "Signature_ _: _ pages")
  var numbers = List<Int>()
  for range in said[1].split_text(", ") {
    ends = range.split('-').map(word => whole(word))
    expect ends.size == 1 or (ends.size == 2 and ends[0] < ends[1])
    if numbers.last() is some(before) { expect ends[0] > before + 1 }
    for number in ends[0]..=ends[ends.size - 1] { numbers.push(number) }
  }

  expect said[0] == if numbers.size == 1 { "" } else { "s" }
  numbers
}

// A book of mixed sizes has a paragraph for each, and then one for the binding.
fn read_mixed_steps(paragraphs: [Str]) -> Steps {
  blocks = paragraphs[..paragraphs.size - 1].map(paragraph => {
    lines = paragraph.lines()
    block = read_block(read_numbers(lines[0]), without_numbers(lines[3..]))
    expect lines[0].ends_with(": {pages_in(block.folds)} pages")
    block
  })

  lines = paragraphs[paragraphs.size - 1].lines()
  expect lines[0] == "Binding"
  read_binding(blocks, without_numbers(lines[1..]))
}

// Reads a line of a table, and clips the page as the plan says to.
fn read_row(line: Str, plate: Plate, size: Extent, columns: Int) -> Printed {
  cells = line.words().list()
  is_blank = cells[columns..] == ["blank"]
  expect is_blank or cells.size == columns
  page = whole(cells[0])
  degrees = 90 * one_of(cells[3], ["0", "90", "180", "270"])
  (width, height) = if degrees % 180 == 0 {
    (size.width, size.height)
  } else {
    (size.height, size.width)
  }

  box = Rect { x: microns(cells[1]), y: microns(cells[2]), width, height }
  creep = microns(cells[5])
  spine = (degrees + if page % 2 == 1 { 270 } else { 90 }) % 360
  clip = Rect {
    x: box.x + if spine == 270 { creep } else { 0 },
    y: box.y + if spine == 180 { creep } else { 0 },
    width: width - if spine % 180 == 90 { creep } else { 0 },
    height: height - if spine % 180 == 0 { creep } else { 0 },
  }

  area = match cells[6..columns].map(cell => microns(cell)) {
    [left, bottom, right, top] => Rect {
      x: left,
      y: bottom,
      width: right - left,
      height: top - bottom,
    }
    else => clip
  }

  Printed { page, plate, box, clip, area, degrees, depth: whole(cells[4]), is_blank }
}

fn read_table(paragraph: Str, plate: Plate, size: Extent, has_bleed: Bool) -> List<Printed> {
  lines = paragraph.lines()
  titles = lines[0].words().list()
  expect titles[..6] == ["page", "x", "y", "rotation", "depth", "creep"]
  expect titles[6..].join(" ") == if has_bleed { "left bottom right top" } else { "" }
  lines[1..].map(line => read_row(line, plate, size, titles.size))
}

// The table's line for each page of a diagram, from the top row down.
fn read_diagram(paragraph: Str, pages: [Printed]) -> List<List<Printed>> {
  var undrawn = Map.of(pages, each => (each.page, each))
  expect undrawn.size == pages.size
  rows = paragraph.lines().map(line => {
    line.words().list().chunks(2).map(cell => {
      drawn = undrawn.swap_remove(whole(cell[0])) else panic("page {cell[0]} shouldn't be there")
      expect drawn.degrees == 90 * one_of(cell[1], ["↑", "→", "↓", "←"])
      drawn
    })
  })

  expect undrawn.is_empty()
  rows
}

fn arrow_columns(line: Str) -> List<Int> {
  var columns = List<Int>()
  for column, char in line.char_list() {
    if char != ' ' and not char.is_digit() { columns.push(column) }
  }

  columns
}

fn is_left_of(a: Rect, b: Rect) -> Bool {
  a.x + a.width <= b.x and a.y < b.y + b.height and b.y < a.y + a.height
}

fn is_above(a: Rect, b: Rect) -> Bool {
  b.y + b.height <= a.y and a.x < b.x + b.width and b.x < a.x + a.width
}

// A diagram has each of its table's pages once and the same way up, in straight columns. Pages that
// it shows beside or above each other are so on the plate.
fn expect_diagram_of(paragraph: Str, pages: [Printed]) {
  lines = paragraph.lines()
  for line in lines { expect arrow_columns(line) == arrow_columns(lines[0]) }
  rows = read_diagram(paragraph, pages)
  for down, row in rows {
    for across, each in row {
      if across > 0 { expect is_left_of(row[across - 1].clip, each.clip) }
      if down > 0 { expect is_above(rows[down - 1][across].clip, each.clip) }
    }
  }
}

// A plan's paragraphs are a summary, the steps and a legend, and then a title, a diagram and a
// table for each plate.
pub fn read_plan(output: Str) -> PrintedPlan {
  paragraphs = output.split_text("\n\n").list()
  legend_at = paragraphs.find_where(each => each.starts_with("Each plate")) else panic("no legend")
  var summary = paragraphs[0].lines().map(line => copy line)
  for block in paragraphs[1..legend_at - 1] {
    summary += block.lines()[1..3].map(line => copy line)
  }

  steps = if legend_at == 2 {
    read_one_size_steps(summary[0], paragraphs[1])
  } else {
    read_mixed_steps(paragraphs[1..legend_at])
  }

  size = required_fields(summary[1], "Page    _ x _ mm").map(word => microns(word))
  has_bleed = summary[2].starts_with("Bleed")
  expect paragraphs[legend_at].contains("with its bleed.") == has_bleed
  var signatures = List<List<Printed>>()
  for section in paragraphs[legend_at + 1..].chunks(3) {
    title = required_fields(section[0], "Signature _, _ plate")
    plate = Plate.from_name(title[1]) else panic("not a plate: {title[1]}")
    if plate != :back { signatures.push([]) }
    expect whole(title[0]) == signatures.size
    pages = read_table(section[2], plate, Extent { width: size[0], height: size[1] }, has_bleed)
    expect_diagram_of(section[1], pages)
    signatures[signatures.size - 1].extend(pages)
  }

  PrintedPlan { summary, steps, signatures }
}

// The options that the warnings advise, if there are any.
pub fn advised_options(warnings: Str) -> Text {
  form = "impose: warning: _ would hold all of the bleed"
  warnings.lines().filter_map(line => fields(line, form)).map(said => said[0]).join(" ")
}

// The sheet that the warnings advise for signatures of this many pages. A line that names no size
// is about the only one.
pub fn advised_sheet(warnings: Str, pages: Int) -> Extent? {
  for line in warnings.lines() {
    said = fields(line, "impose: warning: with that change, _the layout _ a sheet of _ x _ mm")
      else continue
    if said[0] == "" or said[0] == "for {pages}-page signatures, " {
      return Extent { width: microns(said[2]), height: microns(said[3]) }
    }
  }

  none
}
