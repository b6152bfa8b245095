// The plan, in words and tables for the people in the shop.
import unicode
import ./binding { Book }
import ./fit { Setup }
import ./geometry { Edge, Flip, Millimeters, Rect }
import ./job { Job, Scheme, TrimmedEdge }
import ./lengths { mm, size }
import ./plan { Placement, Plan, ReducedBleed }
import ./press { Plate, Press }

// What a plate's table gives for each page.
type Columns = position | position_and_area

// How one plan is printed. A bleed adds a line to the summary, and columns to the tables.
pub type Report { plan: read Plan, bleed_lines: List<Text>, columns: Columns }

// `reduced` is the plan's reduced bleeds, which the warnings need too.
pub fn Report.new(plan: Plan, reduced: [ReducedBleed]) -> Report {
  if plan.job.bleed == 0 { return Report { plan, bleed_lines: [], columns: :position } }

  Report { plan, bleed_lines: [bleed_line(plan.job.bleed, reduced)], columns: :position_and_area }
}

// What comes before the signatures: the job, how to make it, and how to read the tables.
pub fn Report.introduction(self) -> Text {
  "{as_lines(@summary())}\n{instructions(@plan)}\n{as_lines(@columns.legend())}"
}

// Each plate of one signature, as a diagram and with a line for each page.
pub fn Report.signature(self, index: Int) -> Text {
  placements = @plan.placements(index)
  var text = ""
  for plate in Plate.all {
    on_plate = placements.filter(each => each.plate == plate)
    if on_plate.is_empty() { continue }
    text.add("\nSignature {index + 1}, {plate.name} plate\n\n")
    text.add("{diagram(on_plate)}\n{@page_table(index, on_plate)}")
  }

  text
}

fn as_lines(lines: [Text]) -> Text { lines.join("\n") + "\n" }

// A book of mixed sizes gives each one's sheet and method with its steps, and not here.
fn Report.summary(self) -> List<Text> {
  var lines: List<Text> = [book_line(@plan), page_line(@plan.job)]
  lines.extend(@bleed_lines)
  if @plan.setups is [only] { lines.append(press_lines(only.scheme.press)) }
  lines + [creep_line(@plan)]
}

fn book_line(plan: Plan) -> Text {
  blanks = plan.book.page_count() - plan.job.pages
  padding = if blanks == 0 { "" } else { " and {blanks.with_noun("blank", "blanks")}" }
  pages = plan.job.pages.with_noun("page", "pages")
  signatures = plan.book.signature_count().with_noun("signature", "signatures")
  of_size = if plan.setups is [only] { " of {only.scheme.page_count()} pages" } else { "" }
  "Book    {pages}{padding}, in {signatures}{of_size}"
}

fn page_line(job: Job) -> Text { "Page    {size(job.page.width, job.page.height)}" }

fn bleed_line(bleed: Int, reduced: [ReducedBleed]) -> Text {
  edges = reduced.map(each => "{each.edge.name} {mm(each.least)} mm")
  cuts = if edges.is_empty() { "" } else { ", cut short on some pages: {edges.join(", ")}" }
  "Bleed   {mm(bleed)} mm{cuts}"
}

fn press_lines(press: Press) -> List<Text> {
  copies = press.method.copies.with_noun("copy", "copies")
  [
    "Sheet   {size(press.sheet.width, press.sheet.height)}",
    "Method  {press.method.name.replace("_", "-")}, {copies} per sheet",
  ]
}

fn creep_line(plan: Plan) -> Text {
  "Creep   up to {mm(plan.book.max_depth() * plan.job.thickness)} mm"
}

// One list of steps for a book of one size, or else a block for each size and one for the binding.
fn instructions(plan: Plan) -> Text {
  if plan.setups is [only] { return numbered(signature_steps(only) + binding_steps(plan)) }
  var text = ""
  for setup in plan.setups {
    text.add("{block_title(plan.book, setup.scheme)}\n{as_lines(press_lines(setup.scheme.press))}")
    text.add("{numbered(signature_steps(setup))}\n")
  }

  text + "Binding\n{numbered(binding_steps(plan))}"
}

table in_words(flip: Flip) -> Str {
  :sideways     => "sideways"
  :end_over_end => "end over end"
}

fn printing(press: Press) -> Str {
  match press.method {
    :sheetwise => "Print the front plate. Turn the sheet sideways, grip the same edge, and print the back plate."
    :work_and_turn =>
      "Print the plate. Turn the sheet sideways, grip the same edge, and print it again."
    :work_and_tumble =>
      "Print the plate. Turn the sheet end over end, grip the opposite edge, and print it again."
  }
}

// From the press to the last fold.
fn signature_steps(setup: Setup) -> List<Text> {
  Setup { scheme, form } = setup
  var steps: List<Text> = [
    printing(scheme.press),
    "With the first side up and its gripped edge at the bottom, cut out {size(form.width, form.height)} at x {mm(form.x)}, y {mm(form.y)}.",
  ]
  if scheme.press.method.copies == 2 {
    steps.push(
      "Turn the rest {in_words(scheme.press.method.flip)}, and cut the second copy from the same place."
    )
  }

  for fold in scheme.folds {
    steps.push("Without turning the paper, fold its {fold.name} half behind.")
  }

  steps
}

fn binding_steps(plan: Plan) -> List<Text> {
  job = plan.job
  var steps = List<Text>()
  steps.push(match job.binding {
    :gathered => "Rotate each signature, same side up, until its last fold is on the left, and put it behind the one before."
    :nested => "Rotate each signature, same side up, until its last fold is on the left, and put it inside the one before."
  })

  steps.push(
    "Trim {mm(job.trims.head)} mm off the head and {mm(job.trims.foot)} off the foot, and cut the face {mm(job.page.width)} from the spine."
  )
  for edge in TrimmedEdge.all {
    if plan.setups.any(setup => job.is_left_closed(setup.scheme, edge)) {
      steps.push("Slit the folds at the {edge.name}, which the trim leaves closed.")
    }
  }

  steps
}

fn numbered(steps: [Text]) -> Text {
  var text = ""
  for index, step in steps { text.add("{index + 1}. {step}\n") }
  text
}

// As in "Signatures 1-2, 5: 16 pages".
fn block_title(book: Book, scheme: Scheme) -> Text {
  ranges = book.ranges_of(scheme.leaf_count())
  numbers = ranges.map(((first, last)) => if first == last { "{first}" } else { "{first}-{last}" })
  noun = if ranges[0].0 == ranges[ranges.size - 1].1 { "Signature" } else { "Signatures" }
  "{noun} {numbers.join(", ")}: {scheme.page_count()} pages"
}

table arrow(head: Edge) -> Str {
  :top    => "↑"
  :right  => "→"
  :bottom => "↓"
  :left   => "←"
}

// The pages as they lie on the plate, from the top down. Creep can stagger the pages of a row, but
// never moves one's printed part level with another row's.
fn rows_of(placements: [Placement]) -> List<List<Placement>> {
  var rows = List<List<Placement>>()
  for each in placements.sorted_by(each => -each.clip().y) {
    top = each.clip().y + each.clip().height
    is_level = rows.last() is some(row) and top > row[0].clip().y
    if is_level { rows[rows.size - 1].push(each) } else { rows.push([each]) }
  }

  for edit row in rows { row.sort_by(each => each.clip().x) }
  rows
}

fn diagram(placements: [Placement]) -> Text {
  rows = rows_of(placements).map(row => row.map(each => "  {each.page} {arrow(each.head)}"))
  unicode.format_table(rows, List.filled(rows[0].size, unicode.Align.right))
}

const position_legend = """
  Each plate is shown as it prints, with the gripped edge at the bottom. An arrow points to a
  page's head, and rotation is in degrees clockwise. x and y are in mm, from the bottom left of
  the sheet to the bottom left of the rotated page. They include the page's creep: clip that
  much off its spine side.
  """

const area_legend =
  "left, bottom, right and top are the edges of the area to print, with its bleed."

table Columns.legend(self) -> List<Text> {
  :position          => [position_legend]
  :position_and_area => [position_legend, area_legend]
}

fn Columns.titles(self) -> List<Text> {
  position: List<Text> = ["page", "x", "y", "rotation", "depth", "creep"]
  match self {
    :position => position
    :position_and_area => position + ["left", "bottom", "right", "top"]
  }
}

fn length_cell(microns: Int) -> Text { Millimeters.units(microns).text() }

fn position_cells(placed: Placement) -> List<Text> {
  [
    "{placed.page}",
    length_cell(placed.box.x),
    length_cell(placed.box.y),
    "{placed.head.degrees}",
    "{placed.depth}",
    length_cell(placed.creep),
  ]
}

fn area_cells(area: Rect) -> List<Text> {
  [area.x, area.y, area.x + area.width, area.y + area.height].map(length_cell)
}

fn Report.page_table(self, signature: Int, placements: [Placement]) -> Text {
  var rows: List<List<Text>> = [@columns.titles()]
  rows.reserve(placements.size)
  for placed in placements {
    var row = position_cells(placed)
    if @columns == :position_and_area { row.append(area_cells(@plan.area(signature, placed))) }
    if @plan.is_blank(placed.page) { row.push("blank") }
    rows.push(row)
  }

  unicode.format_table(rows, List.filled(rows[0].size, unicode.Align.right))
}
