// The plan, in words and tables for the people in the shop.
import unicode
import ./binding { Book }
import ./fit { Setup }
import ./geometry { Edge, Flip, Millimeters, Rect }
import ./job { Scheme, TrimmedEdge }
import ./lengths { mm, size }
import ./plan { Placement, Plan }
import ./press { Plate, Press }

table in_words(flip: Flip) -> Str {
  :sideways     => "sideways"
  :end_over_end => "end over end"
}

fn book_line(plan: Plan) -> Text {
  blanks = plan.book.page_count() - plan.job.pages
  padding = if blanks == 0 { "" } else { " and {blanks.with_noun("blank", "blanks")}" }
  pages = plan.job.pages.with_noun("page", "pages")
  signatures = plan.book.signature_count().with_noun("signature", "signatures")
  "Book    {pages}{padding}, in {signatures}"
}

fn bleed_line(plan: Plan) -> Text {
  edges = plan.reduced_bleeds().map(each => "{each.edge.name} {mm(each.least)} mm")
  cuts = if edges.is_empty() { "" } else { ", cut short on some pages: {edges.join(", ")}" }
  "Bleed   {mm(plan.job.bleed)} mm{cuts}"
}

fn page_lines(plan: Plan) -> Text {
  job = plan.job
  bleed = if job.bleed > 0 { "\n{bleed_line(plan)}" } else { "" }
  "Page    {size(job.page.width, job.page.height)}{bleed}"
}

fn creep_line(plan: Plan) -> Text {
  "Creep   up to {mm(plan.book.max_depth() * plan.job.thickness)} mm"
}

fn press_lines(press: Press) -> Text {
  copies = press.method.copies.with_noun("copy", "copies")
  """
    Sheet   {size(press.sheet.width, press.sheet.height)}
    Method  {press.method.name.replace("_", "-")}, {copies} per sheet
    """
}

fn printing(press: Press) -> Str {
  match press.method {
    :sheetwise => "Print the front plate. Turn the sheet sideways, grip the same edge, and print the back plate."
    :work_and_turn =>
      "Print the plate. Turn the sheet sideways, grip the same edge, and print it again."
    :work_and_tumble =>
      "Print the plate. Turn the sheet end over end, grip the opposite edge, and print it again."
  }
}

// From the press to the last fold.
fn signature_steps(setup: Setup) -> List<Text> {
  Setup { scheme, form } = setup
  var steps: List<Text> = [
    printing(scheme.press),
    "With the first side up and its gripped edge at the bottom, cut out {size(form.width, form.height)} at x {mm(form.x)}, y {mm(form.y)}.",
  ]
  if scheme.press.method.copies == 2 {
    steps.push(
      "Turn the rest {in_words(scheme.press.method.flip)}, and cut the second copy from the same place."
    )
  }

  for fold in scheme.folds {
    steps.push("Without turning the paper, fold its {fold.name} half behind.")
  }

  steps
}

fn binding_steps(plan: Plan) -> List<Text> {
  job = plan.job
  var steps = List<Text>()
  steps.push(match job.binding {
    :gathered => "Rotate each signature, same side up, until its last fold is on the left, and put it behind the one before."
    :nested => "Rotate each signature, same side up, until its last fold is on the left, and put it inside the one before."
  })

  steps.push(
    "Trim {mm(job.trims.head)} mm off the head and {mm(job.trims.foot)} off the foot, and cut the face {mm(job.page.width)} from the spine."
  )
  for edge in TrimmedEdge.all {
    if plan.setups.any(setup => job.is_left_closed(setup.scheme, edge)) {
      steps.push("Slit the folds at the {edge.name}, which the trim leaves closed.")
    }
  }

  steps
}

fn numbered(steps: [Text]) -> Text {
  var text = ""
  for index, step in steps { text.add("{index + 1}. {step}\n") }
  text
}

fn one_size_instructions(plan: Plan, setup: Setup) -> Text {
  """
    {book_line(plan)} of {setup.scheme.page_count()} pages
    {page_lines(plan)}
    {press_lines(setup.scheme.press)}
    {creep_line(plan)}

    {numbered(signature_steps(setup) + binding_steps(plan))}
    """
}

// As in "Signatures 1-2, 5: 16 pages".
fn block_title(book: Book, scheme: Scheme) -> Text {
  ranges = book.ranges_of(scheme.leaf_count())
  numbers = ranges.map(((first, last)) => if first == last { "{first}" } else { "{first}-{last}" })
  noun = if ranges[0].0 == ranges[ranges.size - 1].1 { "Signature" } else { "Signatures" }
  "{noun} {numbers.join(", ")}: {scheme.page_count()} pages"
}

fn mixed_instructions(plan: Plan) -> Text {
  var text = "{book_line(plan)}\n{page_lines(plan)}\n{creep_line(plan)}\n\n"
  for setup in plan.setups {
    text.add("{block_title(plan.book, setup.scheme)}\n{press_lines(setup.scheme.press)}\n")
    text.add("{numbered(signature_steps(setup))}\n")
  }

  text + "Binding\n{numbered(binding_steps(plan))}"
}

// What comes before the signatures: the job, how to make it, and how to read the tables.
pub fn introduction(plan: Plan) -> Text {
  instructions = match plan.setups {
    [only] => one_size_instructions(plan, only)
    else => mixed_instructions(plan)
  }

  legend = """

    Each plate is shown as it prints, with the gripped edge at the bottom. An arrow points to a
    page's head, and rotation is in degrees clockwise. x and y are in mm, from the bottom left of
    the sheet to the bottom left of the rotated page. They include the page's creep: clip that
    much off its spine side.

    """
  if plan.job.bleed == 0 { return instructions + legend }
  instructions
    + legend
    + "left, bottom, right and top are the edges of the area to print, with its bleed.\n"
}

// Each plate of one signature, as a diagram and with a line for each page.
pub fn signature(plan: Plan, index: Int) -> Text {
  placements = plan.placements(index)
  var text = ""
  for plate in Plate.all {
    on_plate = placements.filter(each => each.plate == plate)
    if on_plate.is_empty() { continue }
    text.add("\nSignature {index + 1}, {plate.name} plate\n\n")
    text.add("{diagram(on_plate)}\n{positions(plan, index, on_plate)}")
  }

  text
}

table arrow(head: Edge) -> Str {
  :top    => "↑"
  :right  => "→"
  :bottom => "↓"
  :left   => "←"
}

// The pages as they lie on the plate, from the top down. Creep can stagger the pages of a row, but
// never moves one's printed part level with another row's.
fn rows_of(placements: [Placement]) -> List<List<Placement>> {
  var rows = List<List<Placement>>()
  for each in placements.sorted_by(each => -each.clip().y) {
    top = each.clip().y + each.clip().height
    is_level = rows.last() is some(row) and top > row[0].clip().y
    if is_level { rows[rows.size - 1].push(each) } else { rows.push([each]) }
  }

  rows.map(row => row.sorted_by(each => each.clip().x))
}

fn diagram(placements: [Placement]) -> Text {
  rows = rows_of(placements).map(row => row.map(each => "  {each.page} {arrow(each.head)}"))
  unicode.format_table(rows, List.filled(rows[0].size, unicode.Align.right))
}

fn area_cells(area: Rect) -> List<Text> {
  edges = [area.x, area.y, area.x + area.width, area.y + area.height]
  edges.map(edge => Millimeters.units(edge).text())
}

fn positions(plan: Plan, index: Int, placements: [Placement]) -> Text {
  has_bleed = plan.job.bleed > 0
  var rows: List<List<Text>> = [["page", "x", "y", "rotation", "depth", "creep"]]
  if has_bleed { rows[0].append(["left", "bottom", "right", "top"]) }
  for each in placements {
    var row: List<Text> = [
      "{each.page}",
      Millimeters.units(each.box.x).text(),
      Millimeters.units(each.box.y).text(),
      "{each.head.degrees}",
      "{each.depth}",
      Millimeters.units(each.creep).text(),
    ]
    if has_bleed { row.append(area_cells(plan.area(index, each))) }
    if plan.is_blank(each.page) { row.push("blank") }
    rows.push(row)
  }

  unicode.format_table(rows, List.filled(rows[0].size, unicode.Align.right))
}
