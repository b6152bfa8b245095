// A folding dummy: paper as a grid of square microns, which is printed, turned, cut, folded, bound
// and trimmed as it would be in the shop. It calls nothing of the planner's. It does only what the
// steps say, and looks at the job just for its materials and to judge the result.
import ../binding { Binding }
import ../fit { Setup }
import ../geometry { Edge, Flip, Rect }
import ../job { Job }
import ../press { Plate, Press }

// What a plan says of one page. `area` is `clip` with its bleed.
pub data Printed {
  page: Int,
  plate: Plate,
  box: Rect,
  clip: Rect,
  area: Rect,
  degrees: Int,
  depth: Int,
  is_blank: Bool,
}

// The two passes through the press, and how the sheet is turned over between them.
pub data Printing { first: Plate, turn: Flip, keeps_gripped_edge: Bool, second: Plate }

// `face` is measured from the spine.
pub data Trimming { head: Int, foot: Int, face: Int }

// How to print, cut and fold the signatures with these numbers. `second_copy` is how to turn the
// sheet to cut another form.
pub data Block {
  signatures: List<Int>,
  printing: Printing,
  form: Rect,
  second_copy: Flip?,
  folds: List<Edge>,
}

// What a plan tells the shop to do. `slit` names the edges of the book whose folds are opened by
// hand.
pub data Steps { blocks: List<Block>, binding: Binding, trimming: Trimming, slit: List<Text> }

// How many pages a signature has. Each fold doubles the leaves, and a leaf has two pages.
pub fn pages_in(folds: [Edge]) -> Int { 2 << folds.size }

// The book's edges, in the order that they're slit.
const edge_names: List<Text> = ["head", "foot", "face"]

// The edges that have folds and no trim. It follows the creases from one fold to the next.
fn edges_to_slit(job: Job, folds: [Edge]) -> List<Text> {
  var creases = List<Int>()
  for fold in folds {
    // The creases at the edge that's folded behind end up at the opposite one.
    creases = creases.map(at => if at == fold.degrees { (at + 180) % 360 } else { at })
    creases.push(fold.degrees)
  }

  spine = folds[folds.size - 1].degrees
  var edges = List<Text>()
  if job.trims.head == 0 and creases.has((spine + 90) % 360) { edges.push("head") }
  if job.trims.foot == 0 and creases.has((spine + 270) % 360) { edges.push("foot") }
  if job.trims.face == 0 and creases.has((spine + 180) % 360) { edges.push("face") }
  edges
}

fn block_for(setup: Setup, sizes: [Int]) -> Block {
  Setup { scheme, form } = setup
  printing = match scheme.press.method {
    :sheetwise => Printing {
      first: :front,
      turn: :sideways,
      keeps_gripped_edge: true,
      second: :back,
    }
    :work_and_turn => Printing {
      first: :common,
      turn: :sideways,
      keeps_gripped_edge: true,
      second: :common,
    }
    :work_and_tumble => Printing {
      first: :common,
      turn: :end_over_end,
      keeps_gripped_edge: false,
      second: :common,
    }
  }

  var signatures = List<Int>()
  for index, size in sizes {
    if size == pages_in(scheme.folds) { signatures.push(index + 1) }
  }

  second_copy: Flip? = if scheme.press.method == :sheetwise { none } else { printing.turn }
  Block { signatures, printing, form, second_copy, folds: scheme.folds }
}

// The steps that a job calls for, going by SPEC.md. `sizes` are the pages in each signature.
pub fn steps_for(job: Job, setups: [Setup], sizes: [Int]) -> Steps {
  Steps {
    blocks: setups.map(setup => block_for(setup, sizes)),
    binding: job.binding,
    trimming: Trimming { head: job.trims.head, foot: job.trims.foot, face: job.page.width },
    slit: edge_names.filter(edge => {
      setups.any(setup => edges_to_slit(job, setup.scheme.folds).has(edge))
    }),
  }
}

// One dot of a page's artwork, counted from the bottom left of the trimmed page.
data Ink { page: Int, across: Int, up: Int }
data Spot { front: Ink? = none, back: Ink? = none }

// Rows, from the bottom up.
type Paper = List<List<Spot>>

fn paper_of(width: Int, height: Int, spot: fn(Int, Int) -> Spot) -> Paper {
  List.filled_by(height, y => List.filled_by(width, x => spot(x, y)))
}

fn cut(paper: Paper, area: Rect) -> Paper {
  paper_of(area.width, area.height, (x, y) => paper[area.y + y][area.x + x])
}

fn turned(paper: Paper) -> Paper {
  paper.map(row => row.reversed().map(spot => Spot { front: spot.back, back: spot.front }))
}

fn tumbled(paper: Paper) -> Paper {
  paper.reversed().map(row => row.map(spot => Spot { front: spot.back, back: spot.front }))
}

fn turned_over(paper: Paper, flip: Flip) -> Paper {
  if flip == :end_over_end { tumbled(paper) } else { turned(paper) }
}

fn rotated_clockwise(take paper: Paper, degrees: Int) -> Paper {
  if degrees == 0 { return paper }
  width = paper[0].size
  rotated_clockwise(paper_of(paper.size, width, (x, y) => paper[x][width - 1 - y]), degrees - 90)
}

// One pass through the press, which prints on the front and grips the bottom. A blank page is inked
// too, to show where it ends up.
fn print_pass(edit sheet: Paper, job: Job, press: Press, plate: Plate, pages: [Printed]) {
  margin = press.margin
  bleed = job.bleed
  for printed in pages.filter(each => each.plate == plate) {
    expect printed.is_blank == (printed.page > job.pages)

    // The artwork runs past all four edges, so it's up to the plan to leave out the spine's.
    upright = paper_of(job.page.width + 2 * bleed, job.page.height + 2 * bleed, (x, y) => Spot {
      front: Ink { page: printed.page, across: x - bleed, up: y - bleed },
    })

    artwork = rotated_clockwise(upright, printed.degrees)
    Printed { box, area, .. } = printed
    expect (box.width + 2 * bleed, box.height + 2 * bleed) == (artwork[0].size, artwork.size)
    for y in area.y..area.y + area.height {
      for x in area.x..area.x + area.width {
        expect margin <= x < press.sheet.width - margin
        expect margin <= y < press.sheet.height - margin and y >= press.gripper
        expect sheet[y][x].front is none
        sheet[y][x].front = artwork[y - box.y + bleed][x - box.x + bleed].front
      }
    }
  }
}

// Whether a spot is bare on both sides, or has the same point of one leaf on both.
fn is_backed(job: Job, spot: Spot) -> Bool {
  ink = spot.front else return spot.back is none
  page = if ink.page % 2 == 1 { ink.page + 1 } else { ink.page - 1 }
  spot.back == Ink { page, across: job.page.width - 1 - ink.across, up: ink.up }
}

// The sheet after both passes, with its first side up again.
fn printed_sheet(job: Job, press: Press, printing: Printing, pages: [Printed]) -> Paper {
  var sheet = paper_of(press.sheet.width, press.sheet.height, (_, _) => Spot {})
  print_pass(edit sheet, job, press, printing.first, pages)
  sheet = turned_over(sheet, printing.turn)

  // Only a sideways turn leaves the same edge at the bottom.
  expect printing.keeps_gripped_edge == (printing.turn == :sideways)
  print_pass(edit sheet, job, press, printing.second, pages)
  expect sheet.all(row => row.all(spot => is_backed(job, spot)))
  turned_over(sheet, printing.turn)
}

// Folds the half at `edge` behind the other half. The layers run from front to back.
fn folded(layers: [Paper], edge: Edge) -> List<Paper> {
  width = layers[0][0].size
  height = layers[0].size
  left = Rect { x: 0, y: 0, width: width / 2, height }
  bottom = Rect { x: 0, y: 0, width, height: height / 2 }
  (moving, staying) = match edge {
    :left => (left, Rect { ..left, x: width / 2 })
    :right => (Rect { ..left, x: width / 2 }, left)
    :bottom => (bottom, Rect { ..bottom, y: height / 2 })
    :top => (Rect { ..bottom, y: height / 2 }, bottom)
  }

  behind = layers.reversed().map(layer => {
    if edge is :left | :right { turned(cut(layer, moving)) } else { tumbled(cut(layer, moving)) }
  })

  layers.map(layer => cut(layer, staying)) + behind
}

table degrees_to_bring_left(edge: Edge) -> Int {
  :left   => 0
  :bottom => 90
  :right  => 180
  :top    => 270
}

// A signature's leaves, with the spine on the left.
fn signature_from(folds: [Edge], take form: Paper) -> List<Paper> {
  var layers: List<Paper> = [form]
  for edge in folds { layers = folded(layers, edge) }
  degrees = degrees_to_bring_left(folds[folds.size - 1])
  layers.map(layer => rotated_clockwise(layer, degrees))
}

// The leaves that share each spine fold.
fn sections_of(bound: Binding, signatures: [List<Paper>]) -> List<List<Paper>> {
  if bound == :gathered { return signatures }
  var leaves = List<Paper>()
  for signature in signatures {
    middle = leaves.size / 2
    leaves = leaves[..middle] + signature + leaves[middle..]
  }

  [leaves]
}

// What the knife leaves of a leaf that sits `pushed_out` from the back of the book.
fn trimmed(trimming: Trimming, leaf: Paper, pushed_out: Int) -> Paper {
  paper_of(trimming.face, leaf.size - trimming.head - trimming.foot, (x, y) => {
    if x < pushed_out { Spot {} } else { leaf[trimming.foot + y][x - pushed_out] }
  })
}

// The untrimmed leaf has its page and its bleed as far as the paper goes, and no other ink.
fn expect_full_bleed(job: Job, leaf: Paper, page: Int, pushed_out: Int) {
  for y, row in leaf {
    for x, spot in row {
      ink = Ink { page, across: x + pushed_out, up: y - job.trims.foot }
      is_inked = ink.across < job.page.width + job.bleed
        and -job.bleed <= ink.up < job.page.height + job.bleed
      expect spot.front == if is_inked { some(ink) } else { none }
    }
  }
}

// Makes one copy of the book from its folded signatures, and reads every dot of it.
fn expect_good_book(job: Job, steps: Steps, signatures: [List<Paper>]) {
  var page = 1
  for section in sections_of(steps.binding, signatures) {
    for at, leaf in section {
      pushed_out = min(at, section.size - 1 - at) * job.thickness
      expect pushed_out <= job.inner_margin
      expect leaf[0].size == job.page.width + job.trims.face
      expect_full_bleed(job, leaf, page, pushed_out)
      expect trimmed(steps.trimming, leaf, pushed_out)
        == paper_of(job.page.width, job.page.height, (x, up) => {
          if x < pushed_out { return Spot {} }
          Spot {
            front: Ink { page, across: x, up },
            back: Ink { page: page + 1, across: job.page.width - 1 - x, up },
          }
        })

      page += 2
    }
  }

  // No page is missing, and the blanks wouldn't fill a signature of any size.
  expect job.pages < page
  for scheme in job.schemes { expect page <= job.pages + pages_in(scheme.folds) }
}

// Whether the paper runs on from one leaf into another at this spot. Each spot has to be marked
// with where it was on the flat paper.
fn are_joined_at(leaves: [Paper], x: Int, y: Int) -> Bool {
  marks = leaves.filter_map(leaf => leaf[y][x].front else leaf[y][x].back)
  marks.any(a => marks.any(b => (a.across - b.across).abs() + (a.up - b.up).abs() == 1))
}

// The edges where a signature's leaves are still joined once it's trimmed. It folds a scrap down to
// 3 x 3 spots, so that each edge has a middle spot to itself.
fn closed_edges(job: Job, folds: [Edge], trimming: Trimming) -> List<Text> {
  sideways = folds.count(fold => fold is :left | :right)
  scrap = paper_of(3 << sideways, 3 << (folds.size - sideways), (across, up) => Spot {
    front: Ink { page: 0, across, up },
  })

  leaves = signature_from(folds, scrap)
  leaf_width = job.page.width + job.trims.face
  var closed = List<Text>()
  if trimming.head == 0 and are_joined_at(leaves, 1, 2) { closed.push("head") }
  if trimming.foot == 0 and are_joined_at(leaves, 1, 0) { closed.push("foot") }
  if trimming.face >= leaf_width and are_joined_at(leaves, 2, 1) { closed.push("face") }
  closed
}

// Every leaf can be turned: each fold but the spine is trimmed off or slit, and nothing else is
// slit.
pub fn expect_leaves_come_apart(job: Job, steps: Steps) {
  closed = steps.blocks.flat_map(block => closed_edges(job, block.folds, steps.trimming))
  expect steps.slit == edge_names.filter(edge => closed.has(edge))
}

// Cuts the form out of the sheet, which leaves no ink in its place.
fn cut_out(edit sheet: Paper, form: Rect) -> Paper {
  paper = cut(sheet, form)
  for y in form.y..form.y + form.height {
    for x in form.x..form.x + form.width { sheet[y][x] = Spot {} }
  }

  paper
}

fn is_bare_or_bleed(job: Job, side: Ink?) -> Bool {
  ink = side else return true
  is_past_face = if ink.page % 2 == 1 { ink.across >= job.page.width } else { ink.across < 0 }
  is_past_face or not (0 <= ink.up < job.page.height)
}

// Prints one sheet, and folds each copy of its signature.
fn copies_from(job: Job, block: Block, pages: [Printed]) -> List<List<Paper>> {
  scheme = job.schemes.first_where(each => each.folds == block.folds) else panic("not offered")
  var sheet = printed_sheet(job, scheme.press, block.printing, pages)
  var forms: List<Paper> = [cut_out(edit sheet, block.form)]
  expect (block.second_copy is none) == (scheme.press.method == :sheetwise)
  if block.second_copy is some(flip) {
    sheet = turned_over(sheet, flip)
    forms.push(cut_out(edit sheet, block.form))
  }

  expect sheet.all(row => {
    row.all(spot => is_bare_or_bleed(job, spot.front) and is_bare_or_bleed(job, spot.back))
  })

  forms.map(form => signature_from(block.folds, form))
}

// Follows the steps, with the plan for each signature, to make each copy of the book.
pub fn expect_good_books(job: Job, steps: Steps, signatures: [List<Printed>]) {
  expect steps.blocks.sum(block => block.signatures.size) == signatures.size
  copies = List.filled_by(signatures.size, index => {
    block = steps.blocks.first_where(each => each.signatures.has(index + 1))
      else panic("no steps for signature {index + 1}")
    copies_from(job, block, signatures[index])
  })

  expect_good_book(job, steps, copies.map(each => copy each[0]))
  expect_leaves_come_apart(job, steps)

  // Where a sheet gives one copy, the second book takes another sheet that's just like it.
  if copies.any(each => each.size == 2) {
    expect_good_book(job, steps, copies.map(each => copy each[each.size - 1]))
  }
}
