// A folding dummy: paper as a grid of square microns, which is printed, turned, cut, folded, bound
// and trimmed as it would be in the shop. It calls nothing of the planner's.
import ./geometry { Edge, Rect }
import ./plan { Job }
import ./press { Method, Plate }

// What a plan says of one page.
pub data Printed { page: Int, plate: Plate, box: Rect, clip: Rect, degrees: Int }

// One dot of a page's artwork, counted from its bottom left.
data Ink { page: Int, across: Int, up: Int }
data Spot { front: Ink? = none, back: Ink? = none }

// Rows, from the bottom up.
type Paper = List<List<Spot>>

fn paper_of(width: Int, height: Int, spot: fn(Int, Int) -> Spot) -> Paper {
  List.filled_by(height, y => List.filled_by(width, x => spot(x, y)))
}

fn cut(paper: Paper, area: Rect) -> Paper {
  paper_of(area.width, area.height, (x, y) => paper[area.y + y][area.x + x])
}

fn turned(paper: Paper) -> Paper {
  paper.map(row => row.reversed().map(spot => Spot { front: spot.back, back: spot.front }))
}

fn tumbled(paper: Paper) -> Paper {
  paper.reversed().map(row => row.map(spot => Spot { front: spot.back, back: spot.front }))
}

fn turned_for(method: Method, paper: Paper) -> Paper {
  if method == :work_and_tumble { tumbled(paper) } else { turned(paper) }
}

fn rotated_clockwise(take paper: Paper, degrees: Int) -> Paper {
  if degrees == 0 { return paper }
  width = paper[0].size
  rotated_clockwise(paper_of(paper.size, width, (x, y) => paper[x][width - 1 - y]), degrees - 90)
}

// One pass through the press, which prints on the front and grips the bottom.
fn print_pass(edit sheet: Paper, job: Job, plate: Plate, pages: [Printed]) {
  margin = job.press.margin
  for printed in pages.filter(each => each.plate == plate) {
    upright = paper_of(job.page.width, job.page.height, (across, up) => Spot {
      front: Ink { page: printed.page, across, up },
    })

    artwork = rotated_clockwise(upright, printed.degrees)
    expect (printed.box.width, printed.box.height) == (artwork[0].size, artwork.size)
    clip = printed.clip
    for y in clip.y..clip.y + clip.height {
      for x in clip.x..clip.x + clip.width {
        expect margin <= x < job.press.sheet.width - margin
        expect margin <= y < job.press.sheet.height - margin and y >= job.press.gripper
        expect sheet[y][x].front is none
        sheet[y][x].front = artwork[y - printed.box.y][x - printed.box.x].front
      }
    }
  }
}

fn printed_sheet(job: Job, pages: [Printed]) -> Paper {
  is_sheetwise = job.press.method == :sheetwise
  var sheet = paper_of(job.press.sheet.width, job.press.sheet.height, (_, _) => Spot {})
  print_pass(edit sheet, job, if is_sheetwise { :front } else { :common }, pages)
  sheet = turned_for(job.press.method, sheet)
  print_pass(edit sheet, job, if is_sheetwise { :back } else { :common }, pages)
  turned_for(job.press.method, sheet)
}

// Folds the half at `edge` behind the other half. The layers run from front to back.
fn folded(layers: [Paper], edge: Edge) -> List<Paper> {
  width = layers[0][0].size
  height = layers[0].size
  left = Rect { x: 0, y: 0, width: width / 2, height }
  bottom = Rect { x: 0, y: 0, width, height: height / 2 }
  (moving, staying) = match edge {
    :left => (left, Rect { ..left, x: width / 2 })
    :right => (Rect { ..left, x: width / 2 }, left)
    :bottom => (bottom, Rect { ..bottom, y: height / 2 })
    :top => (Rect { ..bottom, y: height / 2 }, bottom)
  }

  behind = layers.reversed().map(layer => {
    if edge is :left | :right { turned(cut(layer, moving)) } else { tumbled(cut(layer, moving)) }
  })

  layers.map(layer => cut(layer, staying)) + behind
}

table degrees_to_bring_left(edge: Edge) -> Int {
  :left   => 0
  :bottom => 90
  :right  => 180
  :top    => 270
}

// A signature's leaves, with the spine on the left.
fn signature_from(job: Job, take form: Paper) -> List<Paper> {
  var layers: List<Paper> = [form]
  for edge in job.folds { layers = folded(layers, edge) }
  degrees = degrees_to_bring_left(job.folds[job.folds.size - 1])
  layers.map(layer => rotated_clockwise(layer, degrees))
}

// The leaves that share each spine fold.
fn sections_of(job: Job, signatures: [List<Paper>]) -> List<List<Paper>> {
  if job.binding == :gathered { return signatures }
  var leaves = List<Paper>()
  for signature in signatures {
    middle = leaves.size / 2
    leaves = leaves[..middle] + signature + leaves[middle..]
  }

  [leaves]
}

// What the knife leaves of a leaf that sits `pushed_out` from the back of the book.
fn trimmed(job: Job, leaf: Paper, pushed_out: Int) -> Paper {
  paper_of(job.page.width, job.page.height, (x, y) => {
    if x < pushed_out { Spot {} } else { leaf[job.trims.foot + y][x - pushed_out] }
  })
}

// Makes each copy of the book from the plan for its signatures, and reads every dot of it.
pub fn expect_good_books(job: Job, form: Rect, signatures: [List<Printed>]) {
  var sheets = signatures.map(pages => printed_sheet(job, pages))
  for _ in 0..if job.press.method == :sheetwise { 1 } else { 2 } {
    sections = sections_of(job, sheets.map(sheet => signature_from(job, cut(sheet, form))))
    var page = 1
    for section in sections {
      for at, leaf in section {
        pushed_out = min(at, section.size - 1 - at) * job.thickness
        expect pushed_out <= job.inner_margin
        expect trimmed(job, leaf, pushed_out)
          == paper_of(job.page.width, job.page.height, (x, up) => {
            if x < pushed_out { return Spot {} }
            Spot {
              front: Ink { page, across: x, up },
              back: Ink { page: page + 1, across: job.page.width - 1 - x, up },
            }
          })

        page += 2
      }
    }

    expect job.pages < page

    // The first copy has been taken away, and the second is found by turning what's left over.
    for edit sheet in sheets {
      for y in form.y..form.y + form.height {
        for x in form.x..form.x + form.width { sheet[y][x] = Spot {} }
      }

      sheet = turned_for(job.press.method, sheet)
    }
  }

  expect sheets.all(sheet => sheet.all(row => row.all(spot => spot == Spot {})))
}
