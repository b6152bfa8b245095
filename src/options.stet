// The command line, and the job that it describes.
import cli
import ./binding { Binding, PageCount }
import ./folding { Folds }
import ./geometry { Edge, Extent, Length, Millimeters }
import ./job { Job, Scheme, Trims }
import ./press { Method, Press }

type Distance = Millimeters
  where 0 <= it.units <= geometry.max_length, "has to be from 0 to 1000000 mm"

type Dimensions { width: Distance, height: Distance } where width > 0, height > 0

pub Dimensions is Shown {
  fn text(self) -> Text { "{@width}x{@height}" }
}

pub Dimensions is FromText {
  misfit = "has to be WIDTHxHEIGHT, each from 0.001 to 1000000 mm, such as 148x210"

  fn read(text: Str) -> Dimensions? {
    (first, second) = text.cut('x')
    width = try Distance.of(try Millimeters.read(first))
    height = try Distance.of(try Millimeters.read(try second))
    if width > 0 and height > 0 { Dimensions { width, height } } else { none }
  }
}

fn Dimensions.extent(self) -> Extent { Extent { width: @width.units, height: @height.units } }

type FoldList { folds: Folds }

pub FoldList is Shown {
  fn text(self) -> Text { @folds.map(fold => fold.name).join(",") }
}

pub FoldList is FromText {
  misfit = "has to be 1 to 16 of left, right, top and bottom, such as left,top,left"

  fn read(text: Str) -> FoldList? {
    var folds = List<Edge>()
    for name in text.split(',') { folds.push(try Edge.from_name(name.trim())) }
    FoldList { folds: try Folds.of(folds) }
  }
}

// A smaller signature that's on offer. Its method and sheet are the job's unless they're given.
type ShortSize { folds: FoldList, method: Method?, sheet: Dimensions? }

pub ShortSize is Shown {
  fn text(self) -> Text {
    var text = "{@folds}"
    if @method is some(method) { text.add(":{method.name.replace("_", "-")}") }
    if @sheet is some(sheet) { text.add(":{sheet}") }
    text
  }
}

pub ShortSize is FromText {
  misfit = "has to be FOLDS[:METHOD[:WxH]], as for --folds, --method and --sheet, such as left:work-and-turn:640x240"

  fn read(text: Str) -> ShortSize? {
    parts = text.split(':').list()
    if parts.size > 3 { return none }
    var short = ShortSize { folds: try FoldList.read(parts[0]), method: none, sheet: none }
    if parts.get(1) is some(name) { short.method = try Method.from_name(name.replace("-", "_")) }
    if parts.get(2) is some(size) { short.sheet = try Dimensions.read(size) }
    short
  }
}

fn ShortSize.fold_count(self) -> Int { @folds.folds.size }

// Plans where a book's pages go on the press sheet, and which way up. Lengths are in millimeters,
// to at most three places. Hold the paper with its front toward you and the gripped edge down: each
// fold takes the half that it names behind the other half, and the last fold is the spine.
pub data Options {
  sheet: Dimensions,  // the press sheet, whose width runs along the gripped edge
  page: Dimensions,   // a trimmed page
  pages: PageCount,   // how many pages the book has. Blanks at its end fill up its signatures
  folds: FoldList,    // left, right, top or bottom for each fold, as in left,top,left
  // a signature with fewer folds, used where it saves blanks. Give it once for each
  // size, as in left:work-and-turn:640x240. A method or sheet that's left out is the job's
  short: List<ShortSize>,
  thickness: Distance,  // of one leaf of the paper
  method: Method = :sheetwise,  // how the second side is printed
  binding: Binding = :gathered,  // whether signatures are stacked, or go inside each other
  gripper: Distance = 10,  // kept clear along a gripped edge of the sheet
  margin: Distance = 5,  // kept clear along every edge of the sheet
  head_trim: Distance = 3,  // cut off the top of each leaf
  foot_trim: Distance = 3,  // cut off the bottom of each leaf
  face_trim: Distance = 3,  // cut off the edge that's opposite the spine
  inner_margin: Distance = 10,  // the blank part of a page beside the spine, which creep may use up
  // how far artwork runs past a page's head, foot and face. Above 0, the tables give
  // each page's area to print, which stops at a fold, a second copy, a margin or the gripper
  bleed: Distance = 0,
}
  where inner_margin < page.width, "--inner-margin has to be less than the page's width",
    short.all(each => each.fold_count() < folds.folds.size),
    "--short has to have fewer folds than --folds",
    short.all(each => short.count(other => other.fold_count() == each.fold_count()) == 1),
    "each --short has to have a different number of folds"

pub Options is cli.Cli {
  sheet as "--sheet WxH",
  page as "--page WxH",
  folds as "--folds LIST",
  short as "--short FOLDS[:METHOD[:WxH]]",
  thickness as "--thickness MM",
  method as "--method",
  binding as "--binding",
  gripper as "--gripper MM",
  margin as "--margin MM",
  head_trim as "--head-trim MM",
  foot_trim as "--foot-trim MM",
  face_trim as "--face-trim MM",
  inner_margin as "--inner-margin MM",
  bleed as "--bleed MM"
}

fn Options.scheme(self, folds: FoldList, method: Method, sheet: Dimensions) -> Scheme {
  press = Press { method, sheet: sheet.extent(), gripper: @gripper.units, margin: @margin.units }
  Scheme { folds: folds.folds, press }
}

pub fn Options.job(self) -> Job {
  shorts = @short.sorted_by(each => -each.fold_count()).map(each => {
    @scheme(each.folds, each.method else @method, each.sheet else @sheet)
  })

  Job {
    pages: @pages,
    page: @page.extent(),
    inner_margin: @inner_margin.units,
    trims: Trims { head: @head_trim.units, foot: @foot_trim.units, face: @face_trim.units },
    bleed: @bleed.units,
    thickness: @thickness.units,
    binding: @binding,
    schemes: [@scheme(@folds, @method, @sheet)] + shorts,
  }
}
