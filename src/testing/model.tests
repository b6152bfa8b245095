// A slow model of what a job needs: its sheets, the order of its signatures, its creep and its
// bleed. It calls nothing of the planner's, so that one slip can't change them both.
import ../binding { Binding }
import ../geometry { Edge, Extent, Rect }
import ../job { Job, Scheme }
import ../press { Press }
import ./dummy { Printed, pages_in }

// The smallest sheet that carries one size of the job's signatures.
pub fn smallest_sheet(job: Job, scheme: Scheme) -> Extent {
  Scheme { folds, press } = scheme
  var width = job.page.width + job.trims.face
  var height = job.page.height + job.trims.head + job.trims.foot
  if folds[folds.size - 1] is :top | :bottom { swap(edit width, edit height) }
  for fold in folds {
    if fold is :left | :right { width *= 2 } else { height *= 2 }
  }

  margin = press.margin
  gripped = max(press.gripper, margin)
  match press.method {
    :sheetwise => Extent { width: width + 2 * margin, height: height + gripped + margin }
    :work_and_turn => Extent { width: 2 * width + 2 * margin, height: height + gripped + margin }
    :work_and_tumble => Extent { width: width + 2 * margin, height: 2 * height + 2 * gripped }
  }
}

// How much of the sheet's height a size needs only because of the gripper.
pub fn height_for_gripper(job: Job, scheme: Scheme) -> Int {
  var ungripped = scheme
  ungripped.press.gripper = 0
  smallest_sheet(job, scheme).height - smallest_sheet(job, ungripped).height
}

// How many pages each signature has, in the book's order. It starts from the smallest size, and
// trades signatures for a larger one for as long as it can.
pub fn signature_sizes(job: Job) -> List<Int> {
  offered = job.schemes.map(scheme => pages_in(scheme.folds)).reversed()
  var rising = List.filled(job.pages.ceil_div(offered[0]), offered[0])
  for at in 1..offered.size {
    trade = offered[at] / offered[at - 1]
    while rising.count(size => size == offered[at - 1]) >= trade {
      first = rising.find(offered[at - 1]) else panic("it was just counted")
      rising.remove_range(first, first + trade)
      rising.push(offered[at])
    }
  }

  if job.binding == :nested or rising.size == 1 { return rising }
  falling = rising.reversed()
  falling[..1] + falling[2..] + falling[1..2]
}

// The sizes that the job's book is made of, from the largest down.
pub fn used_schemes(job: Job) -> List<Scheme> {
  sizes = signature_sizes(job)
  job.schemes.filter(scheme => sizes.has(pages_in(scheme.folds)))
}

// How many leaves are wrapped around the innermost ones.
pub fn greatest_depth(bound: Binding, pages: Int, folds: [Edge]) -> Int {
  pages_per_signature = pages_in(folds)
  signatures = if bound == :nested { pages.ceil_div(pages_per_signature) } else { 1 }
  signatures * pages_per_signature / 4 - 1
}

pub fn greatest_creep(job: Job) -> Int {
  sizes = signature_sizes(job)
  pages_in_one_fold = if job.binding == :nested { sizes.sum() } else { sizes.max() else 0 }
  (pages_in_one_fold / 4 - 1) * job.thickness
}

// How far a rectangle reaches in a direction, which is in degrees clockwise from the top.
fn reach(box: Rect, degrees: Int) -> Int {
  match degrees % 360 {
    0 => box.y + box.height
    90 => box.x + box.width
    180 => -box.y
    else => -box.x
  }
}

// The directions of a page's head, foot, face and spine.
fn directions(printed: Printed) -> List<Int> {
  turns: List<Int> = if printed.page % 2 == 1 { [0, 180, 90, 270] } else { [0, 180, 270, 90] }
  turns.map(turn => (printed.degrees + turn) % 360)
}

// The bleed that a page should have at its head, foot and face, given its signature's `pages`. It
// ends with the trim if any page lies beyond that edge, and otherwise at the margin or the gripper.
pub fn expected_bleeds(job: Job, pages: [Printed], printed: Printed) -> List<Int> {
  scheme = job.schemes.first_where(each => pages_in(each.folds) == pages.size)
  Press { method, sheet, gripper, margin } = (scheme else panic("not offered")).press
  bottom = max(gripper, margin)
  top = sheet.height - if method == :work_and_tumble { bottom } else { margin }
  clear = Rect { x: margin, y: bottom, width: sheet.width - 2 * margin, height: top - bottom }
  trims: List<Int> = [
    job.trims.head,
    job.trims.foot,
    job.trims.face + printed.depth * job.thickness,
  ]
  List.filled_by(3, at => {
    toward = directions(printed)[at]
    edge = reach(printed.clip, toward)
    has_neighbor =
      pages.any(other => other.plate == printed.plate and -reach(other.clip, toward + 180) >= edge)
    min(job.bleed, if has_neighbor { trims[at] } else { reach(clear, toward) - edge })
  })
}

// The bleed that a table gives a page at its head, foot, face and spine.
pub fn printed_bleeds(page: Printed) -> List<Int> {
  directions(page).map(toward => reach(page.area, toward) - reach(page.clip, toward))
}

// Each edge where the tables give some page less than the job's bleed, and the least that they
// give.
pub fn reduced_edges(job: Job, signatures: [List<Printed>]) -> List<(Text, Int)> {
  var edges = List<(Text, Int)>()
  for at, edge in ["head", "foot", "face"] {
    bleeds = signatures.flat_map(pages => pages.map(page => printed_bleeds(page)[at]))
    if bleeds.min() is some(least) and least < job.bleed { edges.push((edge, least)) }
  }

  edges
}
