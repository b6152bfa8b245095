import ./press { Method }
import ./testing/dummy
import ./testing/jobs { Shorts, SmallJob }
import ./testing/planned

const small_press = Press {
  method: :sheetwise,
  sheet: Extent { width: 2260, height: 3300 },
  gripper: 120,
  margin: 50,
}

// An 8-page signature, with a different size for everything. Its form is 2,060 x 3,060.
fn quarto() -> Job {
  Job {
    pages: 8,
    page: Extent { width: 1000, height: 1500 },
    inner_margin: 21,
    trims: Trims { head: 10, foot: 20, face: 30 },
    bleed: 0,
    thickness: 7,
    binding: :gathered,
    schemes: [Scheme { folds: [:top, :left], press: small_press }],
  }
}

test "a quarto's pages are where they were worked out by hand" {
  placements = Plan(quarto()).placements(0)
  expect placements.map(each => (each.page, each.plate, each.box.x, each.box.y, each.head)) == [
    (1, :front, 1130, 140, :top),
    (2, :back, 130, 140, :top),
    (3, :back, 137, 1660, :bottom),
    (4, :front, 1123, 1660, :bottom),
    (5, :front, 137, 1660, :bottom),
    (6, :back, 1123, 1660, :bottom),
    (7, :back, 1130, 140, :top),
    (8, :front, 130, 140, :top),
  ]
}

test "pages that have crept are clipped at the spine" {
  placements = Plan(quarto()).placements(0)
  expect placements[0].clip() == placements[0].box
  expect placements[3].clip() == Rect { x: 1130, y: 1660, width: 993, height: 1500 }
  expect placements[4].clip() == Rect { x: 137, y: 1660, width: 993, height: 1500 }
}

// The left, bottom, right and top of the area for a page of the first signature.
fn area_of(job: Job, page: Int) -> (Int, Int, Int, Int) {
  plan = Plan(job)
  area = plan.area(0, plan.placements(0)[page - 1])
  (area.x, area.y, area.x + area.width, area.y + area.height)
}

// A 4-page signature, whose form is 2,060 x 1,530.
fn folio(method: Method, width: Int, height: Int) -> Job {
  press = Press { ..small_press, method, sheet: Extent { width, height } }
  Job { ..quarto(), pages: 4, schemes: [Scheme { folds: [:left], press }] }
}

test "a page bleeds at its head, foot and face, and not at its spine" {
  job = Job { ..quarto(), bleed: 5 }
  expect area_of(job, 1) == (1130, 135, 2135, 1645)
  expect area_of(job, 4) == (1130, 1655, 2128, 3165)
  expect area_of(job, 5) == (132, 1655, 1130, 3165)
}

test "bleed stops at a fold, at the gripper and at a margin" {
  job = Job { ..quarto(), bleed: 200 }
  expect area_of(job, 1) == (1130, 120, 2210, 1650)
  expect area_of(job, 5) == (50, 1650, 1130, 3250)
}

test "bleed that's wider than the trim is kept where there's only waste" {
  expect area_of(Job { ..quarto(), bleed: 40 }, 4) == (1130, 1650, 2163, 3200)
  expect area_of(Job { ..folio(:sheetwise, 2260, 3300), bleed: 20 }, 1) == (1130, 120, 2150, 1660)
}

test "bleed stops between two copies, and at both edges that a tumbled sheet is gripped by" {
  turned = Job { ..folio(:work_and_turn, 4320, 1700), bleed: 200 }
  expect area_of(turned, 1) == (1130, 120, 2160, 1650)
  expect area_of(turned, 2) == (2160, 120, 3190, 1650)

  tumbled = Job { ..folio(:work_and_tumble, 2260, 3400), bleed: 200 }
  expect area_of(tumbled, 1) == (1130, 120, 2210, 1700)
  expect area_of(tumbled, 2) == (1130, 1700, 2210, 3280)
}

test "a spine along the gripped edge puts the pages on their sides" {
  placements =
    Plan(Job { ..quarto(), schemes: [Scheme { folds: [:top], press: small_press }] }).placements(0)
  expect placements.map(each => each.head) == [:right, :left, :left, :right]
  expect placements[0].box == Rect { x: 385, y: 150, width: 1500, height: 1000 }
}

test "creep may use up the inner margin, but no more" {
  innermost = Slot { signature: 1, layer: 1, side: :front }
  expect Plan(Job { ..quarto(), binding: :nested, pages: 16 }).place(innermost).creep == 21
  expect Plan(Job { ..quarto(), binding: :nested, pages: 17 }) fails TooMuchCreep {
    creep: 35,
    shortfall: 14,
  }
}

// The folds of each size that doesn't fit, and how much wider and taller its sheet has to be.
fn misfits_of(job: Job) -> List<(Int, Int, Int)> {
  _ = Plan(job) catch DoesNotFit(refusal) {
    return refusal.misfits.map(each => {
      (each.scheme.folds.size, each.shortfall.width, each.shortfall.height)
    })
  }

  []
}

test "trims count toward the size that has to fit" {
  expect misfits_of(Job { ..quarto(), trims: Trims { head: 10, foot: 20, face: 81 } })
    == [(2, 2, 0)]
}

test "only the sizes that are used have to fit" {
  cramped = Press { ..small_press, sheet: Extent { width: 2150, height: 3000 } }
  job = Job {
    ..quarto(),
    schemes: [
      Scheme { folds: [:top, :left], press: cramped },
      Scheme { folds: [:left], press: cramped },
    ],
  }

  expect misfits_of(Job { ..job, pages: 4 }) == [(1, 10, 0)]
  expect misfits_of(Job { ..job, pages: 8 }) == [(2, 10, 230)]
  expect misfits_of(Job { ..job, pages: 12 }) == [(2, 10, 230), (1, 10, 0)]
}

fn try_on_a_dummy(take job: Job) {
  plan = Plan(job)
  dummy.expect_good_books(plan.job, planned.steps(plan), planned.pages(plan))
}

test "every sequence of up to four folds makes a good book, by every method" {
  set_time_limit(120s)
  folds = List.filled_by(each(1..=4), _ => each(Edge.all))
  job = Job {
    pages: 1,
    page: Extent { width: 9, height: 2 },
    inner_margin: 8,
    trims: Trims { head: 1, foot: 0, face: 1 },
    bleed: each(0, 2),
    thickness: 1,
    binding: :gathered,
    schemes: [
      Scheme {
        folds,
        press: Press { ..small_press, method: each(Method.all), gripper: 3, margin: 1 },
      },
    ],
  }

  try_on_a_dummy(jobs.with_spare(job, 3, 1))
}

test "any small job makes a good book" (small: SmallJob) {
  set_time_limit(120s)
  try_on_a_dummy(small.job())
}

test "any small job with short signatures makes a good book" (small: SmallJob, shorts: Shorts) {
  set_time_limit(120s)
  try_on_a_dummy(jobs.with_shorts(small.job(), shorts))
}
