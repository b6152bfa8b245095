// A model of the printed text: what the summary, the refusals and the warnings should say. It calls
// nothing of the program's.
import ../geometry { Extent }
import ../job { Job, Scheme }
import ../press { Press }
import ./dummy { Printed, pages_in }
import ./model

// A length as the plan's sentences give it.
pub fn mm(microns: Int) -> Text {
  fraction = "{(microns % 1000).zero_pad(3)}"
  places = if microns % 10 != 0 { 3 } else if microns % 100 != 0 { 2 } else { 1 }
  if microns % 1000 == 0 { "{microns / 1000}" } else { "{microns / 1000}.{fraction[..places]}" }
}

fn size(extent: Extent) -> Text { "{mm(extent.width)} x {mm(extent.height)} mm" }

fn press_lines(press: Press) -> List<Text> {
  method = match press.method {
    :sheetwise => "sheetwise, 1 copy"
    :work_and_turn => "work-and-turn, 2 copies"
    :work_and_tumble => "work-and-tumble, 2 copies"
  }

  ["Sheet   {size(press.sheet)}", "Method  {method} per sheet"]
}

// What the summary should say of the bleed in these tables.
pub fn bleed_lines(job: Job, signatures: [List<Printed>]) -> List<Text> {
  if job.bleed == 0 { return [] }
  edges = model.reduced_edges(job, signatures).map(((edge, least)) => "{edge} {mm(least)} mm")
  if edges.is_empty() { return ["Bleed   {mm(job.bleed)} mm"] }
  ["Bleed   {mm(job.bleed)} mm, cut short on some pages: {edges.join(", ")}"]
}

// The summary that should come before these tables, as the reader collects it.
pub fn summary_for(job: Job, signatures: [List<Printed>]) -> List<Text> {
  sizes = model.signature_sizes(job)
  blanks = sizes.sum() - job.pages
  padding = if blanks > 0 { " and {blanks.with_noun("blank", "blanks")}" } else { "" }
  book = "Book    {job.pages.with_noun("page", "pages")}{padding}, "
    + "in {sizes.size.with_noun("signature", "signatures")}"
  page = ["Page    {size(job.page)}"] + bleed_lines(job, signatures)
  creep = "Creep   up to {mm(model.greatest_creep(job))} mm"
  match model.used_schemes(job) {
    [only] => ["{book} of {sizes[0]} pages"] + page + press_lines(only.press) + [creep]
    // Each size of a mixed book has its sheet and method in its own block, after the summary.
    mixed => [book] + page + [creep] + mixed.flat_map(scheme => press_lines(scheme.press))
  }
}

// Why a size is refused on its sheet, or none if it fits.
fn misfit_reason(job: Job, scheme: Scheme) -> Text? {
  sheet = scheme.press.sheet
  needed = model.smallest_sheet(job, scheme)
  (width, height) = (needed.width - sheet.width, needed.height - sheet.height)
  var problems = List<Text>()
  if width > 0 { problems.push("is {mm(width)} mm too wide") }
  if height > model.height_for_gripper(job, scheme) {
    problems.push("is {mm(height)} mm too tall")
  } else if height > 0 {
    plural = if scheme.press.method == :work_and_tumble { "s" } else { "" }
    problems.push("intrudes on the gripped margin{plural} by {mm(height)} mm")
  }

  if problems.is_empty() { return none }
  which = if job.schemes.size > 1 { "for {pages_in(scheme.folds)}-page signatures, " } else { "" }
  enough = Extent {
    width: max(needed.width, sheet.width),
    height: max(needed.height, sheet.height),
  }

  "{which}the layout {problems.join(" and ")}. It would fit a sheet of {size(enough)}"
}

// A reason for each size that's used and doesn't fit.
pub fn misfit_reasons(job: Job) -> List<Text> {
  model.used_schemes(job).filter_map(scheme => misfit_reason(job, scheme))
}

// Why a job is refused for creep, if a wider inner margin would do.
pub fn creep_reason(creep: Int, lack: Int) -> Text {
  "the innermost pages creep by {mm(creep)} mm, so the inner margin is {mm(lack)} mm too narrow"
}

pub fn as_refusals(lines: [Text]) -> Text {
  lines.map(line => "impose: refused: {line}\n").join("")
}

pub fn as_warnings(lines: [Text]) -> Text {
  lines.map(line => "impose: warning: {line}\n").join("")
}

// The warnings that should follow these tables.
pub fn warnings_for(job: Job, signatures: [List<Printed>]) -> Text {
  edges = model.reduced_edges(job, signatures).map(((edge, least)) => {
    "the {edge} has room for only {mm(least)} mm of bleed on some pages"
  })

  if edges.is_empty() { return "" }
  var wider = job, advice = ""
  if job.trims.head < job.bleed {
    wider.trims.head = job.bleed
    advice.add("--head-trim {mm(job.bleed)} ")
  }

  if job.trims.foot < job.bleed {
    wider.trims.foot = job.bleed
    advice.add("--foot-trim {mm(job.bleed)} ")
  }

  if job.trims.face < job.bleed {
    wider.trims.face = job.bleed
    advice.add("--face-trim {mm(job.bleed)} ")
  }

  sheets = misfit_reasons(wider).map(reason => "with that change, {reason}")
  as_warnings(edges + ["{advice}would hold all of the bleed"] + sheets)
}
