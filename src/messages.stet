// The words for standard error: why a job is refused, and the warnings that follow a plan.
import ./fit { Misfit }
import ./job { Job, TrimmedEdge }
import ./lengths { mm, size }
import ./plan { BleedAdvice, Plan, ReducedBleed, TooMuchCreep }
import ./press { Press, Shortfall }

fn shortfall_reason(press: Press, shortfall: Shortfall) -> Text {
  var problems = List<Text>()
  if shortfall.width > 0 { problems.push("is {mm(shortfall.width)} mm too wide") }
  if shortfall.is_gripper_only {
    margins = if press.method == :work_and_tumble { "margins" } else { "margin" }
    problems.push("intrudes on the gripped {margins} by {mm(shortfall.height)} mm")
  } else if shortfall.height > 0 {
    problems.push("is {mm(shortfall.height)} mm too tall")
  }

  enough = size(press.sheet.width + shortfall.width, press.sheet.height + shortfall.height)
  "the layout {problems.join(" and ")}. It would fit a sheet of {enough}"
}

// Why a size doesn't fit, for a refusal or a warning. If the job offers a choice of sizes, this
// says which one it's about.
pub fn misfit_reason(job: Job, misfit: Misfit) -> Text {
  reason = shortfall_reason(misfit.scheme.press, misfit.shortfall)
  if job.schemes.size == 1 { return reason }
  "for {misfit.scheme.page_count()}-page signatures, {reason}"
}

// An inner margin has to be narrower than its page.
pub fn creep_reason(job: Job, refusal: TooMuchCreep) -> Text {
  reason = "the innermost pages creep by {mm(refusal.creep)} mm, so the inner margin is {mm(refusal.shortfall)} mm too narrow"
  if refusal.creep < job.page.width { return reason }
  "{reason}. No inner margin can hold that, since a page is only {mm(job.page.width)} mm wide"
}

// A line for each edge where some page has no room for the whole bleed, and then how to make room.
pub fn bleed_warnings(plan: Plan, reduced: [ReducedBleed]) -> List<Text> {
  if reduced.is_empty() { return [] }
  edges = reduced.map(each => {
    "the {each.edge.name} has room for only {mm(each.least)} mm of bleed on some pages"
  })

  BleedAdvice { trims, misfits } = plan.bleed_advice()
  options = TrimmedEdge.all
    .filter(edge => trims.at(edge) != plan.job.trims.at(edge))
    .map(edge => "--{edge.name}-trim {mm(trims.at(edge))}")
  sheets = misfits.map(misfit => "with that change, {misfit_reason(plan.job, misfit)}")
  edges + ["{options.join(" ")} would hold all of the bleed"] + sheets
}
