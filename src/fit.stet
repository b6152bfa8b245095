// Finds whether each size that a job uses fits its sheet, and where its form then lies.
import ./geometry { Rect }
import ./job { Job, Scheme }
import ./press { Shortfall }

// One size of signature, set up on its sheet. `form` is where it lies, as seen from its front.
pub data Setup { scheme: Scheme, form: Rect }

// A size that the book uses, and what its sheet lacks.
pub data Misfit { scheme: Scheme, shortfall: Shortfall }

// Each size that the book uses is in one list or the other, from the largest down.
pub data Fit { setups: List<Setup>, misfits: List<Misfit> }

pub spec fn is_misfit(job: Job, scheme: Scheme) -> Bool {
  needs = scheme.press.needed_sheet(job.form_extent(scheme))
  scheme.press.sheet.width < needs.width or scheme.press.sheet.height < needs.height
}

pub fn Fit.new(job: Job) -> Fit {
  claim never panics
  claim result.misfits.map(misfit => misfit.scheme)
    == job.used_schemes().filter(scheme => is_misfit(job, scheme))
  claim result.misfits.size > 0 or result.setups.map(setup => setup.scheme) == job.used_schemes()
  claim result.misfits.size > 0 or every run in job.book().runs {
    any setup in result.setups { setup.scheme.leaf_count() == run.size }
  }

  claim every misfit in result.misfits {
    press.is_shortfall(misfit.shortfall, misfit.scheme.press, job.form_extent(misfit.scheme))
      and is_misfit(job, misfit.scheme)
  }

  claim every setup in result.setups {
    job.is_form(setup.scheme, setup.form) and press.is_workable(setup.scheme.press, setup.form)
  }

  book = job.book()
  var setups = List<Setup>(), misfits = List<Misfit>()
  used = job.schemes.filter(scheme => book.uses(scheme.leaf_count()))
  prove every run in book.runs {
    any scheme in used { scheme.leaf_count() == run.size }
  }

  for at, scheme in used {
    invariant misfits.map(misfit => misfit.scheme)
      == used[..at].filter(each => is_misfit(job, each))
    invariant misfits.size > 0 or setups.map(setup => setup.scheme) == used[..at]
    invariant every misfit in misfits {
      press.is_shortfall(misfit.shortfall, misfit.scheme.press, job.form_extent(misfit.scheme))
        and is_misfit(job, misfit.scheme)
    }

    invariant every setup in setups {
      job.is_form(setup.scheme, setup.form) and press.is_workable(setup.scheme.press, setup.form)
    }

    form = scheme.press.lay(job.form_extent(scheme)) catch shortfall {
      misfits.push(Misfit { scheme, shortfall })
      continue
    }

    setups.push(Setup { scheme, form })
  }

  Fit { setups, misfits }
}
