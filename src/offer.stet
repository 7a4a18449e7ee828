// Decides what `fit` offers. Its answer describes that, and `--pipeline` prints it.
import ./pipeline { Bits, Pipeline }
import ./search { Search }

pub type Offer =
  | no_fit
  | fitted(Pipeline)  // No sizes were listed.
  | sized(fit: Pipeline, at_sizes: Pipeline)
  | no_fit_at_sizes(fit: Pipeline, different_sizes: Int)

// `fit` is what the search found, and `sizes` is none unless the user listed some.
pub fn Offer.choose(search: Search, fit: Pipeline?, sizes: List<Bits>?) -> Offer {
  // Once sizes are listed, nothing but the fit at those sizes is offered.
  claim result.pipeline()
    == if fit is some(found) and sizes is some(listed) {
      search.at_sizes(found, listed)
    } else {
      fit
    }

  found = fit else return :no_fit
  listed = sizes else return :fitted(found)
  sized = search.at_sizes(found, listed) else return :no_fit_at_sizes(found, Set.of(listed).size)
  :sized(found, sized)
}

// Returns the pipeline that the user should use, or none if none was found.
pub fn Offer.pipeline(self) -> Pipeline? {
  match self {
    :fitted(offered) | :sized(_, offered) => offered
    :no_fit | :no_fit_at_sizes(_, _) => none
  }
}
