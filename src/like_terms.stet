// Gathers terms that differ only in their scalars, so that s * D + t * D becomes (s + t) * D.
import ./common_factors { like_terms }
import ./expression { Expression }
import ./gathering { gathered }
import ./limits { is_compact }
import ./pricing { Pricer }
import ./terms { terms_of }

// Gathers a sum's compact terms where that pays. The result is at most `room` deep, if the sum is.
pub fn with_like_terms_gathered(
  take sum: Expression,
  room: Int,
  edit pricer: Pricer,
) -> Expression {
  groups = like_terms(terms_of(sum), pricer.declared, is_compact)
  if groups.is_empty() { sum } else { gathered(sum, groups, room, edit pricer) }
}
