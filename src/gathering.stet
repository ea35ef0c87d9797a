// Takes common factors out of a sum of any length, starting with the one that saves most.
import ./common_factors { groups_of }
import ./cost { Count }
import ./expression { Expression }
import ./groups { Group }
import ./limits { longest_common_factor }
import ./pricing { Priced, Pricer, fits }
import ./terms { Term, grouped_like, in_a_row, terms_of }

// Offers `best` with common factors taken out of its terms.
pub fn offer_factors(edit best: Priced, room: Int, edit pricer: Pricer) {
  if pricer.is_spent() { return }
  groups = groups_of(terms_of(best.expression), longest_common_factor, pricer.declared)
  shorter = gathered(best.expression, groups, room, edit pricer)
  _ = pricer.offer(edit best, shorter, room)
}

// Each term loses at most one group's factor. The result is at most `room` deep, if the sum is.
pub fn gathered(sum: Expression, groups: [Group], room: Int, edit pricer: Pricer) -> Expression {
  terms = terms_of(sum)
  var mergers = List<Merger>()
  for group in groups {
    if pricer.is_spent() { break }
    if merger_of(worth_merging(group, terms, edit pricer), terms, edit pricer) is some(merger) {
      mergers.push(merger)
    }
  }

  mergers.sort_by(merger => -merger.saving)

  var slots = terms.map(term => some(term)), used = Set<Size>()
  for Merger { group, .. } in mergers {
    members = group.members.filter(member => not used.has(member.at))
    merger = merger_of(Group { side: group.side, members }, terms, edit pricer) else continue
    var next = copy slots
    for member in members { next[member.at] = none }
    next[members[0].at] = merger.term
    if fits(grouped_like(sum, next).signed(), room) {
      slots = next
      used.extend(members.map(member => member.at))
    }
  }

  grouped_like(sum, slots).signed()
}

// The members that are cheaper to add without the common factor. In A * v + B * v + U * V' * v, the
// last is better left alone.
fn worth_merging(group: Group, terms: [Term], edit pricer: Pricer) -> Group {
  var members = group.members.filter(member => {
    pricer.is_cheaper_to_add(member.rest.expression, terms[member.at].expression)
  })

  members.dedup_by(member => member.at)
  Group { side: group.side, members }
}

data Merger { group: Group, term: Term, saving: Count }

// It's none unless the members count less as one term.
fn merger_of(take group: Group, terms: [Term], edit pricer: Pricer) -> Merger? {
  if group.members.size < 2 { return none }
  apart = in_a_row(group.members.map(member => terms[member.at]))
  merged = group.merged(group.members[0].common, in_a_row(group.members.map(member => member.rest)))
  (before, after) = (try pricer.planned(apart.expression), try pricer.planned(merged.expression))
  if after.cost >= before.cost { return none }
  term = Term { expression: after.expression, is_negative: merged.is_negative }
  Merger { group, term, saving: before.cost - after.cost }
}
