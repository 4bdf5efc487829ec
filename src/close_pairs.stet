// Finds the pairs of names that could reach a score, without looking at every pair. index.stet does
// that for one query. This first works out which words of a whole collection can be linked, which
// only pays when every name is a query. Every kind of link in links.stet needs a way to be found
// here.

part network

import ./grouping { Pair }
import ./index { Identity, identity_of }
import ./links { Percent, Span }
import ./lists { once_each }
import ./names { Name, Term, weight_of }
import ./run_links
import ./scoring { Worth }
import ./table_links
import ./vocabulary { Vocabulary }
import ./word_links

// How many steps a name's lookup may take in the first round, and how many times more in each round
// than in the last. Every round starts with a pass over the whole network, so small values waste
// passes. Large ones let a costly name go before the cheap ones that could have found it. Neither
// changes an answer, and test/duplicates.stet takes about as long with a budget from 4 to 4,096, or
// a growth from 2 to 256.
const default_first_budget = 64
const budget_growth = 8

// Calls `visit` once with each pair that scores above 0 and at least `min_score`, and a few others.
//
// Either name of a pair can find the other, but not always as cheaply. "PAYPAL ACME" has a rare
// word to go by, while "PAYPALACME" leads to every name with "PAYPAL". So a name waits if its
// lookup would take more steps than the budget, which grows with each round. By its turn, the names
// that were cheaper are out of the network.
pub fn for_each(
  names: [read Name],
  min_score: F64,
  visit: fn(Pair),
  first_budget: Size = default_first_budget,
) {
  require first_budget > 0

  var network = Network(names), budget = first_budget
  var waiting: List<Size> = List.filled_by(names.size, index => index)
  while not waiting.is_empty() {
    network.start_round()
    for index in waiting {
      terms = names[index].terms
      is_telling = telling_words(terms, network.reaches(index, terms.size), min_score)
      others = network.linked_names(index, is_telling, min_score, budget) else continue
      network.for_close_names(index, others, min_score, other => visit(Pair(index, other)))
      network.is_done[index] = true
    }

    waiting.retain(index => not network.is_done[index])
    budget *= budget_growth
  }
}

// Takes out the names that are done, and any partner that only they had, and counts the reaches.
fn Network.start_round(edit self) {
  for edit part in @parts { part.names.retain(name => not @is_done[name]) }
  counts = @parts.map(part => part.names.size)
  for edit part in @parts {
    part.partners.retain((other, _) => counts[other] > 0)
    part.reach = 0
    for other, _ in part.partners { part.reach += counts[other] }
  }
}

// For each word of the name at `index`, the reach of all the parts that it's in.
fn Network.reaches(self, index: Size, word_count: Size) -> List<Int> {
  var reaches = List.filled(word_count, 0)
  for place in @places[index] {
    for at in place.span.from..place.span.to { reaches[at] += @parts[place.part].reach }
  }

  reaches
}

// Marks enough of a name's words that one of them has to be linked for it to reach `min_score`.
// That leaves out the words that reach the most names. Those are usually the lightest, but a rare
// word may begin with a common one.
fn telling_words(terms: [Term], reaches: [Int], min_score: F64) -> List<Bool> {
  var is_telling = List.filled(terms.size, true), left_out = 0
  total = weight_of(terms)
  for at in List.filled_by(terms.size, at => at).sorted_by(at => -reaches[at]) {
    // At best these words are linked with their equals, and the other name has no more.
    weight = left_out + terms[at].weight
    if Worth(100, weight, weight).ceiling(total + weight) >= min_score { continue }
    left_out = weight
    is_telling[at] = false
  }

  is_telling
}

// The names that aren't done and can be linked with a marked word of the one at `index`, by a link
// that doesn't itself rule out `min_score`. Returns none if that takes more steps than `budget`.
fn Network.linked_names(
  self,
  index: Size,
  is_marked: [Bool],
  min_score: F64,
  budget: Size,
) -> List<Size>? {
  marked = @places[index].filter(place => is_marked[place.span.from..place.span.to].has(true))
  var reached = List<Size>(), steps = 0
  for part in once_each(marked.map(place => place.part)) {
    own = @parts[part]
    rest = @weights[index] - own.weight
    steps += own.partners.size
    if steps > budget { return none }
    for id, similarity in own.partners {
      // At best the rest of the name is linked with its equal, and the other name has no more.
      other = @parts[id]
      best = Worth(similarity, own.weight, other.weight).plus(Worth(100, rest, rest))
      if best.ceiling(own.weight + other.weight + 2 * rest) < min_score { continue }
      reached.push(id)
      steps += other.names.size
    }
  }

  if steps > budget { return none }
  var found = Set<Size>()
  for part in reached {
    for name in @parts[part].names {
      if name != index and not @is_done[name] { found.add(name) }
    }
  }

  found.into_list()
}

// Calls `visit` with each of `others` whose links with the name at `index` could reach `min_score`.
fn Network.for_close_names(
  edit self,
  index: Size,
  others: [Size],
  min_score: F64,
  visit: fn(Size),
) {
  part_count = others.sum(other => @parts_of[other].size)
  var linked = List<Size>()
  for place in @places[index] {
    own = @parts[place.part]
    own.for_partners(others, @parts_of, part_count, (part, similarity) => {
      if @worths[part].agreement == 0 { linked.push(part) }
      @worths[part] = @worths[part].plus(Worth(similarity, own.weight, @parts[part].weight))
    })
  }

  for other in others {
    var total = Worth {}
    for part in @parts_of[other] { total = total.plus(@worths[part]) }
    if total.ceiling(@weights[index] + @weights[other]) >= min_score { visit(other) }
  }

  for part in linked { @worths[part] = Worth {} }
}

// Calls `visit` once with each partner that these names have, and perhaps with others. The names
// have `part_count` parts in all, and a word that begins thousands has far more partners.
fn Part.for_partners(
  self,
  names: [Size],
  parts_of: [List<Size>],
  part_count: Int,
  visit: fn(Size, Percent),
) {
  if @partners.size <= part_count {
    for part, similarity in @partners { visit(part, similarity) }
    return
  }

  for part in once_each(names.flat_map(name => parts_of[name])) {
    if @partners.get(part) is some(similarity) { visit(part, similarity) }
  }
}
