// Looks up each argument in a small list of suppliers, and explains the best match.
import namematch { Comparison, Matcher }

const suppliers: List<Text> = [
  "Northfield Paper Co",
  "Northfield Steel Company",
  "Southgate Paper Company",
  "International Bolt Makers",
  "The J. R. Whitlock Company",
  "Depot 12 Logistics",
  "Depot 13 Logistics",
]

const sample_queries: List<Text> = ["Paper Company, North Field", "IBM", "John Whitlok", "Depot 13"]

fn explain(comparison: Comparison) {
  for pairing in comparison.pairings {
    Console.print("          {pairing.left.text} = {pairing.right.text} ({pairing.variation.name})")
  }

  leftovers = comparison.left_leftovers + comparison.right_leftovers
  if not leftovers.is_empty() {
    Console.print("          left over: {leftovers.map(word => word.text).join(", ")}")
  }
}

fn look_up(queries: [Text]) {
  matcher = Matcher(suppliers, abbreviations: [("Co", "Company")], fillers: ["the", "of"])
  for query in queries {
    Console.print(query)
    candidates = matcher.search(query, limit: 2)
    if candidates.is_empty() { Console.print("  no match") }
    for place, candidate in candidates {
      Console.print("  {candidate.comparison.score.to_fixed(2)}  {candidate.name}")
      if place == 0 { explain(candidate.comparison) }
    }
  }
}

fn main() {
  queries = Env.args().map(arg => "{arg}")
  look_up(if queries.is_empty() { sample_queries } else { queries })
}
