// Examples of searching.
import namematch { Candidate, Matcher, Score }
import ./samples { common_abbreviations, companies, matcher_with_tables, plain_search }

fn Matcher.found(self, query: Str, limit: Size = 10, min_score: Score = 0.0) -> List<Int> {
  @search(query, limit, min_score).map(candidate => Int(candidate.index))
}

test "a search returns the best names first" {
  matcher = Matcher(companies, common_abbreviations)
  query = "Paper Company, North Field"
  expect matcher.found(query) == [0, 2, 1, 3, 4]
  expect matcher.found(query, limit: 2) == [0, 2] and matcher.found(query, min_score: 0.9) == [0]
  expect matcher.search(query, limit: 1) == [
    Candidate { index: 0, name: companies[0], comparison: matcher.compare(query, companies[0]) },
  ]
}

test "a search may find nothing" {
  expect Matcher(companies).found(each("", "Unrelated")) == []
  expect Matcher(companies).found("Acme", limit: 0) == []
  expect Matcher([]).found("Acme") == []
}

test "in a search, equal scores keep the collection's order, and may equal the minimum" {
  matcher = Matcher(["Acme Ltd", "", "ACME", "Acme", "acme"])
  expect matcher.found("Acme", limit: 2) == [2, 3]
  expect matcher.found("Acme", min_score: 1.0) == [2, 3, 4]
}

test "a search finds a name by each kind of variation alone, in either direction" {
  (a, b) = each(
    ("Paper", "paper"),
    ("Paper", "Caper"),
    ("Northfield", "Southfield"),
    ("Northfield", "Nrthfeld"),
    ("Northfield", "Orthfiel"),
    ("Москва", "Моска"),
    ("P", "Paper"),
    ("NYC", "New York"),
    ("Corp", "Co"),
    ("BA", "Bank of America"),
    ("BankAmerica", "Bank of America"),
    ("AT&T", "ATT"),
    ("Northfeild", "North Field"),
    ("Morthfield", "North Field"),
    ("Man", "Manufacturing"),
    ("Manufactur", "Manufacturing"),
    ("Comp", "Company"),
    ("Мос", "Москва"),
  )

  (query, name) = each((a, b), (b, a))
  matcher = matcher_with_tables([name])
  score = matcher.compare(query, name).score
  expect matcher.search(query, min_score: score).map(candidate => candidate.name) == [name]

  // Duplicates are looked for in another way.
  both = matcher_with_tables([query, name])
  expect both.find_duplicates(both.compare(query, name).score).groups.size == 1
}

// "㊀" is a number, and has the key of the letter "一".
test "a number isn't mistaken for letters that have its key" {
  listed: List<Text> = ["㊀", "一", "㊀ Co", "一 Co"]
  names = each(listed, listed.reversed())
  matcher = Matcher(names, [("一 Co", "2 Company")])
  query = each("一番", "㊀", "2 Company")
  expect matcher.search(query) == plain_search(matcher, names, query)
  expect matcher.compare("㊀", "一").pairings.is_empty()
}
