// Laws that relate several calls. This file is only here for its proofs.
import ./namematch { Matcher }

pub proof fn swapping_keeps_the_score(matcher: Matcher, a: Str, b: Str) {
  claim if matcher.compare(a, b) returns forward {
    if matcher.compare(b, a) returns backward { identical(forward.score, backward.score) }
  }
}
