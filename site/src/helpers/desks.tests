// Deals a desk without the page, for a test that needs to know what's on it.
import ../cases/cases { cases }
import ../rules/deal { Deal }
import ../rules/dealer

// The desk that an address names, so cases count from 1. Without a desk, it's the case's first.
pub fn deal_of(case: Int, desk: Int? = none) -> Deal {
  seed = desk else cases[case - 1].first_seed
  dealer.deal(cases[case - 1].recipe(), seed) else panic("no deal")
}
