// Addresses that several screens link to.
import ../../src/rounds { Round }

// It names the round, so it leads to the same results once that has closed.
pub fn result_address(round: Round, feature_id: Str) -> Href {
  "/results/{feature_id}?round={round.number}"
}
