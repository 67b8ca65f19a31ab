// All that a node keeps through a crash: how many rounds it has begun. It keeps no time, since it
// couldn't tell how long it had been down.

pub type RoundId = distinct Int

pub type Disk {
  rounds_begun: Int = 0,
  pub readonly issued: ProofOnly<List<RoundId>> = proof_only([]),
}
  claim every id in @issued { Int(id) <= @rounds_begun }
  // No method forgets an id.
  claim every method { (old @issued).is_prefix_of(@issued) }

pub fn Disk.new() -> Disk { Disk {} }

// The count is saved before the id is handed out, so no request can carry an id that a crash loses.
pub fn Disk.issue_round_id(edit self) -> RoundId {
  claim not (old @issued).has(result)
  claim @issued == old @issued + [result]

  @rounds_begun += 1
  id = RoundId(@rounds_begun)
  @issued = proof_only(@issued + [id])
  id
}

test "rounds are numbered from 1" {
  var disk = Disk.new()
  expect disk.issue_round_id() == RoundId(1)
  expect disk.issue_round_id() == RoundId(2)
}
