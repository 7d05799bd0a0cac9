import system { FakeDisk }
import ./player { Player }

with Fs, Disk, FileInfo, FileControl = FakeDisk.new()

test "the page of rules gives each one's name and form" {
  var player = Player.new()
  rows = player.press("?").lines().filter(row => row.contains("From ")).map(row => row.trim())
  expect rows.join("\n") == """
    ∧ intro        From A and B, get A ∧ B.
    ∧ elim         From A ∧ B, get A, or get B.
    ∨ intro        From A, get A ∨ B, or get B ∨ A.
    ∨ elim         From A ∨ B and boxes [A … C] and [B … C], get C.
    → intro        From a box [A … B], get A → B.
    → elim         From A → B and A, get B.
    ¬ intro        From a box [A … ⊥], get ¬A.
    ¬ elim         From ¬A and A, get ⊥.
    ⊥ elim         From ⊥, get anything.
    ¬¬ elim        From ¬¬A, get A.
    contradiction  From a box [¬A … ⊥], get A.
    repeat         From A, get A.
    """
}

test "the page of rules says what each mark means" {
  var player = Player.new()
  expect player.press("?")
    .contains("✓ proved    ? follows, but from a line that isn't proved    ✗ doesn't follow")
}
