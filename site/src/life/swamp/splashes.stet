// The ripples, spray and bubbles that the fish and the heron make.
part of swamp

fn Swamp.splash(edit self, at: Vec2, reach: F32, drops: Int) {
  // Whatever makes the splash, none of its spray comes up through a leaf.
  claim before specks.drop(from, _, _) {
    every leaf in old @leaves.all { not leaf.is_over(to_across(from.x)) }
  }

  @rings.push(Ring { at, reach })
  if @peril().shelters(to_across(at.x)) { return }
  for _ in 0..drops { @specks.push(specks.drop(at, 14 + reach * 0.5, edit @rng)) }
}

// A rising fish lets out its stale air, so a rise leaves a pillar of bubbles behind it.
fn Swamp.exhale(edit self) {
  for fish in @school.fish {
    if fish.diver.is_rising() and @rng.below(22) == 0 {
      @specks.push(specks.bubble(fish.seen_at(), edit @rng))
    }
  }
}
