// Runs PatchMatch from a coarse copy of the picture up to full size.
import random { Rng }
import ./field { Field, Match }
import ./guess
import ./level { Level, patch_area }
import ./palette
import ./votes

// A round is a sweep and then a blend. The coarse levels decide what goes where, and are cheap, so
// they get the most. This lists them from full size down, and the last number goes for the rest.
const rounds_by_level = [6, 10, 16, 24]

// Returns, for each row, the match that each of its hole pixels should be copied through.
pub fn choose_matches(take full_size: Level, seed: Int) -> List<List<Match>> {
  require full_size.source_count() > 0

  var finer_levels = List<Level>(), level = full_size
  while coarser(level) is some(half) { finer_levels.push(replace(edit level, half)) }

  var rng = random.new(seed), field = Field.scattered(level, edit rng)
  guess.paint(edit level)
  loop {
    rounds = rounds_by_level[min(finer_levels.size, rounds_by_level.size - 1)]
    refine(edit level, edit field, rounds, edit rng)
    level = finer_levels.pop() else return votes.elect(level, field)
    field = field.enlarged(level)
    votes.blend(edit level, field)
  }
}

// Returns the level at half the size, if that's worth starting from. It isn't once every patch can
// see scenery, since then there's nothing to gain, nor if the hole has swallowed most of the
// sources, or those with the colors that it needs.
fn coarser(level: Level) -> Level? {
  half = try level.halved()
  has_deep_hole = half.hole_in_patch.cells.has(patch_area)
  keeps_sources = half.source_count() * 16 >= level.source_count()
  if has_deep_hole and keeps_sources and palette.survives(level, half) { half } else { none }
}

fn refine(edit level: Level, edit field: Field, rounds: Int, edit rng: Rng) {
  // The first blend mustn't be of matches that have only been passed one way.
  field.sweep(level, :backward, edit rng)
  for round in 0..rounds {
    field.sweep(level, if round % 2 == 0 { :forward } else { :backward }, edit rng)
    votes.blend(edit level, field)
  }
}
