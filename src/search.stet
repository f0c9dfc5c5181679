// Runs PatchMatch from a coarse copy of the picture up to full size.
import random { Rng }
import ./bitmap { Bitmap }
import ./blend { Votes }
import ./field { Field, is_sound }
import ./guess
import ./level { Level }
import ./sweep { Direction, Sweeper }

// A round is a sweep and then a blend. The coarse levels decide what goes where, and are cheap, so
// they get the most. This lists them from full size down, and the last number goes for the rest.
const rounds_by_level = [6, 10, 16, 24]

// Finds a source for each target. It paints the level's hole as it goes.
pub fn find_matches(edit level: Level, seed: Int) -> Field {
  require level.source_count() > 0
  claim level.is_repainting_of(old level) and is_sound(result, level.targets)

  var rng = random.new(seed)
  search(edit level, 0, edit rng)
}

// `depth` is how many times the picture has been halved.
fn search(edit level: Level, depth: Int, edit rng: Rng) -> Field {
  claim level.is_repainting_of(old level) and is_sound(result, level.targets)

  inherited = inherit(level, depth, edit rng)
  is_coarsest = inherited is none
  var matches = inherited else field.scattered(level, edit rng)
  var sweeper = Sweeper(level)
  var votes = Votes.count(level, matches)
  var repainted = Bitmap.blank(level.hole.width, level.hole.height)
  if is_coarsest {
    guess.paint(edit level)
  } else {
    votes.blend(edit level, matches, edit repainted)
  }

  // The first blend mustn't be of matches that have only been passed one way. This sweep also works
  // out all of the costs.
  votes.amend(level, sweeper.sweep(edit matches, level, level.hole, :backward, rng.next()))
  repainted.words.fill(0)
  rounds = rounds_by_level[min(depth, rounds_by_level.size - 1)]
  for round in 0..rounds {
    // Only the hole has been repainted, and every offset leads to a source.
    invariant level.is_repainting_of(old level) and is_sound(matches, level.targets)

    direction: Direction = if round % 2 == 0 { :forward } else { :backward }
    changes = sweeper.sweep(edit matches, level, repainted, direction, rng.next())

    // Only the matches are used after the last round, so it needs no blend.
    if round == rounds - 1 { break }
    votes.amend(level, changes)
    votes.blend(edit level, matches, edit repainted)
  }

  matches
}

// Searches the coarser levels, if any is worth starting from, and returns their matches enlarged.
fn inherit(level: Level, depth: Int, edit rng: Rng) -> Field? {
  claim if result is some(matches) { is_sound(matches, level.targets) }

  var half = try level.coarser()
  matches = search(edit half, depth + 1, edit rng)
  field.enlarged(matches, half, level)
}
