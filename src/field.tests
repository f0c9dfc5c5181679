import ./plain/field as plain
import ./samples { Wide }
import ./twins { any_snap, expect_same_matches, levels_of }

type Height = Int where 15 <= it <= 26

test "a field is scattered and enlarged as in the plain version" (
  width: Wide,
  height: Height,
  seed: u8,
) {
  (fine, fine_model) = levels_of(any_snap(width, height, seed))
  model = fine_model.halved() else return
  hole = fine.hole.halved()
  coarse = Level(fine.canvas.halved(hole), hole)
  if coarse.source_count() == 0 { return }

  var rng = random.new(seed), model_rng = random.new(seed)
  (field, model_field) = (scattered(coarse, edit rng), plain.Field.scattered(model, edit model_rng))
  expect_same_matches(field, model_field)
  expect_same_matches(enlarged(field, coarse, fine), model_field.enlarged(fine_model))
}
