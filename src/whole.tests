import ../tests/helpers/pictures { MediumSide, noisy }
import ./image { Dimensions, Layout }

test "the pixels are the same however many runs there are" (
  from: MediumSide,
  to: MediumSide,
  runs: MediumSide,
  layout: Layout,
  seed: u32,
) {
  source = noisy(Dimensions(7, from), layout, :any_level, seed)
  (columns, rows) = (kernel.for_axis(7, 3), kernel.for_axis(from, to))
  expect scale_in_runs(source, columns, rows, min(runs, to))
    == scale_in_runs(source, columns, rows, 1)
}
