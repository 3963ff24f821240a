import random
import ./image { Layout }
import ./kernel { Side }

type ShortSide = Int where 1 <= it <= 100

test "the pixels are the same however many runs there are" (
  from: ShortSide,
  to: ShortSide,
  runs: ShortSide,
  layout: Layout,
  seed: u32,
) {
  var rng = random.new(seed)
  pixels = List.filled_by(7 * from * layout.channels, _ => u8(rng.below(256)))
  source = Image(Dimensions(7, from), layout, pixels)
  target = Dimensions(3, to)
  expect scale_in_runs(source, target, min(runs, to)) == scale_in_runs(source, target, 1)
}

fn runs_for(source_side: Side, target_height: Side) -> Int {
  dimensions = Dimensions { width: source_side, height: source_side }
  source = Image(dimensions, :gray, List.filled(source_side * source_side, u8(0)))
  run_count(source, Dimensions { width: 1, height: target_height })
}

test runs_for {
  100, 50   => 1
  600, 1    => 1
  600, 9    => 2
  600, 150  => 4
  600, 1600 => 12
}
