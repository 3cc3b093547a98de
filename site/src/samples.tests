import ./coaster { Coaster }
import ./outline { Outline }

test "each sample shows both a chain and a lowered hill, with a limit of 10 m" {
  fixes =
    Coaster(Outline(each(Sample.all).drawing()), 10_000).track.hills.map(hill => hill.fix(10_000))
  expect fixes.has(:chain) and fixes.has(:lower)
}

test "a doodle has several hills, and some need correcting" (seed: u32) {
  hills = Coaster(Outline(doodle(seed)), 10_000).track.hills
  expect hills.size >= 3 and hills.any(hill => hill.needed > 0)
}
