import codec
import random
import ./samples { boxed, boxes, loose_clues, mirrored, rotated, rows }

// A slow model, which shares nothing with the code: it turns the page, and compares the pictures.
fn looks_the_same(a: Grid, b: Grid) -> Bool {
  images(a).any(image => image.clues == b.clues and covers(image, b) and covers(b, image))
}

fn covers(a: Grid, b: Grid) -> Bool {
  b.regions.all(wanted => a.regions.any(region => Set.of(region) == Set.of(wanted)))
}

fn images(original: Grid) -> List<Grid> {
  var found = List<Grid>(), page = copy original
  for _ in 0..4 {
    page = redrawn(page, rotated)
    found.push(page)
    found.push(redrawn(page, mirrored))
  }

  found
}

// Draws each region as a picture of its own, and does the same to it as to the clues.
fn redrawn(original: Grid, turn: fn(Rows) -> Rows) -> Grid {
  side = original.side()
  regions = original.regions.map(region => {
    picture = turn(List.filled_by(side, row => {
      List.filled_by(side, column => if region.has((row, column)) { 1 } else { 0 })
    }))

    all_cells(side).filter(((row, column)) => picture[row][column] == 1)
  })

  Grid(turn(original.clues), regions)
}

fn all_cells(side: Size) -> List<Cell> { List.filled_by(side * side, i => (i / side, i % side)) }

fn random_grid(edit rng: random.Rng, side: Size, region_count: Size) -> Grid {
  var clues = List.filled_by(side, _ => List.filled_by(side, _ => rng.below(side + 1)))
  clues[rng.below(side)][rng.below(side)] = blank
  regions = List.filled_by(region_count, _ => {
    var cells = all_cells(side)
    rng.shuffle(edit cells)
    copy cells[..side]
  })

  Grid(clues, regions)
}

type Side = Int where 1 <= it <= 9

test "rotating or mirroring a grid keeps its fingerprint" (seed: u64, side: Side) {
  var rng = random.new(seed)
  original = random_grid(edit rng, side, rng.below(4))
  for image in images(original) {
    expect fingerprint_of(image) == fingerprint_of(original)
    claim is_same_grid(original, image)
  }
}

// Grids of side 2 are so few that many of these pairs match.
test "fingerprints match exactly when the grids look the same" (seed: u64) {
  var rng = random.new(seed)
  grids = List.filled_by(12, _ => random_grid(edit rng, 2, rng.below(3)))
  for a in grids {
    for b in grids {
      expect (fingerprint_of(a) == fingerprint_of(b)) == looks_the_same(a, b)

      // The proof rests on `is_same_grid`, so check that it means what it should.
      claim is_same_grid(a, b) == looks_the_same(a, b)
    }
  }
}

test "the order of the regions doesn't matter, and nor does listing one twice" {
  relisted = boxes().reversed().map(box => box.reversed()) + [boxes()[0]]
  expect fingerprint_of(Grid(rows(loose_clues), relisted)) == fingerprint_of(boxed(loose_clues))
}

test "the same clues with other regions are another grid" {
  expect fingerprint_of(Grid(rows(loose_clues), [])) != fingerprint_of(boxed(loose_clues))
}

test "fingerprints are worked out as the saved ones were" {
  expect codec.hex(fingerprint_of(boxed(loose_clues)))
    == "6b41ff985757b2cf25f11279d271f21306768cd37b0eab815a59f8072c05ce55"
}
