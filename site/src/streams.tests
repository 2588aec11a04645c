import ./fixtures { layers }

test "at every depth, the streams carry all that was poured" {
  shape = Shape { rows: 2, columns: 5 }
  streams = through_slab(shape, Tracing([1, 4, 4, 0, 5], layers(".o... ..o..")))
  y = row_top(0) + cell_height * each(0.25, 0.75, 1.25, 1.75, 2.25)
  expect streams.filter(stream => stream.from.y < y < stream.to.y).sum(stream => stream.drops) == 14
}
