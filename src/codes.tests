fn code_of(scheme: Scheme, rank: Size) -> List<u8> {
  var out = List<u8>()
  scheme.put(rank, edit out)
  out
}

test "the codes, worked by hand" {
  scheme = Scheme { short_count: 253 }
  expect code_of(scheme, 252) == [252]
  expect code_of(scheme, 253) == [253, 0]
  expect code_of(scheme, 764) == [254, 255]
  expect code_of(scheme, 765) == [255, 0]
  expect code_of(scheme, 893) == [255, 0x80, 1]
}

test "ranks read back, at the edges of each length" (short_count: u8, other: Size) {
  scheme = Scheme { short_count }
  var ranks: List<Size> = [other]
  for edge in [Int(short_count), scheme.first_escaped(), scheme.first_escaped() + 128] {
    for rank in max(edge - 1, 0)..=edge + 1 { ranks.push(rank) }
  }

  codes = ranks.flat_map(rank => code_of(scheme, rank))
  var at = 0
  for rank in ranks { expect scheme.read(codes + [0], edit at) == rank }
  expect at == codes.size
}

test "no scheme takes fewer bytes than the one that's chosen" {
  uses = List.filled_by(each(0, 200, 900, 3000), rank => 1 + 500 / (rank + 1))
  chosen = coded_size(Scheme.best_for(uses), uses)
  for n in 0..=255 {
    expect chosen <= coded_size(Scheme { short_count: u8(n) }, uses)
  }
}

fn coded_size(scheme: Scheme, uses: [Int]) -> Int {
  var total = 0
  for rank, count in uses { total += count * code_of(scheme, rank).size }
  total
}
