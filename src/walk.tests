import ./helpers { parse }

test "an empty capture has no pieces" {
  capture = parse("process 1 idle\nregion 0 1000 unused\nend")
  expect Walk(capture).in_use() == Amount {}
  expect Walk(capture).count() == 0
}

test "a walk finds sharers, aliases and parts of large pages" {
  capture = parse("""
    process 9 game
    region 0 10000 heap
    ram 0 40000 16K
    region 10000 20000 unused
    region 20000 30000 mirror
    ram 20000 41000 4K
    process 2 ads
    region 0 10000 heap
    ram 5000 41000 4K
    swap 6000 41000 4K
    end
    """)
  expect Walk(capture).in_use() == Amount { ram: 16384, swap: 4096 }
  expect Walk(capture).map(piece => (piece.region, piece.virtual, piece.users, piece.share())) == [
    (0, 0x5000, 2, 2048),
    (0, 0x6000, 1, 4096),
    (1, 0, 1, 4096),
    (1, 0x1000, 2, 2048),
    (1, 0x2000, 1, 8192),
    (3, 0x20000, 2, 0),
  ]
}
