import system { FakeLog, FakeStdout }

test "the guide is paged, shared and joined again" {
  var stdout = FakeStdout.new()
  code = with Console = edit stdout, Log = FakeLog.new() { main() }
  expect code == 0
  expect stdout.out.utf8_lossy() == """
    In pages of 10 KB:
      piece 0, 7 KB
        Field guide: Birds, [piece 2]
        Birds: [piece 1], Wren
        Wren
      piece 1, 10 KB
        Heron: Photo
        Photo: Caption
        Caption
      piece 2, 10 KB
        Trees: Oak, Rowan
        Oak
        Rowan
    For two editors:
      piece 0, 11 KB
        Field guide: [piece 1], Trees
        Trees: Oak, Rowan
        Oak
        Rowan
      piece 1, 16 KB
        Birds: Heron, Wren
        Heron: Photo
        Photo: Caption
        Caption
        Wren
    In pages of 6 KB:
      Photo and Caption must stay together, and need 7 KB
    Joined again, it's the same.

    """
}
