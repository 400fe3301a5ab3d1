import system { FakeStdout }

test "the demo prints what README.md shows" {
  var stdout = FakeStdout.new()
  with Console = edit stdout { main() }
  expect stdout.out.utf8_lossy() == """
    suitcase                652 x 432 x 264 mm   ride the belt: it's a good size and shape
    suitcase, askew         652 x 433 x 264 mm   ride the belt: it's a good size and shape
    trailing strap          657 x 432 x 264 mm   use a tub: a strap or a handle could snag
    raised handle           652 x 432 x 273 mm   use a tub: a strap or a handle could snag
    ball                    350 x 349 x 353 mm   use a tub: it could roll
    duffel                  701 x 352 x 353 mm   use a tub: it could roll
    purse                   222 x 142 x 73 mm    use a tub: it's too small
    ski bag                 1451 x 224 x 154 mm  carry by hand: it's too long
    long, with a black end  620 x 432 x 264 mm   carry by hand: part of it may be unseen
    half out of view        432 x 427 x 264 mm   carry by hand: it runs out of the sensors' view
    all black               -                    carry by hand: nothing solid was seen

    """
}
