import ../dominoes/afternoon { Slam, slams }
import ../physics/plane { Point }

// The shares when each player makes one hop, in the order of play.
fn shares_of(lengths: [Size]) -> List<Share> {
  hops = Player.all.map(player => {
    length = lengths[Int(player)]
    Hop { slam: Slam { ..slams[0], player }, from: Point(0, 0), to: Point(length, 0), length }
  })

  shares(hops)
}

fn percents(lengths: [Size]) -> List<Int> { shares_of(lengths).map(share => share.percent) }

// These are 13.5%, 12.0%, 39.9% and 34.6%, so one of them has to be rounded the wrong way.
expect percents([113, 100, 333, 289]) == [13, 12, 40, 35]

// 10.4% mustn't be shown as less than 10.2%.
expect percents([104, 102, 391, 403]) == [11, 10, 39, 40]

test "in a tie, the spare point goes to the earlier player, and the spare tenth to the longer ride" {
  // The journey is just 10 inches, so a point is a tenth, and the first two tie in both.
  lengths: List<Size> = [21, 148, 26, 59]
  expect percents(lengths) == [9, 58, 10, 23]
  expect shares_of(lengths).map(share => share.length.tenths) == [8, 59, 10, 23]
}
