import ../dominoes/afternoon { Slam, slams }
import ../physics/plane { Point }

// The percentages when each player makes one hop, in the order of play.
fn percents(lengths: [Size]) -> List<Int> {
  hops = Player.all.map(player => {
    length = lengths[Int(player)]
    Hop { slam: Slam { ..slams[0], player }, from: Point(0, 0), to: Point(length, 0), length }
  })

  shares(hops).map(share => share.percent)
}

// These are 13.5%, 12.0%, 39.9% and 34.6%, so one of them has to be rounded the wrong way.
expect percents([113, 100, 333, 289]) == [13, 12, 40, 35]

// 10.4% mustn't be shown as less than 10.2%.
expect percents([104, 102, 391, 403]) == [11, 10, 39, 40]
