// Where the table and the cup are at a given playhead. The table's tilt is exaggerated, and the
// cup's hops are to scale.
import ../paint/easing { arc, shudder }
import ../paint/spot { Spot }
import ../physics/journey { Victim, cup_start }
import ../physics/plane { Point }
import ../physics/wobble { Table, slam_spot }
import ../story/inquiry { Inquiry }
import ../story/playhead { Playhead }
import ../story/script { impact, landing }
import ./bystanders { landing_spot }
import ./camera { Camera, flat }
import ./dog { wide_awake }

// How hard this step's slam is, from 0 to 1.
pub fn violence(inquiry: Inquiry, now: Playhead) -> F64 {
  F64(script.current_turn(inquiry, now)?.slam?.force else 0) / 400.0
}

// How far this step's slam has died away, from 0 to 1.
pub fn aftermath(now: Playhead) -> F64 { now.through(now.step(), impact, 960) }

pub fn table_at_rest(table: Table) -> Camera {
  Camera { tilt: flat(table.downhill()).times(0.0016) }
}

pub fn rocking_table(inquiry: Inquiry, now: Playhead) -> Camera {
  table = inquiry.table
  resting = table_at_rest(table)
  slam = script.current_turn(inquiry, now)?.slam else return resting
  off_hinge = flat(Point(table.lever(Point(1000, 0)), table.lever(Point(0, 1000)))).times(0.001)
  side = F64(table.lever(slam_spot(slam.player))).sign()
  depth = F64(table.dip(slam.player, slam.force)).sqrt() * 0.0034
  swing = off_hinge.times(side * depth * shudder(aftermath(now), 3.0))
  Camera { tilt: resting.tilt.plus(swing) }
}

pub data CupPose { place: Spot, lean: F64 = 0.0, slosh: F64 = 0.0, size: F64 = 1.0 }

// How high the falling cup is tossed, and how many degrees it turns toward its victim. To keep the
// coffee off the players, it stays low in front of Ramón, and turns the long way round if its mouth
// would point at Yesenia or Don Fello.
table tumble(victim: Victim) -> (F64, F64) {
  :speaker                     => (20.0, 110.0)
  :shoes or :sneakers or :dish => (130.0, -250.0)
  :hat or :sidewalk            => (130.0, 110.0)
}

pub fn cup(inquiry: Inquiry, now: Playhead) -> CupPose {
  standing = cup_on_table(inquiry, now)
  fallen = script.through(inquiry, now, :fall, 100, 1000)
  if fallen == 0.0 { return standing }

  // It comes down beside the stain, with its mouth toward it.
  stain = landing_spot(inquiry.victim())
  side = (stain.x - standing.place.x).sign()
  rest = stain.plus(Spot(side * -56.0, -34.0))
  (toss, turn) = tumble(inquiry.victim())
  CupPose {
    place: standing.place.toward(rest, fallen).raised(toss * arc(fallen)),
    lean: side * turn * fallen,
    slosh: arc(fallen),
    size: 1.0 + 0.8 * arc(fallen),
  }
}

// After the last slam, the dog stays awake. A crash is the worst fright of all.
pub fn fright(inquiry: Inquiry, now: Playhead) -> F64 {
  crash = arc(script.through(inquiry, now, :splash, 0, 450))
  worry = wide_awake * now.through(script.last_tile_step(inquiry), impact, landing)
  max(max(crash, worry), violence(inquiry, now) * arc(aftermath(now).sqrt()))
}

fn cup_on_table(inquiry: Inquiry, now: Playhead) -> CupPose {
  camera = rocking_table(inquiry, now)
  landed = script.landed_hops(inquiry, now)
  slammed = script.game_at(inquiry, now, impact).line.size
  if slammed == landed.size {
    return CupPose { place: camera.see(landed.last()?.to else cup_start) }
  }

  hop = inquiry.hops[landed.size]
  flight = now.through(now.step(), impact, landing)
  height = F64(hop.length).sqrt() * 7.0 * arc(flight)
  (from, to) = (camera.see(hop.from), camera.see(hop.to))
  CupPose {
    place: from.toward(to, flight).raised(height),
    lean: (to.x - from.x).sign() * height * 0.3,
    slosh: height / 130.0,
  }
}
