// What happens in each of the seventeen stories. These figures come from a separate model, and
// nothing here calls the page's own physics or wording, so a slip there can't change both.
import test_tabs { BrowserTab, css, open_tab, wait }
import ../dominoes/players { Player }
import ./helpers { tied, wedge }
import ../physics/wobble { Fold, Leg, Napkin }

// Who laid each tile, with how many newtons, and how many points the choice was worth.
table play(number: Int) -> (Player, Text, Int, Int?) {
  1    => (:ramon, "6‑6", 366, none)
  2    => (:yesenia, "6‑5", 143, 36)
  3    => (:fello, "5‑1", 103, 10)
  4    => (:tata, "6‑1", 56, 104)
  5    => (:ramon, "6‑0", 268, none)
  6    => (:yesenia, "0‑0", 170, 46)
  7    => (:fello, "2‑0", 91, 0)
  8    => (:tata, "2‑2", 92, 102)
  9    => (:ramon, "3‑2", 265, none)
  10   => (:yesenia, "4‑3", 131, 70)
  11   => (:fello, "4‑1", 100, none)
  12   => (:tata, "6‑4", 65, 86)
  13   => (:ramon, "4‑0", 262, 13)
  14   => (:yesenia, "1‑1", 176, none)
  15   => (:fello, "2‑1", 94, 16)
  16   => (:tata, "3‑0", 44, 16)
  17   => (:ramon, "3‑1", 342, none)
  18   => (:fello, "5‑2", 106, 1)
  19   => (:tata, "5‑3", 104, none)
  20   => (:yesenia, "6‑3", 137, none)
  21   => (:fello, "1‑0", 88, none)
  22   => (:tata, "6‑2", 59, none)
  23   => (:ramon, "5‑0", 265, none)
  24   => (:yesenia, "5‑4", 197, none)
  else => (:tata, "4‑2", 21, 0)
}

pub type Fate = spilled | saved | cured

// `blame` has the percentages, from the largest down.
pub data Story {
  napkin: Napkin?,
  fate: Fate = :spilled,
  blame: List<(Player, Int)>,
  landings: List<(Int, Int)>,
}

pub const stories: List<Story> = [
  Story {
    napkin: none,
    blame: [(:yesenia, 41), (:fello, 37), (:tata, 16), (:ramon, 6)],
    landings: [
      (42, 37), (51, 84), (99, 100), (105, 85), (102, 91), (112, 146), (155, 160), (165, 135),
      (162, 141), (170, 184), (217, 200), (224, 182), (221, 188), (231, 245), (275, 260),
      (279, 248), (275, 256), (325, 273), (336, 244), (344, 289), (385, 303), (391, 287),
      (388, 293), (399, 355), (401, 350),
    ],
  },
  Story {
    napkin: Napkin(:front, 12),
    blame: [(:ramon, 62), (:tata, 17), (:yesenia, 13), (:fello, 8)],
    landings: [
      (-59, 114), (-56, 144), (-34, 151), (-20, 115), (-119, 196), (-115, 232), (-96, 238),
      (-73, 177), (-171, 257), (-168, 284), (-146, 290), (-130, 247), (-227, 326), (-223, 364),
      (-203, 370), (-192, 342), (-298, 427),
    ],
  },
  Story {
    napkin: Napkin(:right, 12),
    blame: [(:yesenia, 40), (:fello, 35), (:tata, 13), (:ramon, 12)],
    landings: [
      (35, 46), (41, 96), (88, 115), (94, 101), (85, 113), (92, 172), (134, 188), (143, 165),
      (134, 177), (139, 223), (185, 242), (191, 226), (182, 238), (189, 299), (232, 317),
      (236, 306), (225, 322), (274, 342), (284, 316), (289, 364), (329, 380), (335, 365),
      (326, 377), (334, 446),
    ],
  },
  Story {
    napkin: Napkin(:back, 12),
    blame: [(:ramon, 60), (:tata, 17), (:yesenia, 14), (:fello, 9)],
    landings: [
      (-43, 130), (-34, 166), (-8, 177), (7, 142), (-80, 235), (-69, 278), (-47, 287), (-21, 229),
      (-107, 321), (-98, 354), (-72, 364), (-53, 324), (-138, 415),
    ],
  },
  Story {
    napkin: Napkin(:left, 12),
    blame: [(:fello, 44), (:yesenia, 34), (:tata, 19), (:ramon, 3)],
    landings: [
      (51, 30), (63, 74), (114, 89), (121, 74), (124, 74), (138, 126), (183, 139), (195, 113),
      (198, 113), (209, 153), (259, 168), (268, 149), (271, 149), (285, 203), (332, 217),
      (337, 205), (341, 206), (394, 222), (408, 192),
    ],
  },
  Story {
    napkin: Napkin(:front, 2),
    fate: :saved,
    blame: [(:fello, 38), (:yesenia, 32), (:tata, 23), (:ramon, 7)],
    landings: [
      (41, 36), (46, 66), (80, 78), (86, 63), (82, 68), (87, 98), (121, 110), (131, 85), (127, 90),
      (132, 120), (166, 132), (173, 114), (169, 119), (174, 149), (208, 161), (212, 149),
      (207, 156), (241, 168), (252, 139), (257, 169), (291, 181), (297, 165), (293, 170),
      (298, 200), (300, 195),
    ],
  },
  Story {
    napkin: Napkin(:right, 2),
    fate: :saved,
    blame: [(:yesenia, 40), (:fello, 37), (:tata, 16), (:ramon, 7)],
    landings: [
      (41, 39), (49, 86), (97, 103), (103, 88), (99, 95), (108, 151), (151, 166), (161, 142),
      (157, 149), (164, 192), (211, 209), (218, 191), (214, 198), (223, 256), (267, 272),
      (271, 260), (266, 270), (316, 288), (327, 260), (334, 305), (375, 320), (381, 304),
      (377, 311), (388, 376), (390, 371),
    ],
  },
  Story {
    napkin: Napkin(:back, 2),
    fate: :saved,
    blame: [(:fello, 38), (:yesenia, 33), (:tata, 21), (:ramon, 8)],
    landings: [
      (44, 39), (50, 70), (85, 83), (91, 68), (89, 75), (96, 107), (131, 120), (142, 96),
      (140, 103), (146, 134), (181, 147), (188, 129), (186, 136), (193, 168), (228, 181),
      (232, 169), (230, 179), (265, 192), (277, 164), (283, 195), (318, 208), (324, 192),
      (322, 199), (329, 231), (331, 226),
    ],
  },
  Story {
    napkin: Napkin(:left, 2),
    blame: [(:fello, 43), (:yesenia, 37), (:tata, 16), (:ramon, 4)],
    landings: [
      (44, 36), (53, 82), (102, 98), (108, 83), (106, 88), (117, 142), (161, 156), (172, 131),
      (170, 136), (178, 178), (226, 194), (233, 176), (231, 181), (242, 237), (287, 252),
      (291, 240), (289, 247), (340, 264), (352, 235), (360, 279), (402, 293),
    ],
  },
  Story {
    napkin: Napkin(:front, 4),
    fate: :cured,
    blame: [(:tata, 0), (:ramon, 0), (:yesenia, 0), (:fello, 0)],
    landings: List.filled(25, (47, 29)),
  },
  Story {
    napkin: Napkin(:right, 4),
    fate: :saved,
    blame: [(:yesenia, 40), (:fello, 36), (:tata, 16), (:ramon, 8)],
    landings: [
      (40, 40), (48, 88), (96, 105), (102, 90), (97, 98), (106, 154), (149, 169), (159, 145),
      (154, 153), (161, 197), (208, 214), (215, 197), (210, 205), (219, 263), (263, 279),
      (267, 267), (261, 278), (311, 296), (322, 268), (329, 314), (370, 329), (376, 313),
      (371, 321), (382, 387), (384, 382),
    ],
  },
  Story {
    napkin: Napkin(:back, 4),
    fate: :saved,
    blame: [(:ramon, 58), (:yesenia, 29), (:fello, 9), (:tata, 4)],
    landings: [
      (52, 34), (54, 36), (55, 37), (55, 37), (59, 41), (61, 43), (62, 44), (63, 45), (67, 49),
      (69, 51), (70, 52), (71, 53), (75, 57), (77, 59), (78, 60), (78, 60), (83, 65), (84, 66),
      (85, 67), (87, 69), (88, 70), (88, 70), (92, 74), (95, 77), (95, 77),
    ],
  },
  Story {
    napkin: Napkin(:left, 4),
    blame: [(:fello, 44), (:yesenia, 37), (:tata, 16), (:ramon, 3)],
    landings: [
      (45, 35), (55, 81), (104, 97), (110, 82), (109, 86), (120, 140), (164, 154), (175, 129),
      (174, 133), (183, 175), (231, 191), (239, 173), (238, 177), (249, 233), (294, 248),
      (298, 236), (297, 242), (348, 259), (360, 230), (369, 274), (411, 288),
    ],
  },
  Story {
    napkin: Napkin(:front, 6),
    fate: :saved,
    blame: [(:tata, 33), (:ramon, 26), (:yesenia, 23), (:fello, 18)],
    landings: [
      (21, 50), (26, 80), (49, 88), (63, 52), (37, 73), (42, 103), (62, 110), (78, 70), (52, 91),
      (57, 120), (80, 127), (96, 87), (70, 108), (75, 138), (96, 145), (107, 117), (81, 138),
      (105, 146), (121, 106), (126, 136), (146, 143), (161, 105), (135, 126), (140, 156),
      (145, 143),
    ],
  },
  Story {
    napkin: Napkin(:right, 6),
    blame: [(:yesenia, 40), (:fello, 36), (:tata, 15), (:ramon, 9)],
    landings: [
      (39, 42), (47, 90), (95, 108), (101, 94), (95, 103), (104, 160), (147, 175), (157, 151),
      (151, 160), (158, 204), (205, 222), (212, 205), (206, 214), (215, 273), (259, 289),
      (263, 277), (256, 289), (306, 308), (317, 281), (324, 327), (365, 342), (371, 327),
      (365, 336), (376, 402),
    ],
  },
  Story {
    napkin: Napkin(:back, 6),
    fate: :saved,
    blame: [(:tata, 31), (:ramon, 25), (:yesenia, 25), (:fello, 19)],
    landings: [
      (29, 58), (36, 90), (61, 100), (76, 65), (56, 92), (64, 125), (85, 133), (102, 94), (82, 121),
      (89, 152), (114, 161), (131, 122), (111, 149), (119, 182), (141, 190), (152, 162), (133, 190),
      (159, 200), (177, 162), (184, 194), (205, 202), (221, 165), (201, 192), (209, 225),
      (214, 212),
    ],
  },
  Story {
    napkin: Napkin(:left, 6),
    blame: [(:fello, 44), (:yesenia, 37), (:tata, 16), (:ramon, 3)],
    landings: [
      (47, 34), (57, 80), (107, 96), (114, 81), (114, 84), (126, 138), (170, 152), (181, 127),
      (181, 130), (190, 172), (239, 188), (247, 170), (247, 173), (259, 229), (304, 244),
      (308, 232), (308, 237), (360, 254), (373, 225), (382, 269), (424, 283),
    ],
  },
]

pub const first_story: Story =
  stories.first_where(story => story.napkin is none) else panic("one has no napkin")

pub const retrials: List<Story> = stories.filter(story => story.napkin is not none)

// The five that a reader can reach without choosing another fold.
pub const main_stories: List<Story> =
  stories.filter(story => story.napkin is none or story.napkin?.fold == 12)

// The stories in which the cup moves.
pub const journeys: List<Story> = stories.filter(story => story.fate != :cured)

expect [stories, retrials, main_stories, journeys].map(group => group.size) == [17, 16, 5, 16]

pub fn story_of(leg: Leg, fold: Fold) -> Story {
  stories.first_where(story => story.napkin == Napkin(leg, fold)) else panic("each has a story")
}

// `margin` is how far from the edge the cup lands.
pub data Row {
  number: Int,
  player: Player,
  tile: Text,
  force: Int,
  quality: Int?,
  from: (Int, Int),
  to: (Int, Int),
  length: Int,
  margin: Int,
}

pub fn Story.rows(self) -> List<Row> {
  List.filled_by(@landings.size, i => {
    (player, tile, force, quality) = play(i + 1)
    (from, to) = (if i == 0 { (47, 29) } else { @landings[i - 1] }, @landings[i])
    length = F64(to.0 - from.0).hypot(F64(to.1 - from.1)).round().to_int() else panic("it's finite")
    margin = 400 - max(to.0.abs(), to.1.abs())
    Row { number: i + 1, player, tile, force, quality, from, to, length, margin }
  })
}

// The step of the replay in which a tile is laid. There's a pass before tiles 18, 20 and 25.
pub fn step_of_tile(number: Int) -> F64 {
  F64(number + [18, 20, 25].count(after => after <= number))
}

pub fn hops(rows: [Row]) -> List<Row> { rows.filter(row => row.to != row.from) }

pub fn total(rows: [Row]) -> Int { rows.sum(row => row.length) }

pub fn cm(millimeters: Int) -> Text { "{(F64(millimeters) / 10.0).to_fixed(1)} cm" }

pub fn inches(millimeters: Int) -> Text { "{(F64(millimeters) / 25.4).to_fixed(1)} in" }

pub fn both(millimeters: Int) -> Text { "{cm(millimeters)} ({inches(millimeters)})" }

// What a slam's mark says when it's pointed at.
pub fn slam_tip(row: Row) -> Text {
  worth = match row.quality {
    none => "no choice"
    some(1) => "worth 1 point"
    some(points) => "worth {points} points"
  }

  tied("Tile {row.number}, {row.player.label}’s {row.tile}: {row.force} newtons, {worth}")
}

// The inches of a sign's distances, from the top down. Those that would lose most by being rounded
// down are rounded up, as many as it takes to make up the whole.
pub fn billed_inches(lengths: [Int]) -> List<Text> {
  exact = lengths.map(length => F64(length) / 2.54 + 1e-9)
  spare = (F64(lengths.sum()) / 2.54).round() - exact.sum(tenths => tenths.floor())
  losses = exact.map(tenths => (tenths - tenths.floor()).round_to(6))
  List.filled_by(lengths.size, i => {
    ahead = losses.count(loss => loss > losses[i]) + losses[..i].count(loss => loss == losses[i])
    tenths = if F64(ahead) < spare { exact[i].ceil() } else { exact[i].floor() }
    "{(tenths / 10.0).to_fixed(1)} in"
  })
}

// A line of Exhibit C's sign.
pub data Fare { player: Player, cm: Text, inches: Text }

pub fn Fare.both(self) -> Text { "{@cm} ({@inches})" }

pub fn Story.fares(self) -> List<Fare> {
  lengths = @blame.map(((player, _)) => total(@rows().filter(row => row.player == player)))
  billed = billed_inches(lengths)
  List.filled_by(4, i => Fare { player: @blame[i].0, cm: cm(lengths[i]), inches: billed[i] })
}

pub fn Story.id(self) -> Text {
  if @napkin is none { "original" } else { "retrial" }
}

// A target within this story.
pub fn Story.part(self, selector: Str) -> Text { css("#{@id()} {selector}") }

pub fn Story.open(self) -> BrowserTab {
  tab = open_tab("/")
  if @napkin is some(napkin) { wedge(tab, napkin.leg, napkin.fold) }
  wait(100ms)
  tab
}
