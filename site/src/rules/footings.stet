// The lower halves of the landmarks, which are what a mirage tends to hide. They're on the same
// grid as the towers.
import json { Json }
import ./shapes { Shape, block, oval, polygon, symmetric }

pub table Footing | phrase: Str {
  mesa            | "on a mesa"
  ship            | "on a ship"
  fort            | "on a fort"
  ziggurat        | "on a ziggurat"
  aqueduct        | "on an aqueduct"
  oasis           | "in an oasis"
  elephant        | "on an elephant"
  tortoise        | "on a tortoise"
}

Footing is Json

pub fn Footing.shapes(self) -> List<Shape> {
  match self {
    :mesa => mesa
    :ship => ship
    :fort => fort
    :ziggurat => ziggurat
    :aqueduct => aqueduct
    :oasis => oasis
    :elephant => elephant
    :tortoise => tortoise
  }
}

const mesa: List<Shape> = [
  polygon(:clay, [
    (-46, 0), (46, 0), (30, 14), (27, 38), (20, 41), (-22, 41), (-26, 36), (-29, 15),
  ]),
  polygon(:ochre, [(-27, 29), (28, 30), (28, 33), (-27, 32)]),
  polygon(:wood, [(-28, 20), (29, 21), (29, 23), (-28, 23)]),
  polygon(:ochre, [(-46, 0), (46, 0), (33, 11), (8, 8), (-12, 12), (-34, 10)]),
]

const ship: List<Shape> = [
  block(:chalk, -30, 22, 24, 33),
  block(:chalk, -20, 33, 17, 40),
  block(:gold, -29, 33, -23, 42),
  polygon(:ink, [(-36, 0), (32, 0), (48, 29), (24, 24), (-46, 24)]),
  polygon(:red, [(-36, 0), (32, 0), (37, 9), (-40, 9)]),
] + [-23, -13, -3, 7, 17].map(x => oval(:teal, x, 29, 2, 2))

const fort: List<Shape> = [
  symmetric(:ochre, [(32, 0), (32, 26), (16, 26), (16, 38)]),
  symmetric(:ink, [(7, 0), (7, 15), (4, 20), (0, 22)]),
]
  + bastion(-36)
  + bastion(36)

fn bastion(x: Int) -> List<Shape> {
  merlons = [-8, -2, 4].map(left => block(:wood, x + left, 36, x + left + 4, 41))
  merlons + [block(:wood, x - 8, 0, x + 8, 37), block(:gold, x - 1, 24, x + 1, 31)]
}

const ziggurat: List<Shape> = [
  symmetric(:ochre, [(46, 0), (44, 10)]),
  symmetric(:gold, [(37, 10), (35, 20)]),
  symmetric(:ochre, [(28, 20), (26, 30)]),
  symmetric(:gold, [(19, 30), (17, 40)]),
  symmetric(:wood, [(8, 0), (4, 40)]),
]

const aqueduct: List<Shape> = [-36, -12, 12, 36].map(pier) + [
  block(:chalk, -48, 29, 48, 37),
  block(:teal, -48, 37, 48, 40),
]

fn pier(x: Int) -> Shape {
  outline = [(4, 0), (4, 20), (7, 27), (12, 30), (-12, 30), (-7, 27), (-4, 20), (-4, 0)]
  polygon(:chalk, outline.map(((across, y)) => (x + across, y)))
}

const oasis: List<Shape> = [
  symmetric(:chalk, [(16, 0), (14, 38)]),
  symmetric(:teal, [(5, 0), (5, 14), (0, 19)]),
]
  + palm(-31, 34)
  + palm(30, 30)
  + palm(-19, 18)

fn palm(x: Int, top: Int) -> List<Shape> {
  fronds = [
    (0, -2), (9, -10), (7, -1), (17, -4), (12, 4), (5, 4), (9, 9), (0, 6),
    (-9, 9), (-5, 4), (-12, 4), (-17, -4), (-7, -1), (-9, -10),
  ]

  [
    polygon(:wood, [(x - 1, 0), (x + 4, 0), (x + 1, top), (x - 1, top)]),
    polygon(:green, fronds.map(((across, up)) => (x + across, top + up))),
  ]
}

const elephant: List<Shape> = [
  block(:slate, -25, 0, -14, 24),
  block(:slate, 10, 0, 21, 24),
  oval(:slate, -2, 26, 27, 15),
  oval(:slate, 29, 31, 12, 11),
  polygon(:slate, [(34, 25), (40, 35), (44, 22), (44, 9), (48, 6), (41, 4), (39, 9), (39, 19)]),
  polygon(:ink, [(-28, 29), (-33, 13), (-30, 14)]),
  polygon(:ink, [(24, 39), (18, 35), (18, 26), (24, 20), (20, 27), (20, 34)]),
  polygon(:chalk, [(33, 25), (35, 21), (42, 19), (49, 23), (41, 22)]),
  oval(:ink, 34, 33, 1, 1),
  block(:gold, -15, 19, 15, 42),
  block(:red, -13, 22, 13, 40),
]

const tortoise: List<Shape> = [
  block(:ochre, -29, 0, -18, 14),
  block(:ochre, 15, 0, 26, 14),
  polygon(:ochre, [(28, 12), (36, 13), (43, 26), (37, 29)]),
  oval(:ochre, 42, 28, 7, 5),
  oval(:ink, 44, 29, 1, 1),
  symmetric(:green, [(35, 12), (32, 24), (25, 34), (14, 41)]),
  symmetric(:wood, [(33, 9), (38, 11), (35, 14)]),
] + [(-21, 22), (0, 22), (21, 22), (-10, 33), (10, 33)].map(((x, y)) => oval(:teal, x, y, 7, 4))
