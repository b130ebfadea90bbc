// The upper halves of the landmarks, on a grid where the whole landmark is 100 tall.
import json { Json }
import ./shapes { Shape, block, oval, polygon, symmetric }

pub table Tower | title: Str {
  watchtower    | "Watchtower"
  lighthouse    | "Lighthouse"
  windmill      | "Windmill"
  turret        | "Domed turret"
  pagoda        | "Pagoda"
  clock_tower   | "Clock tower"
}

Tower is Json

pub fn Tower.shapes(self) -> List<Shape> {
  match self {
    :watchtower => watchtower
    :lighthouse => lighthouse
    :windmill => windmill
    :turret => turret
    :pagoda => pagoda
    :clock_tower => clock_tower
  }
}

const watchtower: List<Shape> = [
  symmetric(:clay, [(11, 34), (9, 72)]),
  symmetric(:wood, [(9, 69), (14, 75)]),
  block(:ink, -1, 80, 0, 100),
  polygon(:red, [(0, 100), (15, 96), (0, 91)]),
  symmetric(:clay, [(14, 75), (14, 86), (8, 86), (8, 82), (3, 82), (3, 86)]),
  symmetric(:ink, [(3, 57), (3, 63), (0, 66)]),
]

const lighthouse: List<Shape> = [
  symmetric(:red, [(12, 34), (8, 80)]),
  symmetric(:chalk, [(10, 57), (9, 69)]),
  symmetric(:ink, [(8, 77), (12, 80), (12, 82)]),
  block(:ink, -7, 82, 7, 91),
  block(:gold, -5, 82, 5, 90),
  symmetric(:red, [(10, 90), (2, 97), (0, 100)]),
  block(:ink, -2, 60, 2, 66),
]

const windmill: List<Shape> = [
  symmetric(:clay, [(13, 34), (9, 78)]),
  symmetric(:wood, [(11, 77), (8, 85), (0, 90)]),
  polygon(:chalk, [(0, 79), (14, 100), (22, 93)]),
  polygon(:chalk, [(0, 79), (-14, 58), (-22, 65)]),
  polygon(:red, [(0, 79), (-14, 100), (-22, 93)]),
  polygon(:red, [(0, 79), (14, 58), (22, 65)]),
  oval(:ink, 0, 79, 3, 3),
  block(:ink, -2, 55, 2, 61),
]

const turret: List<Shape> = [
  symmetric(:ochre, [(10, 34), (9, 79)]),
  block(:teal, -10, 56, 10, 59),
  symmetric(:clay, [(9, 62), (14, 66), (14, 69)]),
  block(:ink, -6, 69, -2, 76),
  block(:ink, 2, 69, 6, 76),
  symmetric(:gold, [(2, 93), (0, 100)]),
  symmetric(:teal, [(9, 78), (12, 81), (12, 85), (9, 89), (3, 93), (0, 96)]),
]

const pagoda: List<Shape> = [
  symmetric(:red, [(12, 34), (6, 86)]),
  symmetric(:gold, [(2, 88), (0, 100)]),
  block(:gold, -2, 62, 2, 68),
  block(:gold, -2, 76, 2, 81),
  symmetric(:ink, [(17, 56), (22, 60), (14, 60), (9, 63)]),
  symmetric(:ink, [(14, 70), (19, 74), (12, 74), (7, 77)]),
  symmetric(:ink, [(11, 83), (16, 87), (9, 87), (0, 92)]),
]

const clock_tower: List<Shape> = [
  block(:clay, -10, 34, 10, 66),
  symmetric(:wood, [(10, 60), (12, 63), (12, 83)]),
  oval(:chalk, 0, 73, 8, 8),
  polygon(:ink, [(-1, 72), (5, 72), (5, 74), (1, 74), (1, 79), (-1, 79)]),
  symmetric(:teal, [(14, 83), (5, 90), (0, 100)]),
]
