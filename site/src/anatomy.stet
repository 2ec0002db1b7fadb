// The outlines of a creature, anywhere between a fish and a bird. Each part is drawn twice with the
// same points, once as a fish has it and once as a bird does, and the points slide between the two.
// Everything is in a square of 100 units, and faces right.

pub fn mix(from: F64, to: F64, share: F64) -> F64 { from + (to - from) * share }

// Goes from 0 to 1 while `share` goes from `start` to `end`. Each part changes in its own stretch
// of the way, so a creature in the middle is a flying fish and not a blur.
pub fn during(share: F64, start: F64, end: F64) -> F64 {
  ((share - start) / (end - start)).clamp(0.0, 1.0)
}

// Two SVG paths with the same commands, and a space between every two pieces.
data Part { fish: Text, bird: Text }

fn Part.at(self, share: F64) -> Text {
  bird_pieces = @bird.words().list()
  var pieces = List<Text>()
  for index, piece in @fish.words().list() {
    pieces.push(match (piece.to_float(), bird_pieces[index].to_float()) {
      (some(from), some(to)) => mix(from, to, share).to_fixed(1)
      else => piece
    })
  }

  pieces.join(" ")
}

const body = Part {
  fish: "M 89 47 C 87 41 81 35 74 32.5 C 70 31 66 29.5 61 29 C 46 27.5 35 38 23 43"
    + " C 22 45 22 48 23 50 C 33 55 42 64 57 64 C 64 64 70 62.5 75 60 C 82 56.5 87 52 89 47 Z",
  bird: "M 83 37 C 83 31 79 27.5 74 27.5 C 67 27.5 66 34 61 39 C 52 45 40 49 28 53"
    + " C 27 54 27 57 29 58 C 37 60 44 66 55 65 C 66 64 73 58 76 50 C 78 45 83 43 83 37 Z",
}

const belly = Part {
  fish: "M 89 47 C 83 50 77 51 70 51.5 C 54 54 38 51 23 48.5"
    + " L 23 50 C 33 55 42 64 57 64 C 64 64 70 62.5 75 60 C 82 56.5 87 52 89 47 Z",
  bird: "M 83 37 C 78 41 71 39 68 46 C 62 57 44 56 28 56"
    + " L 29 58 C 37 60 44 66 55 65 C 66 64 73 58 76 50 C 78 45 83 43 83 37 Z",
}

// A fish's gill becomes the line under a bird's cheek.
const gill = Part { fish: "M 71 35 Q 64 47 71 58", bird: "M 70 43 Q 73 47 77 47" }

// A fish's mouth is the line where a bird's beak closes.
const mouth = Part { fish: "M 88.5 48 L 82 50", bird: "M 94 38 L 82 37.5" }

const beak = Part {
  fish: "M 86 45 Q 87 46 88 47 Q 87 48 86 49 Z",
  bird: "M 80 32.5 Q 90 33 95 38 Q 88 41.5 80 42 Z",
}

const legs = Part {
  fish: "M 54 60 L 54 60 L 54 60 M 54 60 L 54 60 M 58 60 L 58 60 L 58 60 M 58 60 L 58 60",
  bird: "M 48 62 L 43 69 L 37 70 M 43 69 L 40 74 M 56 63 L 52 71 L 46 72 M 52 71 L 49 76",
}

const belly_fin = Part {
  fish: "M 56 62 Q 52 71 43 73 Q 45 66 43 59 Z",
  bird: "M 56 60 Q 52 61 48 61 Q 48 60 47 59 Z",
}

pub data Point { x: F64, y: F64 }

fn Point.toward(self, other: Point, share: F64) -> Point {
  Point { x: mix(@x, other.x, share), y: mix(@y, other.y, share) }
}

fn Point.text(self) -> Text { "{@x.to_fixed(1)} {@y.to_fixed(1)}" }

// A fin and a wing are both a fan. The points are its root, the bend of its leading edge, the tips
// of its rays or feathers, and its heel.
data Fan { fish: List<(F64, F64)>, bird: List<(F64, F64)> }

const side_fin = Fan {
  fish: [(64, 48), (57, 42), (47, 44), (46, 48.5), (47.5, 53), (51, 56), (56, 57.5), (64, 52)],
  bird: [(63, 48), (56, 15), (17, 8), (18, 19), (22, 29), (28, 38), (35, 46), (45, 54)],
}

const back_fin = Fan {
  fish: [(66, 33), (61, 18), (51, 14), (44, 17), (38, 22), (33, 27), (30, 33), (36, 41)],
  bird: [(65, 44), (71, 17), (47, 4), (44, 12), (43, 20), (44, 28), (46, 36), (52, 47)],
}

const tail = Fan {
  fish: [(28, 43), (19, 33), (7, 29), (10, 39), (14, 46.5), (10, 54), (7, 64), (28, 50)],
  bird: [(35, 52), (20, 53), (7, 52), (6, 58), (8, 64), (12, 69), (18, 72), (36, 58)],
}

pub data Limb { outline: Text, rays: Text }

fn Fan.at(self, share: F64) -> Limb {
  points = List.filled_by(@fish.size, index => {
    (fish, bird) = (@fish[index], @bird[index])
    Point { x: mix(fish.0, bird.0, share), y: mix(fish.1, bird.1, share) }
  })

  (root, bend, heel) = (points[0], points[1], points[points.size - 1])
  tips = points[2..points.size - 1]
  base = root.toward(heel, 0.4)

  // The web between a fin's rays sags toward its base, and the end of a feather bulges away.
  scallop = mix(0.06, -0.26, share)
  var outline = "M {root.text()} Q {bend.text()} {tips[0].text()}", rays = ""
  for index in 1..tips.size {
    between = tips[index - 1].toward(tips[index], 0.5)
    outline.add(" Q {between.toward(base, scallop).text()} {tips[index].text()}")
    rays.add("M {tips[index].text()} L {tips[index].toward(base, mix(0.7, 0.45, share)).text()} ")
  }

  Limb { outline: "{outline} L {heel.text()}", rays }
}

pub data Anatomy {
  body: Text,
  belly: Text,
  gill: Text,
  mouth: Text,
  beak: Text,
  legs: Text,
  belly_fin: Text,
  near_wing: Limb,
  far_wing: Limb,
  tail: Limb,
  eye: Point,
  eye_size: F64,
  scales: F64,  // How strongly they show, from 0 to 1.
}

// `share` is 0 for a fish and 1 for a bird.
pub fn Anatomy.new(share: F64) -> Anatomy {
  trunk = during(share, 0.2, 0.95)
  Anatomy {
    body: body.at(trunk),
    belly: belly.at(trunk),
    gill: gill.at(trunk),
    mouth: mouth.at(trunk),
    beak: beak.at(trunk),
    legs: legs.at(during(share, 0.45, 1.0)),
    belly_fin: belly_fin.at(during(share, 0.25, 0.75)),
    near_wing: side_fin.at(during(share, 0.0, 0.85)),
    far_wing: back_fin.at(during(share, 0.1, 0.9)),
    tail: tail.at(during(share, 0.25, 1.0)),
    eye: Point { x: 79, y: 42.5 }.toward(Point { x: 75.5, y: 34.5 }, trunk),
    eye_size: mix(3.6, 2.7, trunk),
    scales: 1.0 - during(share, 0.1, 0.65),
  }
}
