// The things on the shelves, each drawn in a square of 48 units.
import ../painting/pigment { color_of }
import ../rules/hand { Item }
import ../rules/stuff { Stuff }
import ./ink { Shape, brass, iron, linen, tin, wood }

const leaf = "#5f9a4a"

pub fn picture_of(item: Item) -> List<Shape> {
  match item {
    :supply(stuff) => supply(stuff, color_of(stuff).css())
    :punch => [
      Shape("M5 43 L12 30 L33 9 L39 15 L18 36 Z M21 21 l6 6 M25 17 l6 6", fill: tin),
      Shape("M30 7 L35 3 L45 13 L41 18 Z", fill: iron),
    ]
    :rag => [
      Shape("M8 10 Q24 4 39 9 Q36 26 43 39 Q32 46 24 40 Q14 44 5 39 Q12 24 8 10 Z", fill: linen),
      Shape("M9 28 Q24 32 39 27 l1 5 Q24 37 8 33 Z M19 12 q2 6 0 12 M29 11 v10", fill: "#d9645a"),
    ]
    :blowlamp => [
      Shape("M18 9 Q8 4 1 13 Q9 20 18 16 Z", fill: "#6db4ea"),
      Shape("M17 8 H36 V16 H32 V23 H26 V16 H17 Z", fill: iron),
      Shape("M19 44 V28 Q29 17 39 28 V44 Z", fill: brass),
      Shape("M39 28 q8 0 7 7 q-1 5 -7 5 M19 39 H39"),
    ]
    :bellows => [
      Shape("M13 25 L36 12 L33 19 L38 25 L33 31 L36 38 Z", fill: "#b8504c"),
      Shape("M13 22 L45 4 l2 4 L15 25 L47 42 l-2 4 L13 28 Z", fill: wood),
      Shape("M1 24 L14 21 V29 L1 26 Z", fill: brass),
    ]
    :tongs => [
      Shape("M4 32 Q6 22 18 27 L44 13 l1 3 L19 31 Q9 27 4 32 Z", fill: iron),
      Shape("M16 44 Q26 42 21 30 L35 4 l-3 -1 L17 29 Q21 39 16 44 Z", fill: tin),
    ]
  }
}

fn supply(stuff: Stuff, color: Str) -> List<Shape> {
  match stuff {
    :water => [
      Shape("M33 14 q13 0 9 12 q-2 6 -7 7"),
      Shape("M7 7 H33 Q30 16 36 28 Q39 44 24 44 Q9 44 12 28 Q17 15 7 7 Z", fill: linen),
      Shape("M13 26 H35 Q41 44 24 44 Q7 44 13 26 Z", fill: color),
    ]
    :leek => [
      Shape("M19 24 L28 3 L32 5 L30 14 L41 4 L44 9 L35 19 L45 17 L45 22 L25 30 Z", fill: leaf),
      Shape("M20 22 L27 29 L13 42 Q5 44 6 35 Z", fill: "#e9f0c4"),
      Shape("M7 41 l-4 4 M6 38 l-4 1 M10 43 l-1 4"),
    ]
    :beet => [
      Shape("M23 19 Q8 12 13 3 Q23 4 24 17 Q26 2 37 3 Q40 13 25 19", fill: leaf),
      Shape(
        "M24 17 C42 17 40 38 27 41 L22 47 L21 41 C8 38 6 17 24 17 Z M15 28 q1 -5 5 -6",
        fill: color,
      ),
    ]
    :saffron => [
      Shape("M8 27 Q24 4 40 27 Z", fill: color),
      Shape("M18 21 q0 -10 -5 -14 M24 19 q3 -8 0 -15 M29 21 q2 -9 8 -12"),
      Shape("M4 27 H44 Q42 40 31 42 v2 H17 v-2 Q6 40 4 27 Z", fill: "#e2842c"),
    ]
    :spinach => [
      Shape("M13 36 C-2 14 24 2 43 5 C46 26 32 46 13 36 Z", fill: color),
      Shape("M5 45 L36 12 M19 30 l-2 -11 M19 30 l12 1 M27 22 l-1 -9 M27 22 l9 0"),
    ]
    :tomato => [
      Shape("M24 13 C48 6 50 43 24 43 C-2 43 0 6 24 13 Z", fill: color),
      Shape("M23 12 l1 -7 h3 l-1 7 l9 -1 l-6 5 l2 6 l-7 -4 l-7 4 l2 -6 l-6 -4 Z", fill: leaf),
    ]
    :cabbage => [
      Shape("M24 6 a17 17 0 1 0 0.1 0 M16 9 Q30 12 31 26 M33 9 q-5 1 -8 5", fill: "#93a4e4"),
      Shape("M45 19 Q26 20 20 43 Q44 46 45 19 Z", fill: color),
      Shape("M3 19 Q24 18 29 43 Q4 47 3 19 Z M9 25 Q17 30 21 40", fill: color),
    ]
    :barley => [
      Shape("M5 45 L34 14 M36 11 l9 -8 M28 11 l4 -9 M38 20 l9 -4"),
      Shape(
        "M14 35 q-5 -9 1 -14 q5 7 -1 14 q8 -6 14 -1 q-5 6 -14 1 M21 28 q-5 -9 1 -14 q5 7 -1 14 q8 -6 14 -1 q-5 6 -14 1 M28 21 q-5 -9 1 -14 q5 7 -1 14 q8 -6 14 -1 q-5 6 -14 1",
        fill: color,
      ),
    ]
    :dough => [
      Shape("M2 38 H46 v5 H2 Z", fill: wood),
      Shape(
        "M8 38 C0 22 14 11 24 12 C36 10 48 24 40 38 Z M15 23 q2 -4 6 -5 M22 26 q2 -5 7 -6 M30 28 q2 -3 5 -4",
        fill: color,
      ),
    ]
    :egg => [
      Shape(
        "M6 18 C10 2 26 10 34 8 C48 8 42 24 44 32 C44 46 28 40 20 42 C2 44 4 28 6 18 Z",
        fill: linen,
      ),
      Shape("M24 16 a9 9 0 1 0 0.1 0", fill: color),
    ]
    :cheese => [
      Shape("M4 25 L30 8 Q42 11 44 20 V37 L4 41 Z M4 25 L44 20", fill: color),
      Shape(
        "M14 29 a3 3 0 1 0 0.1 0 M32 26 a4 4 0 1 0 0.1 0 M29 14 a3 2 0 1 0 0.1 0",
        fill: "#dda032",
      ),
    ]
    :sugar | :cinder => [
      Shape(
        "M5 27 h17 v16 h-17 Z M25 27 h17 v16 h-17 Z M13 11 l17 -2 l2 16 l-17 2 Z M10 33 h1 M16 38 h1 M35 33 h1 M30 38 h1 M20 16 h1 M26 20 h1",
        fill: linen,
      ),
    ]
    :solder => [
      Shape(
        "M16 11 H38 V37 H16 Z M16 17 l22 -2 M16 22 l22 -2 M16 27 l22 -2 M16 32 l22 -2",
        fill: color,
      ),
      Shape("M11 6 H43 v5 H11 Z M11 37 H43 v5 H11 Z", fill: "#b8504c"),
      Shape("M16 32 Q3 30 3 44"),
    ]
    :rivet => [
      Shape("M11 18 V38 h7 V18 M4 18 Q14 0 25 18 Z", fill: color),
      Shape("M32 26 L25 42 l6 3 L38 29 M25 23 Q42 11 45 32 Z", fill: color),
    ]
    :pitch => [
      Shape("M26 20 L38 2 l4 3 L32 21 Z", fill: wood),
      Shape("M8 18 H40 L37 44 H11 Z", fill: tin),
      Shape(
        "M7 17 H41 v6 q-4 8 -7 1 q-4 -2 -5 8 q-3 5 -6 0 q0 -10 -6 -7 q-6 7 -10 -2 Z",
        fill: color,
      ),
    ]
  }
}
