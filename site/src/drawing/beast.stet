// An animal with four legs.
import ./shape { Shape, Slot }

pub const slots: List<Slot> = [
  Slot {
    name: "head",
    nouns: "head",
    shape: Shape {
      shift: (-9, -9),
      anchor: (62, 122),
      balloon: (22, 160),
      outline: """
        M38 128 C48 118 58 106 70 102 Q78 100 84 105 C90 96 100 93 108 94
        C105 103 98 109 90 114 L76 134 C66 136 54 138 44 138 Q37 135 38 128Z
        """,
    },
  },
  Slot {
    name: "neck",
    nouns: "neck mane",
    joins: "head",
    shape: Shape {
      shift: (-5, -5),
      anchor: (92, 152),
      balloon: (40, 190),
      outline: "M90 114 C98 132 106 148 120 156 L84 184 C78 168 78 150 76 134Z",
    },
  },
  Slot {
    name: "body",
    nouns: "body torso barrel",
    shape: Shape {
      shift: (0, 0),
      anchor: (156, 180),
      balloon: (168, 124),
      outline: """
        M120 156 C142 162 168 158 190 157 C206 157 216 166 217 182 L180 204
        C160 212 138 214 118 212 L92 204 C87 198 85 191 84 184Z
        """,
    },
  },
  Slot {
    name: "tail",
    nouns: "tail",
    joins: "body",
    shape: Shape {
      shift: (7, -3),
      anchor: (220, 164),
      balloon: (236, 126),
      outline: "M208 162 C216 156 224 156 230 160 C228 168 222 173 215 173Z",
    },
  },
  Slot {
    name: "left antler",
    nouns: "antler horn",
    hints: "left l",
    shape: Shape {
      shift: (-5, -16),
      anchor: (101, 69),
      balloon: (150, 66),
      outline: """
        M75 101 L82 84 L78 66 L82 65 L87 78 L98 68 L96 46 L100 46 L104 62 L114 50 L116 28
        L120 29 L120 46 L134 38 L136 41 L119 54 L104 72 L88 87 L81 102Z
        """,
    },
  },
  Slot {
    name: "right antler",
    nouns: "antler horn",
    hints: "right r",
    shape: Shape {
      shift: (-12, -16),
      anchor: (55, 68),
      balloon: (14, 86),
      outline: """
        M66 104 L60 88 L42 82 L43 78 L57 81 L50 66 L34 56 L36 53 L48 58 L46 32 L50 32 L54 56
        L64 44 L67 46 L58 65 L66 84 L72 101Z
        """,
    },
  },
  Slot {
    name: "left foreleg",
    nouns: "leg foreleg",
    hints: "left l fore front",
    shape: Shape {
      shift: (-3, 8),
      anchor: (109, 232),
      balloon: (142, 256),
      outline: """
        M103 208 L118 212 C116 226 113 238 112 250 L110 286 L112 296 L101 296 L104 285 L104 250Z
        """,
    },
  },
  Slot {
    name: "right foreleg",
    nouns: "leg foreleg",
    hints: "right r fore front",
    shape: Shape {
      shift: (-8, 6),
      anchor: (80, 226),
      balloon: (34, 240),
      outline: """
        M92 204 L103 208 C96 220 86 230 77 236 L84 262 L90 270 L82 274 L78 264 L67 234
        C74 224 84 214 92 204Z
        """,
    },
  },
  Slot {
    name: "left hind leg",
    nouns: "leg hindleg haunch",
    hints: "left l hind rear back",
    shape: Shape {
      shift: (6, 8),
      anchor: (205, 212),
      balloon: (246, 212),
      outline: """
        M217 182 C218 200 212 214 212 226 L224 246 L220 286 L222 296 L211 296 L214 285 L214 250
        C202 238 194 220 193 196Z
        """,
    },
  },
  Slot {
    name: "right hind leg",
    nouns: "leg hindleg haunch",
    hints: "right r hind rear back",
    shape: Shape {
      shift: (0, 8),
      anchor: (192, 258),
      balloon: (162, 284),
      outline: """
        M180 204 L193 196 C194 214 196 230 200 246 L190 286 L191 296 L180 296 L184 284 L190 248
        C184 236 179 220 180 204Z
        """,
    },
  },
  Slot {
    name: "base",
    nouns: "base plinth rock stand pedestal",
    shape: Shape {
      shift: (0, 0),
      anchor: (90, 320),
      balloon: (34, 312),
      outline: "M70 311 H234 L240 330 H64Z",
    },
  },
]
