// A wading bird with its wings raised.
import ./shape { Shape, Slot }

pub const slots: List<Slot> = [
  Slot {
    name: "head",
    nouns: "head beak bill",
    shape: Shape {
      shift: (-8, -10),
      anchor: (80, 56),
      balloon: (56, 18),
      outline: """
        M26 62 L66 53 C72 46 84 45 90 52 L112 50 L93 58 C95 62 95 66 93 70 L81 70
        C78 66 72 65 66 63Z
        """,
    },
  },
  Slot {
    name: "neck",
    nouns: "neck",
    joins: "head",
    shape: Shape {
      shift: (-6, -4),
      anchor: (69, 110),
      balloon: (24, 108),
      outline: """
        M81 70 L93 70 C90 84 78 94 76 108 C75 120 86 126 100 130 L88 152 C70 144 60 128 62 108
        C64 92 78 82 81 70Z
        """,
    },
  },
  Slot {
    name: "body",
    nouns: "body torso breast",
    shape: Shape {
      shift: (0, 0),
      anchor: (118, 162),
      balloon: (56, 186),
      outline: """
        M100 130 C122 126 150 138 172 164 L180 178 L168 192 C150 196 128 194 112 182
        C100 174 92 164 88 152Z
        """,
    },
  },
  Slot {
    name: "tail",
    nouns: "tail",
    joins: "body",
    shape: Shape {
      shift: (6, 5),
      anchor: (184, 192),
      balloon: (226, 226),
      outline: "M180 178 L210 206 L196 204 L200 212 L168 192Z",
    },
  },
  Slot {
    name: "left wing",
    nouns: "wing",
    hints: "left l",
    shape: Shape {
      shift: (6, -7),
      anchor: (186, 112),
      balloon: (232, 156),
      outline: """
        M128 132 C138 108 160 90 186 82 C204 76 222 74 238 76 L224 88 L234 92 L217 101 L225 108
        L207 114 L212 123 L195 126 L197 136 L181 137 L180 147 L162 152 C152 142 140 135 128 132Z
        """,
    },
  },
  Slot {
    name: "right wing",
    nouns: "wing",
    hints: "right r",
    shape: Shape {
      shift: (1, -8),
      anchor: (152, 60),
      balloon: (216, 30),
      outline: """
        M108 128 C104 104 112 78 130 58 C144 42 162 30 180 24 L173 40 L183 39 L172 54 L180 56
        L168 68 L173 73 L160 84 C142 94 128 110 121 129Z
        """,
    },
  },
  Slot {
    name: "left leg",
    nouns: "leg",
    hints: "left l",
    shape: Shape {
      shift: (-3, 8),
      anchor: (129, 204),
      balloon: (80, 240),
      outline: """
        M121 188 L136 193 L133 212 L135 240 L131 288 L142 295 L104 295 L125 288 L128 240
        L125 212Z
        """,
    },
  },
  Slot {
    name: "right leg",
    nouns: "leg",
    hints: "right r",
    shape: Shape {
      shift: (4, 8),
      anchor: (164, 239),
      balloon: (210, 266),
      outline: """
        M143 194 L158 194 L158 212 L169 238 L161 288 L173 295 L144 295 L155 288 L161 239
        L149 214Z
        """,
    },
  },
  Slot {
    name: "base",
    nouns: "base plinth rock stand pedestal perch",
    shape: Shape {
      shift: (0, 0),
      anchor: (108, 320),
      balloon: (48, 306),
      outline: "M80 330 L88 315 L100 309 L178 309 L194 316 L204 330Z",
    },
  },
]
