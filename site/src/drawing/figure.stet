// A standing figure, seen from the front.
import ./shape { Shape, Slot }

pub const slots: List<Slot> = [
  Slot {
    name: "head",
    nouns: "head face",
    shape: Shape {
      shift: (0, -7),
      anchor: (136, 60),
      balloon: (172, 44),
      outline: """
        M125 86 L125 76 C119 73 117 66 118 59 C119 52 122 49 126 48 C122 39 138 39 134 48
        C139 49 142 54 142 60 C142 67 140 73 135 76 L135 86 Q130 89 125 86Z
        """,
    },
  },
  Slot {
    name: "torso",
    nouns: "torso body chest bust shoulders",
    shape: Shape {
      shift: (0, 0),
      anchor: (128, 116),
      balloon: (62, 122),
      outline: """
        M125 86 Q130 89 135 86 C139 89 145 90 150 91 L149 104 C147 116 142 126 142 140
        Q130 144 118 140 C118 126 113 116 110 101 L115 89 C119 89 122 88 125 86Z
        """,
    },
  },
  Slot {
    name: "hips",
    nouns: "hip pelvis",
    joins: "torso",
    shape: Shape {
      shift: (0, 5),
      anchor: (140, 166),
      balloon: (204, 172),
      outline: "M118 140 Q130 144 142 140 C148 152 153 166 154 181 L132 187 L109 184 C108 168 112 152 118 140Z",
    },
  },
  Slot {
    name: "skirt",
    nouns: "skirt dress robe drape drapery",
    covers: "hips",
    shape: Shape {
      shift: (0, 6),
      anchor: (108, 168),
      balloon: (48, 172),
      outline: """
        M118 140 Q130 144 142 140 C156 148 170 160 178 174 Q168 182 158 179 Q148 187 138 182
        Q128 188 118 182 Q107 186 100 179 Q90 181 83 173 C92 160 104 148 118 140Z
        """,
    },
  },
  Slot {
    name: "left arm",
    nouns: "arm",
    hints: "left l",
    shape: Shape {
      shift: (7, 0),
      anchor: (182, 106),
      balloon: (196, 140),
      outline: """
        M150 91 C162 93 172 99 183 101 C193 100 203 97 212 95 L213 101 C203 106 192 110 182 111
        C171 110 160 107 149 104Z
        """,
    },
  },
  Slot {
    name: "right arm",
    nouns: "arm",
    hints: "right r",
    shape: Shape {
      shift: (-8, -3),
      anchor: (90, 64),
      balloon: (42, 70),
      outline: """
        M115 89 C108 82 100 72 95 62 C97 50 103 40 110 31 L105 27 C95 37 86 50 84 64
        C89 78 99 92 110 101Z
        """,
    },
  },
  Slot {
    name: "left hand",
    nouns: "hand fist",
    hints: "left l",
    joins: "left arm",
    shape: Shape {
      shift: (13, -1),
      anchor: (222, 96),
      balloon: (232, 58),
      outline: """
        M212 95 L218 87 Q223 84 223 88 L222 91 L235 88 Q240 91 236 95 C229 101 220 103 213 101Z
        """,
    },
  },
  Slot {
    name: "right hand",
    nouns: "hand fist",
    hints: "right r",
    joins: "right arm",
    shape: Shape {
      shift: (-3, -8),
      anchor: (116, 20),
      balloon: (168, 14),
      outline: """
        M105 27 C107 19 114 13 122 11 L132 12 Q134 17 129 18 L122 20 L127 24 Q126 29 121 27
        L116 28 L110 31Z
        """,
    },
  },
  Slot {
    name: "left leg",
    nouns: "leg",
    hints: "left l",
    shape: Shape {
      shift: (4, 14),
      anchor: (168, 212),
      balloon: (218, 206),
      outline: """
        M134 180 L152 176 C160 188 168 200 175 212 C187 222 196 238 205 249 L200 254
        C188 244 175 234 165 221 C153 209 142 196 134 180Z
        """,
    },
  },
  Slot {
    name: "right leg",
    nouns: "leg",
    hints: "right r",
    shape: Shape {
      shift: (-3, 15),
      anchor: (122, 222),
      balloon: (68, 236),
      outline: """
        M111 179 L131 180 C131 196 129 210 128 222 C130 238 126 252 125 266 L119 266
        C116 252 113 238 116 222 C113 210 110 194 111 179Z
        """,
    },
  },
  Slot {
    name: "left foot",
    nouns: "foot feet",
    hints: "left l",
    joins: "left leg",
    shape: Shape {
      shift: (9, 19),
      anchor: (210, 258),
      balloon: (242, 246),
      outline: "M205 249 L214 254 L222 266 L218 269 L207 262 L200 254Z",
    },
  },
  Slot {
    name: "right foot",
    nouns: "foot feet",
    hints: "right r",
    joins: "right leg",
    shape: Shape {
      shift: (-3, 20),
      anchor: (122, 277),
      balloon: (76, 288),
      outline: "M125 266 L127 276 L123 289 L118 289 L117 276 L119 266Z",
    },
  },
  Slot {
    name: "base",
    nouns: "base plinth rock stand pedestal",
    shape: Shape {
      shift: (0, 0),
      anchor: (160, 321),
      balloon: (216, 316),
      outline: "M82 313 H170 V319 H176 V330 H76 V319 H82Z",
    },
  },
]
