// People, from the waist up. A seed picks their looks, and the origin is the middle of the face.
import random
import ../rules/diner { Diner }

const ink: Literal = "#33231c"
const skins: List<Literal> = ["#fbd9bd", "#f2c29b", "#dfa577", "#bd8054", "#96603c"]
const hairs: List<Literal> = ["#2e2420", "#5a3620", "#a8502a", "#dcae52", "#d9d6d2", "#3d3348"]

const clothes: List<Literal> = [
  "#2f6f8f", "#3f8f68", "#e0a030", "#8459a8", "#d9667a", "#33456e", "#d9713c", "#4aa3a2",
]

type Haircut = cropped | bob | bun | curls | long | beret | parted

pub table Mood | mouth: Str                          | brows: Str {
  curious      | "M-3 9q3 1 6 0"                     | "M-10 -6q3-3 6-1M4 -6h6"
  talking      | "M-3 9a3 3 0 1 0 6 0a3 2 0 1 0-6 0" | "M-10 -6q3-3 6-1M4 -7q3-2 6 1"
  delighted    | "M-7 6h14a7 7 0 0 1-14 0"           | ""
  content      | "M-5 8q5 4 10 0"                    | ""
  glum         | "M-4 10l8-1"                        | "M-10 -4l6-2M4 -6l6 2"
  cross        | "M-5 11q5-6 10 0"                   | "M-11 -8l8 4M3 -4l8-4"
}

pub fn mood_of(diner: Diner) -> Mood {
  verdict = diner.verdict() else return if diner.sent_back.is_empty() { :curious } else { :cross }
  match verdict {
    :favorite => :delighted
    :settled => :content
    :made_do => :glum
    :walked_out => :cross
  }
}

data Looks {
  skin: Literal,
  hair: Literal,
  top: Literal,
  haircut: Haircut,
  has_glasses: Bool,
  has_stripes: Bool,
}

fn Looks.new(seed: Int) -> Looks {
  var rng = random.new(seed)
  Looks {
    skin: skins[rng.below(skins.size)],
    hair: hairs[rng.below(hairs.size)],
    top: clothes[rng.below(clothes.size)],
    haircut: Haircut.all[rng.below(Haircut.all.size)],
    has_glasses: rng.chance(0.25),
    has_stripes: rng.chance(0.3),
  }
}

pub view Person(seed: Int, mood: Mood) {
  looks = Looks(seed)

  <path d={hair_behind(looks.haircut)} fill={looks.hair}/>
  <path d="M-26 52C-28 12 28 12 26 52z" fill={looks.top}/>
  if looks.has_stripes {
    <path d="M-17 29h34M-23 36h46M-25 43h50" stroke="#fff" stroke-width="2.5" opacity="0.8"/>
  }
  <path d="M0 14v8" stroke={looks.skin} stroke-width="12" stroke-linecap="round"/>
  <Face skin={looks.skin} mood={mood}/>
  <path d={fringe(looks.haircut)} fill={looks.hair}/>
  if looks.haircut == :beret {
    <path
      d="M-21 -9C-26 -24 0 -27 2 -25l1-5 3 1-1 4C30 -22 26 -10 17 -11 4 -15 -8 -14 -21 -9z"
      fill={looks.top}
    />
  }
  if looks.has_glasses {
    <path d="M-1 0a6 6 0 1 0 0 .1h2a6 6 0 1 0 0-.2" fill="none" stroke={ink} stroke-width="1.2"/>
  }
}

table hair_behind(haircut: Haircut) -> Str {
  :bob or :beret      => "M-22 14C-32 -34 32 -34 22 14q-22 6-44 0z"
  :long               => "M-23 32C-36 -40 36 -40 23 32z"
  :bun                => "M-9 -24a9 8 0 1 1 18 0a9 8 0 1 1-18 0"
  :curls              => "M-17 8a8 8 0 0 1-5-13a9 9 0 0 1 7-14a10 10 0 0 1 15-5a10 10 0 0 1 15 5a9 9 0 0 1 7 14a8 8 0 0 1-5 13z"
  :cropped or :parted => ""
}

table fringe(haircut: Haircut) -> Str {
  :parted       => "M-19 1C-26 -22 -4 -28 12 -21 21 -20 21 -8 19 1L13 -12Q0 -6 -14 -10z"
  :long or :bun => "M-19 2C-23 -28 23 -28 19 2Q14 -10 0 -14 -14 -10 -19 2z"
  else          => "M-19 0C-22 -27 22 -27 19 0L14 -11Q0 -13 -14 -11z"
}

view Face(skin: Literal, mood: Mood) {
  <path d="M-17 2h34" stroke={skin} stroke-width="7" stroke-linecap="round"/>
  <circle r="18" fill={skin}/>
  <path d="M-12 7h1M11 7h1" stroke="#e8483f" stroke-width="6" stroke-linecap="round" opacity="0.2"/>
  <g stroke={ink} stroke-width="1.6" stroke-linecap="round" stroke-linejoin="round" fill="none">
    if mood == :delighted {
      <path d="M-10 1q3-5 6 0M4 1q3-5 6 0"/>
    } else {
      <path d="M-7 0h0M7 0h0" stroke="#fff" stroke-width="8"/>
      // Someone who's curious is looking over at the board.
      <path class="pupils" class.glancing={mood == :curious} d="M-7 0h0M7 0h0" stroke-width="4.2"/>
    }
    <path d={mood.brows}/>
    <path
      data-mood={mood.name}
      d={mood.mouth}
      fill={if mood is :talking | :delighted { "#8c2b2b" } else { "none" }}
    />
  </g>
}

pub view Chef(mood: Mood, ...svg) {
  <svg viewBox="-36 -46 72 84" role="img" aria-label="The chef" ...>
    <path d="M-30 52C-32 8 32 8 30 52z" fill="#fff"/>
    <path d="M-13 17h26L0 31z" fill="#c9383b"/>
    <Face skin="#f2c29b" mood={mood}/>
    <path d="M0 4C-6 0 -8 8 -15 3-13 11-4 9 0 6 4 9 13 11 15 3 8 8 6 0 0 4z" fill={ink}/>
    <path
      d="M-16 -10v-12a10 10 0 1 1 6-16a12 12 0 0 1 20 0a10 10 0 1 1 6 16v12z"
      fill="#fff"
      stroke="#d5d0c8"
    />
  </svg>
}

pub view Portrait(seed: Int, mood: Mood, ...svg) {
  <svg viewBox="-30 -33 60 68" aria-hidden="true" ...>
    <Person seed={seed} mood={mood}/>
  </svg>
}
