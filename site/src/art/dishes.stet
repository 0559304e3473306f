// A picture of each dish. They differ in outline and color, so that they can be told apart when
// tiny.
import ../rules/menu { Dish }
import ../rules/ranking { Wish }

pub view DishPicture(dish: Dish, ...svg) {
  <svg
    viewBox="0 0 48 48"
    role="img"
    aria-label={dish.label}
    stroke-linecap="round"
    stroke-linejoin="round"
    ...
  >
    match dish {
      :omelet => <Omelet/>
      :quiche => <Quiche/>
      :souffle => <Souffle/>
      :croque => <Croque/>
      :soup => <Soup/>
      :tartine => <Tartine/>
      :gratin => <Gratin/>
      :steak => <Steak/>
      :stew => <Stew/>
    }
  </svg>
}

pub view WishPicture(wish: Wish, ...svg) {
  <svg viewBox="0 0 48 48" ...>
    match wish {
      :dish(dish) => <DishPicture dish={dish}/>
      :special => <path
        role="img"
        aria-label="Special"
        d="M24 5l6 12 13 2-9.5 9.5L36 42l-12-6.5L12 42l2.5-13.5L5 19l13-2z"
        fill="#ffcf3f"
        stroke="#c98f12"
        stroke-width="2"
        stroke-linejoin="round"
      />
    }
  </svg>
}

view Plate() {
  <ellipse cx="24" cy="33" rx="23" ry="10" fill="#c9d2da"/>
  <ellipse cx="24" cy="31.5" rx="22.5" ry="9.5" fill="#f6f8fa"/>
}

view Steam() {
  <path
    d="M17 11c-3-3 3-4 0-7M24 10c-3-3 3-5 0-8M31 11c-3-3 3-4 0-7"
    fill="none"
    stroke="#b9c0c4"
    stroke-width="1.6"
  />
}

view Omelet() {
  <Plate/>
  <path
    d="M6 31C6 8 42 8 42 31c-10 5-26 5-36 0z"
    fill="#ffd43b"
    stroke="#e0a414"
    stroke-width="1.5"
  />
  <path d="M9 29c9 3 21 3 30 0" fill="none" stroke="#e0a414" stroke-width="1.5"/>
  <path d="M17 22l2-1M24 18l2 1M29 24l2-1M22 26h2" stroke="#3f8f3a" stroke-width="2"/>
}

view Quiche() {
  <Plate/>
  <path d="M5 25l35 2v10L6 33z" fill="#f7e3a6" stroke="#d9b25c"/>
  <path d="M5 25L31 10q10 6 9 17z" fill="#f3bd4b"/>
  <path d="M31 10q11 6 9.5 17v9.5L7 33.5" fill="none" stroke="#b36b28" stroke-width="3.5"/>
  <path d="M19 22h1M28 17l1 1M31 23h1" stroke="#dc5f66" stroke-width="3.5"/>
  <path d="M24 22l1 1M34 19h.5" stroke="#3f8f3a" stroke-width="2"/>
}

view Souffle() {
  <path d="M12 26L10 12h28l-2 14z" fill="#fbd978"/>
  <path d="M9 13C6 6 15 4 18 5q6-4 12 0c4-1 12 1 9 8-8 4-22 4-30 0z" fill="#dd9333"/>
  <path d="M9 25h30l-2 17q-13 4-26 0z" fill="#fff" stroke="#aeb9c4" stroke-width="1.2"/>
  <path d="M15 30l.5 10M21 30v11M27 30v11M33 30l-.5 10" stroke="#c3ccd6" stroke-width="1.6"/>
  <path d="M8 25h32" stroke="#8f7cc9" stroke-width="3.5"/>
}

view Croque() {
  <Plate/>
  <path d="M8 28l17 7 15-8" fill="none" stroke="#c98a45" stroke-width="6"/>
  <path d="M7 24.5l18 7 16-8" fill="none" stroke="#f0798c" stroke-width="4"/>
  <path d="M8 19l15-8 17 7v2l-15 8-17-7z" fill="#fae3a2" stroke="#c98a45" stroke-width="3"/>
  <path d="M15 19l9-4.5M20 21.5l9-5M25 23.5l9-5" stroke="#a8631f" stroke-width="1.7"/>
}

view Soup() {
  <Steam/>
  <path d="M3 25h42" stroke="#2c6e49" stroke-width="4.5"/>
  <path d="M7 21h34c1 13-5 19-10 22H17C12 40 6 34 7 21z" fill="#3f9463"/>
  <ellipse cx="24" cy="21" rx="16.5" ry="6.5" fill="#8a4a1b" stroke="#77bf92" stroke-width="2"/>
  <path d="M14 20c1-7 19-7 20 0 0 3-3 4-4 5v6a2 2 0 0 1-4 0v-5c-5 0-12-1-12-6z" fill="#f9d56e"/>
  <path d="M20 19h2M27 20h1" stroke="#c9822b" stroke-width="2.4"/>
}

view Tartine() {
  <g transform="rotate(-16 24 26)">
    <rect x="2" y="21" width="44" height="18" rx="9" fill="#9c5f28"/>
    <rect
      x="3"
      y="18"
      width="42"
      height="16"
      rx="8"
      fill="#f1d9a4"
      stroke="#c98a45"
      stroke-width="2"
    />
    for x in [6, 18, 30] {
      <path d="M{x + 6} 21v6" stroke="#fffaf0" stroke-width="4.5"/>
      <path d="M{x} 22c0-11 12-11 12 0z" fill="#7b5239"/>
    }
    <path d="M17 28l2-1M29 29l2-1" stroke="#3f8f3a" stroke-width="2.2"/>
  </g>
}

view Gratin() {
  <path d="M2 24h44" stroke="#2a5ea8" stroke-width="4"/>
  <path d="M4 23h40l-3 12c-7 6-27 6-34 0z" fill="#3a7bd0"/>
  <ellipse cx="24" cy="22" rx="19.5" ry="9.5" fill="#fbe08e" stroke="#82b4f0" stroke-width="2"/>
  <path
    d="M12 20q3-5 6 0 3-6 6 0 3-6 6 0 3-5 6 0M15 26q3-5 6 0 3-5 6 0 3-5 6 0"
    fill="none"
    stroke="#d38b2c"
    stroke-width="1.8"
  />
}

view Steak() {
  <Plate/>
  <path d="M30 28l-1-17M33 29l2-20M36 30l5-17M37 32l7-11" stroke="#d9a017" stroke-width="4.4"/>
  <path d="M30 28l-1-17M33 29l2-20M36 30l5-17M37 32l7-11" stroke="#ffd952" stroke-width="2.8"/>
  <path d="M5 27c0-9 11-10 17-7s12 4 11 11-11 6-17 5S5 34 5 27z" fill="#b8443c"/>
  <path d="M5 25c0-8 11-9 17-6s12 3 11 9-11 5-17 4S5 30 5 25z" fill="#7d4025"/>
  <path d="M10 27l4-6M16 29l4-6M23 30l3-5" stroke="#3e1d10" stroke-width="1.8"/>
}

view Stew() {
  <Steam/>
  <path d="M8 24H2v5h6M40 24h6v5h-6" fill="none" stroke="#a82620" stroke-width="2.6"/>
  <path d="M6 21h36v14c0 10-36 10-36 0z" fill="#dd3d32"/>
  <ellipse cx="24" cy="21" rx="17" ry="7" fill="#54291a" stroke="#f47b6b" stroke-width="2"/>
  <path d="M15 20h2M25 18h2M27 23h2" stroke="#96573a" stroke-width="5"/>
  <path d="M21 23h.5M33 20h.5M20 17h.5" stroke="#f99b2e" stroke-width="3.2"/>
}
