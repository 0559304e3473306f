// A picture of one portion of each ingredient.
import ../rules/menu { Ingredient }

pub view Portion(ingredient: Ingredient, ...svg) {
  <svg
    viewBox="0 0 24 24"
    aria-hidden="true"
    data-portion={ingredient.name}
    stroke-linecap="round"
    stroke-linejoin="round"
    ...
  >
    match ingredient {
      :eggs => {
        <path d="M12 2c5 0 8 8 8 12a8 8 0 0 1-16 0c0-4 3-12 8-12z" fill="#fff6e3" stroke="#c9b48c"/>
        <circle cx="12" cy="14" r="4" fill="#ffb81f"/>
      }
      :cheese => {
        <path d="M2 11L15 4q6 2 7 7v9H2z" fill="#ffc933" stroke="#c98f12"/>
        <path d="M3 11L15 4.5q5 2 6.5 6.5z" fill="#ffe585"/>
        <path d="M7 15h0M13 17h0M18 14.5h0" stroke="#d99a14" stroke-width="3"/>
      }
      :cream => {
        <path d="M9 3h6v4l4 4v11H5V11l4-4z" fill="#fff" stroke="#8fa9c4"/>
        <path d="M5 13h14v6H5zM8 1.5h8v3H8z" fill="#4a94e8"/>
      }
      :ham => {
        <path d="M15 9l5-5" stroke="#fff3dd" stroke-width="4"/>
        <path d="M18 7c1 6-1 15-8 15-5 0-8-4-8-8C2 7 12 5 18 7z" fill="#e2657a" stroke="#a83c50"/>
        <circle cx="9" cy="15" r="3.2" fill="#fff3dd" stroke="#ffadb8" stroke-width="3.5"/>
      }
      :bread => {
        <path d="M5 19L19 5" stroke="#a8672a" stroke-width="9"/>
        <path d="M5 19L19 5" stroke="#e8a852" stroke-width="7.2"/>
        <path d="M5.5 15.5l4 1M9.5 11.5l4 1M13.5 7.5l4 1" stroke="#fff0c9" stroke-width="1.6"/>
      }
      :onions => {
        <path d="M12 7L10 2M12 7l3-5" stroke="#6fbf57" stroke-width="2"/>
        <path d="M12 5c2 3 9 4 9 10 0 9-18 9-18 0 0-6 7-7 9-10z" fill="#b565c0" stroke="#7b3a88"/>
        <path d="M11 9q-6 6-1 11M13 9q6 6 1 11" fill="none" stroke="#e6b8ec"/>
      }
      :mushrooms => {
        <path d="M9 12h6l1 8q-4 3-8 0z" fill="#fff6e3" stroke="#c9b48c"/>
        <path d="M2 13C2 0 22 0 22 13q-10 3-20 0z" fill="#b07a55" stroke="#6d452c"/>
        <path d="M6 9q1-3 4-3.5" fill="none" stroke="#e0bb9b" stroke-width="1.6"/>
      }
      :potatoes => {
        <path d="M2 15C2 9 8 9 11 6s11-2 11 5-6 6-9 8-11 3-11-4z" fill="#d8b777" stroke="#96753a"/>
        <path d="M7 15h.5M13 11h.5M17 13h.5M17 8h.2" stroke="#96753a" stroke-width="1.6"/>
      }
      :beef => {
        <path
          d="M2 10c0-7 10-7 15-5s7 9 3 13-8 2-10-1-8-1-8-7z"
          fill="#d0332f"
          stroke="#ffe3d8"
          stroke-width="1.6"
        />
        <path d="M7 9l7 2 2 5M14 11l3-3" fill="none" stroke="#ffc4b8" stroke-width="1.4"/>
      }
    }
  </svg>
}
