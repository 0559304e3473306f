// A window on the street at night.

pub view StreetWindow(...svg) {
  <svg viewBox="0 0 200 72" aria-hidden="true" ...>
    <path d="M0 0h200v72H0z" fill="#27335f"/>
    <path d="M52 10a9 9 0 1 0 9 13 8 8 0 0 1-9-13z" fill="#ffeeb0"/>
    <path
      d="M30 16h0M80 12h0M116 20h0M166 12h0M90 28h0"
      stroke="#fff"
      stroke-width="1.6"
      stroke-linecap="round"
    />
    <path
      d="M140 6q-2 40-16 62h9q7-14 14 0h9Q142 46 140 6zM132 46h16v2h-16zM135 33h10v2h-10z"
      fill="#e8b455"
    />
    <path
      d="M0 72V46l8-8h22l6 8v6h8V42h5v-6h4v6h20l6 8v6h10l5-8h20l5 8v8h40V48l7-8h34v32z"
      fill="#171d3a"
    />
    <path d="M24 52v5M54 50v5M66 58v5M106 56v5M170 50v5" stroke="#ffd877" stroke-width="3.5"/>
    <path d="M0 0h200v72H0zM100 0v72" fill="none" stroke="#6e441f" stroke-width="5"/>
    <path d="M0 0h30Q26 34 9 46l5 26H0zM200 0h-30q4 34 21 46l-5 26h14z" fill="#a32a2e"/>
  </svg>
}
