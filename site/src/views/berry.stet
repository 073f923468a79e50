const seeds = [
  (15, 21), (24, 22), (33, 21), (19, 28), (29, 28), (13, 28), (35, 28), (24, 33), (18, 35),
  (30, 35), (24, 40),
]

// The page's emblem. It's only a decoration, and shows no measurement.
pub view Berry() {
  <svg class="berry" viewBox="0 0 48 48" aria-hidden="true">
    <path
      d="M24 12C33 7 43 13 42 23C41 33 31 46 24 46C17 46 7 33 6 23C5 13 15 7 24 12Z"
      fill="#d92c45"
    />
    for i, (x, y) in seeds key i {
      <ellipse cx={x} cy={y} rx="0.9" ry="1.4" fill="#ffe2a0"/>
    }
    <path
      d="M24 9Q17 4 11 8Q15 9 17 11Q12 12 10 17Q17 17 20 14Q21 17 24 19Q27 17 28 14Q31 17 38 17Q36 12 31 11Q33 9 37 8Q31 4 24 9Z"
      fill="#3d8f4f"
    />
    <path
      d="M24 10Q24 5 27 2"
      fill="none"
      stroke="#3d8f4f"
      stroke-width="2.4"
      stroke-linecap="round"
    />
  </svg>
}
