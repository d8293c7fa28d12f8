// The night behind the crocodile.

// Each reed's foot, height and lean.
const reeds = [(58, 118, -12), (84, 138, 5), (110, 104, 18)]
const fireflies = [(30, 24), (160, 62), (318, 30), (402, 12), (520, 20), (610, 26), (766, 36)]

pub view Riverbank() {
  <circle cx="228" cy="58" r="58" fill="#f7eed80d"/>
  <circle cx="228" cy="58" r="42" fill="#efe6c4"/>
  <circle cx="214" cy="44" r="8" fill="#ddd2a8"/>
  <circle cx="244" cy="60" r="5" fill="#ddd2a8"/>
  for i, (x, height, lean) in reeds key i {
    <g transform="translate({x} 160) rotate({lean / 2})" fill="none">
      <path
        d="M0 0 V{-height} M0 0 Q4 -60 {lean * 2} {30 - height}"
        stroke="#2e6650"
        stroke-width="2.5"
      />
      <path d="M0 {10 - height} v22" stroke="#7a5533" stroke-width="8"/>
    </g>
  }
  for i, (x, y) in fireflies key i {
    <circle cx={x} cy={y} r="1.8" fill="#f6e58a" stroke="#f6e58a22" stroke-width="8"/>
  }
}
