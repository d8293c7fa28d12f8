// Small drawings of the belongings.
import ../rules/belongings { Belonging }

pub view Picture(thing: Belonging) {
  <svg
    viewBox="0 0 48 40"
    width="48"
    aria-hidden="true"
    fill="none"
    stroke-width="2.5"
    stroke-linecap="round"
    stroke-linejoin="round"
  >
    match thing {
      :boot => {
        <path d="M23 4 h15 l1 30 H7 q-1 -10 9 -11 q7 -1 7 -7 z" fill="#b9763c"/>
        <path d="M7 35.5 h32" stroke="#6b4123" stroke-width="4"/>
        <path d="M23 10 h5 M23 15 h5 M21 20 l5 2" stroke="#f7eed8" stroke-width="1.5"/>
      }
      :notebook => {
        <rect x="11" y="3" width="27" height="34" rx="3" fill="#c8402f"/>
        <rect x="19" y="9" width="14" height="8" rx="1" fill="#f7eed8"/>
        <path d="M9 9 h5 M9 16 h5 M9 23 h5 M9 30 h5" stroke="#d5dde0" stroke-width="2"/>
      }
      :compass => {
        <circle cx="24" cy="20" r="16" fill="#22485e" stroke="#d5dde0"/>
        <path d="M32 10 L27.5 23 L20.5 17 z" fill="#f4533f"/>
        <path d="M16 30 L27.5 23 L20.5 17 z" fill="#f7eed8"/>
      }
      :watch => {
        <circle cx="24" cy="5" r="3.5" stroke="#f6c957" stroke-width="2"/>
        <circle cx="24" cy="23" r="14" fill="#f7eed8" stroke="#f6c957" stroke-width="3.5"/>
        <path d="M24 15 v8 l6 3" stroke="#2b2415" stroke-width="2"/>
      }
      :spectacles => {
        for x in [12, 36] {
          <circle cx={x} cy="24" r="9" fill="#a5dcff44" stroke="#d5dde0"/>
        }
        <path d="M21 22 q3 -3 6 0 M3 22 L9 7 q2 -2 4 1 M45 22 L39 7 q-2 -2 -4 1" stroke="#d5dde0"/>
      }
      :house_key => {
        <circle cx="13" cy="13" r="7.5" stroke="#f6c957" stroke-width="4"/>
        <path d="M19 17 L42 30 l-3 6 M35 27 l-3 5" stroke="#f6c957" stroke-width="4"/>
      }
    }
  </svg>
}
