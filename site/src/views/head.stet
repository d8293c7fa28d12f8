// The crocodile's head. Its style sheet moves the jaw and the eyelids to suit his mood.

pub type Mood = sly | watchful | gloating | tearful

const lower_jaw = """
  M632 68 C660 66 690 90 676 116 C700 140 740 132 770 131
  L858 132 C868 148 850 160 826 160 H632
  """

const upper_jaw = """
  M640 70 C660 58 700 54 722 66 C742 78 750 90 776 92 L822 94 C828 76 858 76 864 92
  C880 98 882 124 866 129 C820 136 780 126 742 131 C712 135 688 130 674 112
  """

pub view Head(mood: Mood) {
  <g class={mood.name}>
    <path class="mouth" d="M674 114 L790 104 Q775 122 850 134 L700 140 z"/>
    <path class="hide" d={lower_jaw}/>
    <path class="chin" d="M632 147 C700 152 780 150 858 143 C854 154 842 159 826 159 H632 z"/>
    <g class="upper-jaw">
      for i in 0..9 {
        <path class="tooth" d="M{704 + 18 * i} {122 + 4 * (i % 2)} l6 21 l8 -21"/>
      }
      <Eye x={714.0} y={55.0}/>
      <path class="hide" d={upper_jaw}/>
      <path class="crease" d="M664 116 q6 -10 18 -9"/>
      for i in 0..3 { <path class="crease" d="M{772 + 15 * i} 102 q5 5 3 11"/> }
      <ellipse class="nostril" cx="848" cy="93" rx="6" ry="4"/>
      <Eye x={688.0} y={64.0}/>
      if mood == :tearful { <path class="tear" d="M690 80 q-13 18 0 19 q13 -1 0 -19"/> }
    </g>
    <path class="bow-tie" d="M650 156 l-22 -13 q-6 14 0 27 z l22 -13 q6 14 0 27 z"/>
    <circle class="bow-tie" cx="650" cy="156" r="6"/>
  </g>
}

view Eye(x: F64, y: F64) {
  <g transform="translate({x} {y})">
    <circle class="hide" r="22"/>
    <circle class="iris" r="15"/>
    <ellipse class="pupil" cx="3" cy="2" rx="3.5" ry="11"/>
    <path class="eyelid" d="M-17 0 A17 17 0 0 1 17 0 z"/>
  </g>
}
