import ../rules/remarks { Remark }

// The bubble goes behind him while the arm is in front, so that the arm doesn't cover its words.
pub view Bubble(remark: Remark, is_behind: Bool) {
  live lines = remarks.words(remark)
  live center = if is_behind { 330 } else { 810 }

  <g class="bubble" transform="translate({@center} 246)">
    <path
      d="M-146 0H146q18 0 18 18v52q0 18-18 18H-104l-66 50 28-50h-4q-18 0-18-18v-52q0-18 18-18z"
      transform="scale({if is_behind { -1 } else { 1 }} 1)"
    />
    <text y="37">{@lines.0}</text>
    <text y="67">{@lines.1}</text>
  </g>
}
