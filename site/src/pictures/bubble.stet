import ../rules/remarks { Remark }

pub view Bubble(remark: Remark) {
  live lines = remarks.words(remark)

  <g class="bubble">
    <path d="M664 246H956q18 0 18 18v52q0 18-18 18H706l-72 62 34-62h-4q-18 0-18-18v-52q0-18 18-18z"/>
    <text x="810" y="283">{@lines.0}</text>
    <text x="810" y="313">{@lines.1}</text>
  </g>
}
