.bell { fill: none; stroke: var(--ink); stroke-width: 2 }
.plate { fill: var(--brass) }
.ringing .plate { fill: #ffe066 }
.button { fill: #fffdf6 }
.ringing .button { fill: #b3123f }
.progress { stroke: #23803f; stroke-width: 6 }
.ripples { stroke: #b3123f; stroke-width: 3.5; stroke-linecap: round }
