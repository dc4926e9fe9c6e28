.offer { font-weight: 600 }
.offer button { font: inherit; text-decoration: underline; white-space: nowrap }

/* It keeps its place, or the board would jump in the middle of the drag that first changes it. */
.needless { visibility: hidden }
