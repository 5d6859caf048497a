.muted { font-size: 0.875rem; font-weight: 400; letter-spacing: normal; white-space: normal }
.left-out { margin: 0; font-size: 0.8rem }
h3 { margin-bottom: 0 }
dl.total { grid-template-columns: repeat(auto-fit, minmax(9rem, 1fr)); margin-top: 0 }
.total dd { font-size: 1.25rem; overflow-wrap: anywhere }
