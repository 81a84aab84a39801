div { display: grid; grid-template: minmax(min-content, auto) / minmax(0, 1fr) }

/* This leaves only the min-height to size it. */
.held { contain: size }
