@import "stet/look";

@palette { color: #f4a259; gray: cool }

:root { --font-heading: "Iowan Old Style", Palatino, Georgia, serif }

body { background: #0c131d }
main { display: grid; grid-template: minmax(22rem, 1fr) auto / minmax(0, 1fr); min-height: 100dvh }
