@import "stet/look";
@palette { color: #e0a64e; gray: warm }

:root { --font-size: 14px; --font-heading: "Iowan Old Style", Palatino, Georgia, serif; }

body { margin: 0; }
main { display: flex; flex-direction: column; height: 100dvh; }

.stage { position: relative; flex: 1; min-height: 14rem; overflow: hidden; }
.stage canvas { position: absolute; inset: 0; width: 100%; height: 100%; touch-action: none; }
.notice { position: absolute; inset: 40% 1rem auto; text-align: center; }
