@import "stet/look";

/* The green of a reading-room lamp, on warm paper. */
@palette { color: #1f6b52; gray: warm }

:root { --font-heading: "Iowan Old Style", Charter, Georgia, serif; --edge: clamp(1rem, 2.5vw, 2rem) }

/* The bar is as wide as the board. */
.shell > header { padding-inline: var(--edge) }

.sign-in { width: 100%; max-width: 24rem; margin-inline: auto }
main > .sign-in { margin-top: 12vh; border-top: 4px solid var(--primary) }
.for-clients { display: block; text-align: center }
.signed-out { visibility: hidden }
.sign-in-again { width: 26rem; border: 0; background: none; box-shadow: none }
.sign-in-again[open] { display: grid; gap: 1rem }
.sign-in-again > .row { order: -1 }
.sign-in-again::backdrop { background: var(--background) }

.person { display: inline-flex; align-items: center; gap: .5rem }

.phase-waiting { --phase: #b7791f }
.phase-preparing { --phase: #2f74b5 }
.phase-prepared { --phase: #8558b8 }
.phase-reviewing { --phase: #23876a }
.phase-done, .phase-withdrawn { --phase: #80796f }
.phase-badge { background: color-mix(in oklab, var(--phase) 20%, transparent) }
