.welcome { display: grid; grid-template-columns: repeat(auto-fit, minmax(min(24rem, 100%), 1fr)); align-items: center; min-height: 100dvh }
.welcome .sign-in { width: calc(100% - 2rem); margin-block: 2rem }

.pitch { display: grid; align-content: center; align-self: stretch; gap: 1rem; padding: clamp(1.5rem, 6vw, 6rem); color: #fff; background: linear-gradient(165deg, #0b2233, #14557b 70%, #2a7f9e) }
.pitch :global(svg) { width: 3rem; height: 3rem; color: #9fd8f0 }
.pitch h1 { margin: 0; font-size: clamp(2rem, 4.5vw, 3.5rem); line-height: 1.05 }
.pitch p { margin: 0; max-width: 28rem; font-size: 1.125rem; color: #dcedf5 }

.sign-in { width: 100%; max-width: 24rem; margin-inline: auto }
.sign-in-again { width: 26rem; border: 0; background: none; box-shadow: none }
.sign-in-again[open] { display: grid; gap: 1rem }
.sign-in-again > .row { order: -1 }
.sign-in-again::backdrop { background: var(--background) }
fieldset[name=code] { display: contents }
