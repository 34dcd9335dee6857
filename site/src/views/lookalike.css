.lookalike { display: grid; gap: 0.8rem; padding-top: 1.5rem; border-top: 3px double var(--ink); text-align: center; break-inside: avoid }

h3 { font-size: 1.6rem; font-variant: small-caps; letter-spacing: 0.03em }
.tip { max-width: 40rem; margin: 0 auto; font-size: 1.08rem; text-wrap: balance }

.pair { display: grid; grid-template-columns: repeat(auto-fit, minmax(min(16rem, 100%), 1fr)); gap: 1.5rem 3.5rem; margin-top: 0.5rem }

figure { --drawing-height: min(10.5rem, 34vw); display: grid; grid-template-columns: minmax(0, 2fr) minmax(0, 3fr); gap: 0.6rem 1rem }
figcaption { grid-column: 1 / -1 }
b { display: block; font-size: 1.05rem; color: var(--ink) }
