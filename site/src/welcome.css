.hero { display: grid; grid-template-columns: minmax(0, 1.15fr) minmax(0, 1fr); gap: 1.5rem 2.5rem; align-items: center; padding-block: 1rem 2rem }
.pitch { display: grid; gap: .75rem }
.pitch h1 { margin: 0; font-size: clamp(2.3rem, 6vw, 4rem); line-height: 1.05 }
.pitch p { max-width: 34rem; margin: 0; color: var(--muted-foreground); font-size: 1.2rem }
.herd { --dinosaur-size: clamp(4rem, 10vw, 7rem); display: flex; align-items: end; gap: .5rem }
.herd :global(svg:first-child) { --dinosaur-size: clamp(6rem, 16vw, 11rem) }

@media (max-width: 44rem) {
  .hero { grid-template-columns: minmax(0, 1fr); padding-block: 0 1rem }
}
