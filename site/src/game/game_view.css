.game { display: grid; grid-template-columns: minmax(0, 1fr) 21rem; gap: 1.25rem; align-items: start; width: 100%; max-width: 78rem; margin-inline: auto; padding: 1rem 1.25rem 2rem }
.game > .stack { --gap: .75rem; min-width: 0 }

@media (max-width: 66rem) {
  .game { grid-template-columns: minmax(0, 1fr); padding-inline: .6rem }
}
