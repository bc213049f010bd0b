.banner { display: flex; flex-wrap: wrap; align-items: center; justify-content: space-between; gap: .5rem 1rem; padding-inline: .25rem }
.banner hgroup { flex: 1 1 11rem }
.banner h1 { font-size: 1.6rem }
.progress { flex-basis: 100%; margin: 0 }
.banner :global(.clock) { display: inline-flex; align-items: center; gap: .35rem; font-variant-numeric: tabular-nums }
.banner :global(button) { max-width: 100%; height: auto; padding-block: .4rem; white-space: normal; overflow-wrap: anywhere }

/* On a phone, a very long name mustn't push the scores and the tree out of sight during a turn. */
@media (max-width: 44rem) {
  .in-turn :is(h1, p) { display: -webkit-box; -webkit-box-orient: vertical; -webkit-line-clamp: 3; overflow: hidden }
  .in-turn h1 { -webkit-line-clamp: 2 }
}
