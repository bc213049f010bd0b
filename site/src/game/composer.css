.composer { --leaf-size: 2.6rem; display: grid; gap: .7rem; max-width: none; padding: .9rem 1.1rem }
.hand { display: flex; flex-wrap: wrap; gap: .5rem 1.75rem }
.group { display: grid; gap: .2rem }
.leaves { align-items: center; gap: .25rem; min-height: var(--leaf-size) }
.leaf:disabled { opacity: .22; box-shadow: none }

.spelling { display: flex; gap: .6rem }
.spelling .input { flex: 1; min-width: 0; height: 3rem; align-items: center }
.spelling input { min-width: 0; font: 700 1.4rem var(--font-heading); letter-spacing: .14em; text-transform: uppercase }
.spelling input::placeholder { font: 1rem var(--font-sans); letter-spacing: 0; text-transform: none }
.spelling .primary { height: 3rem; padding-inline: 1.25rem; font-weight: 700 }

.advice { display: flex; flex-wrap: wrap; align-items: center; justify-content: space-between; gap: .25rem 1rem }
.forecast { margin: 0 }

@media (max-width: 44rem) {
  .composer { --leaf-size: min(2.2rem, 8.4vw); padding: .7rem }
  .hand { gap: .3rem 1rem }
  .leaves { gap: .18rem }
  .spelling input { font-size: 1.1rem; letter-spacing: .06em }
  .spelling .primary { padding-inline: .7rem }
}
