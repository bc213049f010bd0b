.how-to-play { display: grid; grid-template-columns: minmax(0, 1.15fr) minmax(0, 1fr); gap: 1.5rem 2.5rem; align-items: start }
.demonstration { --leaf-size: 1.8rem; --gap: .6rem }

.steps { display: grid; gap: 1rem; margin: 0; padding: 0; list-style: none; counter-reset: step }
.steps > li { position: relative; display: grid; gap: .2rem; margin: 0; padding-inline-start: 2.9rem; counter-increment: step }
.steps > li::before { content: counter(step); position: absolute; inset-inline-start: 0; display: grid; place-items: center; width: 2.1rem; height: 2.1rem; border-radius: 52% 12%; background: var(--primary); color: var(--primary-foreground); font-weight: 700 }
.steps h2, .steps p { margin: 0 }

.scale { display: grid; grid-template-columns: repeat(4, 1fr); gap: .25rem; margin: .3rem 0 0; padding: 0; list-style: none }
.scale li { display: flex; flex-flow: row-reverse wrap; align-items: baseline; justify-content: space-between; gap: 0 .3rem; margin: 0; padding: .15rem .5rem; border: 1px solid var(--border); border-radius: calc(var(--radius) * .7); background: var(--card) }

@media (max-width: 66rem) {
  .how-to-play { grid-template-columns: minmax(0, 1fr) }
}

@media (max-width: 30rem) {
  .scale { grid-template-columns: 1fr 1fr }
}
