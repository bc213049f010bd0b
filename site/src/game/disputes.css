.dispute { display: flex; flex-wrap: wrap; align-items: center; gap: .5rem .75rem; padding: .7rem 1rem; border-color: #e0a526; background: color-mix(in oklab, #f0ad22 16%, var(--card)) }
.dispute p { flex: 1 1 12rem; margin: 0; overflow-wrap: anywhere }
.dispute strong { font: 700 1.3rem var(--font-heading); letter-spacing: .06em }
