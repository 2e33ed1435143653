.their-tree { --gap: 0.6rem; min-width: 0; padding-top: 1rem; border-top: 1px solid var(--border) }
h3 { margin: 0; font: 600 1.25rem var(--font-heading); overflow-wrap: anywhere }
p { margin: 0 }
select { width: 100%; min-width: 0; text-overflow: ellipsis }
