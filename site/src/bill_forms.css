.cost { display: grid; gap: .5rem }
.cost > :global(.badge) { justify-self: start }
