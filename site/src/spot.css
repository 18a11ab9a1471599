.target { display: grid; place-items: center; border-radius: 0.75rem }
.patch { width: var(--spot-width); aspect-ratio: 1; border-radius: 50% }
