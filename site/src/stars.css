.stars, .stars span { display: flex; justify-content: center; }
.stars :global(svg) { width: var(--star-size, .8rem); height: var(--star-size, .8rem); color: #8c97bf; }
.earned :global(svg) { color: #d99400; fill: #ffd34e; }
