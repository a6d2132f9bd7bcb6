.card { --gap: 0.75rem; display: flex; flex-direction: column; padding: 1rem 1.15rem }
.card:focus-visible { outline: none }
#move { scroll-margin-block: 4rem 0.5rem }
