/* Races and cups each have a row, so that no figure is left on its own. */
.stats { display: grid; grid-template-columns: repeat(2, minmax(0, 1fr)) }
