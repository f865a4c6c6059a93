.stations { max-height: 22rem }

/* A click would scroll a grid that's partly below the window into view, and the second half of a
   double click would land on another station. With this margin, the browser leaves it in place. */
.stations:hover :global(table) { scroll-margin: 100vh }
