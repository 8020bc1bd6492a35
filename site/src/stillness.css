/* The browser would scroll the page to follow what moves inside this. */
.unshrinking { overflow-anchor: none }
