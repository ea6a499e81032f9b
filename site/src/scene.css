/* The sky and the street run past the picture's edges, to fill a window of any shape. */
.scene { display: block; width: 100%; height: 100%; overflow: visible; user-select: none; }
