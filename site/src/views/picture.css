.picture { display: block; width: 100%; aspect-ratio: 1; object-fit: contain; }

/* The baby's screen is black, so a preview of a picture with clear parts has to be too. */
img { background: black; }
