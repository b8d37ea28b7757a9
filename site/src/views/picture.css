.picture { display: block; width: 100%; aspect-ratio: 1; object-fit: contain; }
