.sample-form { display: flex; flex-direction: column; gap: 0.75rem; max-width: none; }
.row { --gap: 0.75rem 1.5rem; }
.size { display: flex; flex-wrap: wrap; align-items: center; gap: 0.25rem 0.75rem; }
.size input { width: 5rem; }
.row > * { align-self: center; margin-block: 0; }
