.setting { grid-template-columns: 1fr 10rem; align-items: center; gap: 1rem; margin-top: 1rem; }
.setting > * { grid-column: auto; }
.setting small { display: block; font-weight: 400; }
.setting input { min-width: 0; }
.setting .refusal { grid-column: 1 / -1; justify-self: end; margin-top: -0.75rem; }
.setting:has(:invalid, .refusal) .input { border-color: var(--destructive); }
.problem { grid-column: 1 / -1; max-width: none; margin: 0; }
