.chosen, .refusal { overflow-wrap: anywhere; }

.choices { display: grid; grid-template-columns: repeat(7, minmax(0, 1fr)); gap: 0.625rem; }
.choices button { overflow: hidden; padding: 0; border: 1px solid var(--border); border-radius: 8px; opacity: 0.55; }
.choices .add { display: grid; place-content: center; justify-items: center; gap: 0; border-style: dashed; opacity: 1; }
.choices button:enabled:hover { opacity: 1; }
.choices button[aria-pressed="true"] { box-shadow: 0 0 0 3px var(--looking); opacity: 1; }

.fixed { max-width: none; }
.criteria-form { display: block; width: 100%; min-width: 0; max-width: none; padding: 0; border: 0; }
