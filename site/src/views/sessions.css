.samples li { flex-wrap: wrap; overflow-wrap: anywhere; }
