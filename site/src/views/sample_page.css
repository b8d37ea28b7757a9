.about, .excluding h2 { overflow-wrap: anywhere; }
.closing p { max-width: none; }
