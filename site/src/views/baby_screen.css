.baby-screen { position: fixed; inset: 0; display: grid; place-items: center; background: black; }
.in-use { cursor: none; }
.stimulus { width: 86vmin; }
aside { position: absolute; bottom: 1rem; margin-inline: 1rem; }

.attention-getter {
  width: 30vmin;
  height: 30vmin;
  border-radius: 50%;
  background:
    radial-gradient(white 14%, transparent 15%),
    repeating-conic-gradient(#ffd23f 0 30deg, #ee4266 0 60deg, #3bceac 0 90deg);
  animation: loom 1.1s ease-in-out infinite alternate;
}

@keyframes loom {
  from { transform: scale(0.35); }
  to { transform: rotate(120deg); }
}
