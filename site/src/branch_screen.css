.history ol { display: grid; gap: 0.4rem; overflow-wrap: anywhere }
.history .hint { margin-top: 0 }
